// Releasing annual statements. One is never changed. A corrected one follows it, with the next
// number.
import error
import json { Json }
import sql { Row }
import server/db { Page, Tx }
import server/http
import server/verbs { Verbs }
import ./access { Releaser, Viewer }
import ./book { Book }
import ./calendar { Year }
import ./fields { Paging }
import ./loader
import ./statement_rules { Entry, Released }
import ./summary

pub fn add_routes(edit router: http.Router<Text>) {
  router.query("GET /employers/:employer_id/years/:year/statements", list_statements)
  router.with(loader.whole_year, group => {
    group.change("POST /employers/:employer_id/years/:year/statements", release_statements)
  })
}

data Heading is Row { employee_id: Int, number: Int, released_by: Int, released_at: Moment }

data Statement is Json {
  employee_id: Int,
  number: Int,
  released_by: Int,
  released_at: Moment,
  entries: List<Entry>,
}

data StatementFilter is http.Query { employee_id: Int? }

fn list_statements(
  viewer: Viewer,
  edit tx: Tx,
  year: Year,
  filter: StatementFilter,
  paging: Paging,
) -> Page<Statement> {
  var rows = access.statements(viewer).where("year = {year}")
  if filter.employee_id is some(id) { rows = rows.where("employee_id = {id}") }
  page = tx.page<Heading>(rows, "employee_id, number", paging.page())

  var items = List<Statement>()
  for each in page.items {
    Heading { employee_id, number, released_by, released_at } = each
    entries = tx.all<Entry>("""
      select * from {access.statement_entries(viewer)}
      where year = {year} and employee_id = {employee_id} and number = {number} order by tax_id
      """)
    items.push(Statement { employee_id, number, released_by, released_at, entries })
  }

  Page { items, next: page.next }
}

data Key is Row { employer_id: Int, year: Int, employee_id: Int, number: Int }
data StatementRow is Row { key: Key, entry_count: Int, released_by: Int }
data EntryRow is Row { key: Key, entry: Entry }

// These are employees' ids. Anyone in neither list has a current statement, or needs none.
data Outcome is Json { released: List<Int>, held: List<Int> }

pub data Release { employee_id: Int, number: Int, entries: List<Entry> }

// That employee has no unfiled difference, and the entries are their amended quarters' totals.
pub spec fn is_cleared(release: Release, current: Book) -> Bool {
  any payee in current.payees {
    payee.employee_id == release.employee_id
      and statement_rules.is_fully_filed(current.filed_quarters, payee)
      and statement_rules.lists_filed(release.entries, payee)
  }
}

data Plan { releases: List<Release> = [], held: List<Int> = [] }

// One employee's unfiled difference doesn't hold up the others' statements.
fn plan_releases(current: Book, latest: Map<Int, Released>) -> Plan {
  claim every release in result.releases { is_cleared(release, current) }

  var plan = Plan {}
  for payee in current.payees {
    employee_id = payee.employee_id
    last = latest.get(employee_id)
    number = (last?.number else 0) + 1
    match statement_rules.decide(current.filed_quarters, payee, last?.entries) {
      :leave => {}
      :hold => plan.held.push(employee_id)
      :release(entries) => plan.releases.push(Release { employee_id, number, entries })
    }
  }

  plan
}

fn release_statements(releaser: Releaser, edit tx: Tx, year: Year) -> Outcome {
  viewer = releaser.viewer
  current = loader.lock_and_load(edit tx, viewer, year)
  if current.filed_quarters < 4 {
    fail error.conflict("all four quarters have to be filed first", code: "year_not_filed")
  }

  Plan { releases, held } = plan_releases(current, loader.latest_statements(edit tx, viewer, year))
  save(edit tx, releaser, year, releases)
  if not releases.is_empty() { summary.note_change(edit tx, viewer, year) }
  Outcome { released: releases.map(release => release.employee_id), held }
}

fn save(edit tx: Tx, releaser: Releaser, year: Year, releases: [Release]) {
  var statements = List<StatementRow>(), entry_rows = List<EntryRow>()
  for release in releases {
    Release { employee_id, number, entries } = release
    key = Key { employer_id: releaser.viewer.employer_id, year, employee_id, number }
    statements.push(StatementRow {
      key,
      entry_count: entries.size,
      released_by: releaser.account_id,
    })

    for entry in entries { entry_rows.push(EntryRow { key, entry }) }
  }

  _ = tx.insert_all(access.editable_statements(releaser), statements)
  _ = tx.insert_all(access.editable_statement_entries(releaser), entry_rows)
}
