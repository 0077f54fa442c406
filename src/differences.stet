// The reviewers' list of employers with something left to file, correct or release.
//
// A corrected tax can affect every employer, which is too much to recalculate in one request. So
// each employer's year has a saved summary. A change clears it in the same transaction, and a job
// fills it in again. The year is listed in between, so a difference is never hidden. Nothing is
// filed or released on the strength of a summary.
import json { Json }
import sql { Row }
import time
import server/db { Page, Tx }
import server/http
import server/row
import server/verbs { Verbs }
import ./access { Specialist, Staff, Viewer }
import ./book { Book }
import ./books
import ./calendar { Quarter, Year }
import ./fields { Paging }
import ./statement { Released }

pub fn add_routes(edit router: http.Router<Text>) {
  router.query("GET /differences", list_differences)
  router.background(() => access.summaries_due().when_due(recalculate))
}

// The last three counts are null while the year is being recalculated.
data Difference is Row {
  employer_id: Int,
  name: Text,
  year: Int,
  unfiled_quarters: Int,
  draft_lines: Int?,
  outdated_statements: Int?,
  unreleased_statements: Int?,
}

Difference is Json { writes_null = true }

data YearFilter is http.Query { year: Year? }

fn list_differences(
  staff: Staff,
  edit tx: Tx,
  filter: YearFilter,
  paging: Paging,
) -> Page<Difference> {
  today = time.date(Clock.now())
  ended_this_year = calendar.quarter_of(today) - 1

  // A year whose checks were all voided before anything was filed has nothing to file.
  years: sql.Rows<Difference> = """
    select employer_id, employer.name, year, draft_lines, outdated_statements, unreleased_statements,
      case when year < {Int(today.year)} then 4 else {ended_this_year} end - (
        select count(*) from {access.all_filings(staff)}
        where filing.employer_id = summary.employer_id and filing.year = summary.year
          and filing.number = 0) as unfiled_quarters
    from {access.all_summaries(staff)} join {access.all_employers(staff)} on employer.id = employer_id
    where exists (
        select 1 from {access.all_filings(staff)}
        where filing.employer_id = summary.employer_id and filing.year = summary.year)
      or exists (
        select 1 from {access.all_runs_with_wages(staff)}
        where pay_run.employer_id = summary.employer_id and pay_run.year = summary.year)
    """

  var open = years.where("""
    draft_lines is null or draft_lines > 0 or outdated_statements > 0 or unreleased_statements > 0
      or unfiled_quarters > 0
    """)
  if filter.year is some(year) { open = open.where("year = {year}") }
  tx.page<Difference>(open, "employer_id, year", paging.page())
}

// Call this before a check enters or leaves a quarter. Pay in one that isn't filed can't change one
// that is, since it's later, so an ordinary pay run doesn't put its employer on the list.
pub fn note_pay(edit tx: Tx, viewer: Viewer, year: Year, quarter: Quarter) {
  claim if succeeds {
    note_change(_, viewer, year) returned _
      or (last books.filed_quarters(_, viewer, year) returned filed and quarter > filed)
  }

  if quarter <= books.filed_quarters(edit tx, viewer, year) { note_change(edit tx, viewer, year) }
}

const cleared: sql.Sql = """
  draft_lines = null, outdated_statements = null, unreleased_statements = null,
  recalculate_at = now()
  """

// Call this with anything else that changes an employer's draft or statements.
pub fn note_change(edit tx: Tx, viewer: Viewer, year: Year) {
  tx.execute("update {access.summaries(viewer)} set {cleared} where year = {year}")
}

pub fn note_tax_change(edit tx: Tx, specialist: Specialist, year: Year) {
  tx.execute(
    "update {access.summaries_for_tax_change(specialist)} set {cleared} where year = {year}"
  )
}

// Somebody's latest statement differs from their pay.
spec fn has_outdated(current: Book, latest: Map<Int, Released>) -> Bool {
  any payee in current.payees {
    latest.get(payee.employee_id) is some(released)
      and not statement.equals_pay(released.entries, payee)
  }
}

fn count_outdated(current: Book, latest: Map<Int, Released>) -> Int {
  claim (result > 0) == has_outdated(current, latest)

  current.payees.count(payee => {
    statement.standing(payee, latest.get(payee.employee_id)?.entries) is :outdated
  })
}

// How many employees were paid, and have never had a statement.
spec fn without_statement(current: Book, latest: Map<Int, Released>) -> Int {
  current.payees.count(payee => {
    not latest.has(payee.employee_id) and not statement.is_unpaid(payee)
  })
}

fn count_unreleased(current: Book, latest: Map<Int, Released>) -> Int {
  claim result == if current.filed_quarters == 4 { without_statement(current, latest) } else { 0 }

  if current.filed_quarters < 4 { return 0 }
  current.payees.count(payee => {
    statement.standing(payee, latest.get(payee.employee_id)?.entries) is :not_released
  })
}

spec fn everyone_agrees(current: Book, latest: Map<Int, Released>) -> Bool {
  every payee in current.payees {
    statement.agrees(current.filed_quarters, payee, latest.get(payee.employee_id))
  }
}

data Counts { draft_lines: Int, outdated: Int, unreleased: Int }

fn counts_of(current: Book, latest: Map<Int, Released>) -> Counts {
  claim if current.filed_quarters == 4 {
    (result.draft_lines > 0 or result.outdated > 0 or result.unreleased > 0)
      == not everyone_agrees(current, latest)
  }

  prove if everyone_agrees(current, latest) { book.needs_no_amendment(current) }
  prove if everyone_agrees(current, latest) { not has_outdated(current, latest) }
  prove if everyone_agrees(current, latest) { without_statement(current, latest) == 0 }
  Counts {
    draft_lines: current.draft_line_count(),
    outdated: count_outdated(current, latest),
    unreleased: count_unreleased(current, latest),
  }
}

fn recalculate(_: Text, edit tx: Tx, key: Str) {
  // A year is only saved as having no draft if, as it has just been read, it needs none.
  claim before save_counts(_, viewer, year, counts) {
    last books.load(_, viewer, year, none) returned current
      and (counts.draft_lines > 0) == not book.needs_no_amendment(current)
  }

  // The same goes for having no outdated statement.
  claim before save_counts(_, viewer, year, counts) {
    last books.load(_, viewer, year, none) returned current
      and last books.latest_statements(_, viewer, year, none) returned latest
      and (counts.outdated > 0) == has_outdated(current, latest)
  }

  // Statements aren't due until the four quarters are filed.
  claim before save_counts(_, viewer, year, counts) {
    last books.load(_, viewer, year, none) returned current
      and last books.latest_statements(_, viewer, year, none) returned latest
      and counts.unreleased
        == if current.filed_quarters == 4 { without_statement(current, latest) } else { 0 }
  }

  // Reviewers take an empty list to mean that their work is done. So once a year's four quarters
  // are filed, it's left with nothing to count just when everyone in it agrees.
  claim before save_counts(_, viewer, year, counts) {
    last books.load(_, viewer, year, none) returned current
      and last books.latest_statements(_, viewer, year, none) returned latest
      and if current.filed_quarters == 4 {
        (counts.draft_lines > 0 or counts.outdated > 0 or counts.unreleased > 0)
          == not everyone_agrees(current, latest)
      }
  }

  id = key.to_int() else panic("a summary's key is its id")
  viewer = access.viewer_for_job(edit tx, id)
  year = row.required(tx.one<Year>("select year from {access.summaries(viewer)} where id = {id}"))

  current = books.load(edit tx, viewer, year)
  latest = books.latest_statements(edit tx, viewer, year)
  save_counts(edit tx, viewer, year, counts_of(current, latest))
}

fn save_counts(edit tx: Tx, viewer: Viewer, year: Year, counts: Counts) {
  tx.must_change("""
    update {access.summaries(viewer)}
    set draft_lines = {counts.draft_lines}, outdated_statements = {counts.outdated},
      unreleased_statements = {counts.unreleased}, recalculate_at = null
    where year = {year}
    """)
}
