// Helpers for the tests that run the real server beside an empty database, on a simulated network
// and clock. The clock starts on 2027-03-01, so all of 2026 can be filed.
import json
import keys { FakeKeys }
import sql
import time
import server/db { Schema }
import server/scenarios { Reply, TestClient, as_user }
import server/test_db
import ./calculation { Usd }
import ./database
import ./main

const admin_token: Str = "the admin's token for tests"

// The test database accepts any client, so its password is empty.
pub fn test_keys() -> FakeKeys {
  FakeKeys.with_keys([("DATABASE_URL", "".bytes), ("ADMIN_TOKEN", admin_token.bytes)])
}

pub fn with_server(scene: fn()) { test_db.run(main.main, database.Migrations.steps, scene) }

// What later builds added. `steps` is how many migrations the last build without it had.
pub table Feature   | steps: Size {
  unreleased_counts | 33  // The next is count_unreleased_statements.
  employers_rates   | 38  // The next is recount_outdated_statements.
}

// Starts the server on rows that an earlier build wrote.
pub fn with_upgraded_server(built_before: Feature, inserts: [Sql], scene: fn()) {
  test_db.run(main.main, database.Migrations.steps[..built_before.steps], inserts: inserts, scene)
}

// Sets the server's clock, which then runs on from there.
pub fn set_clock(utc: Str) {
  moment = time.parse(utc) else panic("a test gives a time in RFC 3339")
  scenarios.move_clock(moment - Clock.now())
}

// Goes around the routes, for what they can't do or would take too many requests to.
pub fn run_sql(statement: sql.Sql) {
  with db.Pool = db.new_pool(), db.Db = test_db.of_scene() {
    _ = db.execute(db.unchecked(statement))
  }
}

// Gives the first employer this many employees. If they're the first, their ids count from 1.
pub fn insert_employees(count: Int) {
  run_sql("""
    insert into employee (employer_id, reference, name)
    select 1, n::text, 'Ann' from generate_series(1, {count}::int) n
    """)
}

pub fn with_token(name: Str, token: Str) -> TestClient {
  as_user(name).with_header("authorization", "Bearer {token}")
}

pub fn admin() -> TestClient { with_token("admin", admin_token) }

pub fn add_account(name: Str, role: Str, employer_id: Int? = none) -> TestClient {
  var body = json.object().put("name", name).put("role", role)
  if employer_id is some(id) { body = body.put("employer_id", id) }
  id = admin().post("/accounts", body.finish()).int_at("id")
  with_token(name, admin().post("/accounts/{id}/token", "").text_at("token"))
}

// An employer, and its own account.
pub data Company { path: Text, owner: TestClient }

pub fn add_company(name: Str) -> Company {
  id = admin().post("/employers", json.object().put("name", name).finish()).int_at("id")
  Company { path: "/employers/{id}", owner: add_account(name, "employer", id) }
}

pub fn Company.hire(self, name: Str) -> Reply {
  @owner.post("{@path}/employees", json.object().put("reference", name).put("name", name).finish())
}

// Each check is an employee's id and an amount.
pub fn Company.pay(
  self,
  reference: Str,
  paid_on: Str,
  checks: [(Int, Str)],
  kind: Str = "regular",
) -> Reply {
  list = checks.map(((id, gross)) => "\{\"employee_id\":{id},\"gross\":{gross}}").join(",")
  @owner.post(
    "{@path}/pay-runs",
    """
      \{"reference":"{reference}","kind":"{kind}","paid_on":"{paid_on}","checks":[{list}]}
      """,
  )
}

// Pays 1.00 to each employee whose id is from `first` to `last`.
pub fn Company.pay_all(self, reference: Str, paid_on: Str, first: Int, last: Int) -> Reply {
  gross: Str = "1"
  @pay(reference, paid_on, List.filled_by(Size(last - first + 1), i => (first + i, gross)))
}

pub fn Company.void(self, check_id: Int) -> Reply {
  @owner.post("{@path}/checks/{check_id}/void", `{"reason":"never cashed"}`)
}

pub fn Company.correct(self, run_id: Int, paid_on: Str, reason: Str = "Typo") -> Reply {
  body = json.object().put("paid_on", paid_on).put("reason", reason)
  @owner.post("{@path}/pay-runs/{run_id}/date", body.finish())
}

// The provider's staff, and the year of one employer that they're working on.
pub data Office {
  specialist: TestClient,
  reviewer: TestClient,
  company: Company,
  year: Int,
  year_path: Text,
}

// The same staff, working on another employer or year.
pub fn Office.turn_to(self, company: Company, year: Int) -> Office {
  Office { ..self, company, year, year_path: "{company.path}/years/{year}" }
}

pub const ann = 1
pub const bo = 2

// The year is 2026, and it has one tax, of 0.6% up to 7,000.
pub fn new_office(employer: Str) -> Office {
  company = add_company(employer)
  office = Office {
    specialist: add_account("sam", "specialist"),
    reviewer: add_account("rita", "reviewer"),
    company,
    year: 2026,
    year_path: "{company.path}/years/2026",
  }

  expect office.set_tax("futa", "0.006", "7000").status() == 200
  office
}

// Each quarter Ann gets 3,000 and then Bo gets 100, so Ann's checks have the ids 1, 3, 5 and 7.
pub fn open_office(filed_quarters: Int) -> Office {
  office = new_office("acme")
  acme = office.company
  expect acme.hire("ann").int_at("id") == ann and acme.hire("bo").int_at("id") == bo
  office.pay_and_file(filed_quarters)
  office
}

pub fn Office.pay_and_file(self, filed_quarters: Int) {
  for month_and_day in ["03-31", "04-01", "09-30", "12-31"] {
    day = "{@year}-{month_and_day}"
    expect @company.pay(day, day, [(ann, "3000"), (bo, "100")]).status() == 201
  }

  for quarter in 1..filed_quarters + 1 { expect @file(quarter).status() == 201 }
}

// Pays 3,000 on the 30th of each quarter's last month. `more` is added to the March run.
pub fn Office.pay_each_quarter(self, employee_id: Int, more: [(Int, Str)] = []) {
  checks: List<(Int, Str)> = [(employee_id, "3000")]
  for month in ["03", "06", "09", "12"] {
    run = if month == "03" { checks + more } else { copy checks }
    expect @company.pay(month, "{@year}-{month}-30", run).status() == 201
  }
}

// Reads one of the year's pages as the reviewer.
pub fn Office.get(self, page: Str) -> Reply { @reviewer.get("{@year_path}/{page}") }

pub fn Office.set_tax(self, code: Str, rate: Str, ceiling: Str, applies_to: Str? = none) -> Reply {
  more = if applies_to is some(whom) { ",\"applies_to\":\"{whom}\"" } else { "" }
  @specialist.put(
    "/years/{@year}/taxes/{code}",
    """
      \{"name":"{code}","rate":{rate},"ceiling":{ceiling}{more}}
      """,
  )
}

// The entries of `rates`, for a whole year.
pub const standard: Str = `"standard","standard","standard","standard"`
pub const exempt: Str = `"exempt","exempt","exempt","exempt"`

pub fn Office.set_rates(self, code: Str, entries: Str) -> Reply {
  @specialist.put("{@year_path}/taxes/{code}", "\{\"rates\":[{entries}]}")
}

pub fn Office.remove_rates(self, code: Str) -> Reply {
  @specialist.delete("{@year_path}/taxes/{code}")
}

// `saying` is part of the message, for a code that has several.
pub fn is_conflict(reply: Reply, code: Str, saying: Str = "") -> Bool {
  reply.status() == 409
    and reply.text_at("code") == code
    and reply.text_at("error").contains(saying)
}

pub fn Office.file(self, quarter: Int) -> Reply {
  @specialist.post("{@year_path}/filings", json.object().put("quarter", quarter).finish())
}

pub fn Office.bonus(self, paid_on: Str, employee_id: Int, gross: Str) {
  reply = @company.pay("bonus-{paid_on}", paid_on, [(employee_id, gross)], "bonus")
  expect reply.status() == 201
}

pub fn Office.draft(self, query: Str = "") -> Reply { @specialist.get("{@year_path}/draft{query}") }

pub fn Office.file_draft(self, draft: Reply) -> Reply {
  body = json.object().put("fingerprint", draft.text_at("fingerprint")).put("reason", "late pay")
  @specialist.post("{@year_path}/amendments", body.finish())
}

pub fn Office.amend(self) -> Reply { @file_draft(@draft()) }

pub fn Office.release(self) -> Reply { @reviewer.post("{@year_path}/statements", "") }

// Files the four quarters, and releases everyone's statement.
pub fn Office.close(self) {
  for quarter in 1..=4 { expect @file(quarter).status() == 201 }
  expect @release().json_at("held") == "[]" and @release().json_at("released") == "[]"
}

pub fn Office.lines_of(self, filing_id: Int) -> Reply {
  @company.owner.get("{@company.path}/filings/{filing_id}/lines")
}

// The list once the job has caught up. Each item is an employer's name, then its unfiled quarters,
// draft lines, outdated statements and unreleased statements.
pub fn listed_for(staff: TestClient, query: Str = "") -> List<Text> {
  scenarios.wait(2s)
  reply = staff.get("/differences{query}")
  fields = ["unfiled_quarters", "draft_lines", "outdated_statements", "unreleased_statements"]
  List.filled_by(Size(reply.int_at("items.size")), i => {
    counts = fields.map(field => reply.json_at("items.{i}.{field}"))
    "{reply.text_at("items.{i}.name")} {counts.join(" ")}"
  })
}

pub fn Office.listed(self, query: Str = "") -> List<Text> { listed_for(@reviewer, query) }

// The JSON of a `Figures`.
pub fn figures(wages: Usd, taxable: Usd, tax: Usd) -> Text {
  json.object().put("wages", wages).put("taxable", taxable).put("tax", tax).finish()
}

// The figures at this path, as in "3000/1000/6".
pub fn figures_at(reply: Reply, path: Str) -> Text {
  ["wages", "taxable", "tax"]
    .map(field => reply.json_at("{path}.{field}").replace(".00", ""))
    .join("/")
}

// The paths of a list's items.
pub fn items(reply: Reply, list: Str = "items") -> List<Text> {
  List.filled_by(Size(reply.int_at("{list}.size")), i => "{list}.{i}")
}

// One field of each item in a list, by the item's id.
fn by_id(reply: Reply, field: Str) -> Map<Int, Text> {
  Map.of(items(reply), item => (reply.int_at("{item}.id"), reply.text_at("{item}.{field}")))
}

// The draft's lines, as in "Q3 ann futa 3000/1000/6 to 3000/500/3".
pub fn Office.drafted(self) -> List<Text> {
  draft = @draft()
  names = by_id(@reviewer.get("{@company.path}/employees"), "name")
  codes = by_id(@reviewer.get("/years/{@year}/taxes"), "code")
  items(draft, "amendments").flat_map(amendment => {
    quarter = draft.int_at("{amendment}.quarter")
    items(draft, "{amendment}.lines").map(line => {
      name = names.get(draft.int_at("{line}.employee_id")) else panic("it's this employer's")
      code = codes.get(draft.int_at("{line}.tax_id")) else panic("it's this year's")
      (before, after) = (figures_at(draft, "{line}.before"), figures_at(draft, "{line}.after"))
      "Q{quarter} {name} {code} {before} to {after}"
    })
  })
}
