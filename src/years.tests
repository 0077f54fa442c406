// Every customer has several years, and none of them may show in another.
import keys
import sim
import server/scenarios { Reply, wait }
import ./scene { Office, ann, bo, figures, is_conflict, test_keys, with_server }

with scenarios
with keys.Keys, keys.KeyChecks = test_keys()

// The same employer in another year, which has the same tax and the same pay.
fn Office.add_year(self, year: Int, filed_quarters: Int) -> Office {
  office = @turn_to(@company, year)
  expect office.set_tax("futa", "0.006", "7000").status() == 200
  office.pay_and_file(filed_quarters)
  office
}

// An employer whose 2025 is still empty. Its 2024 and 2026 have been filed, amended and released.
fn between_closed_years() -> Office {
  office = scene.open_office(filed_quarters: 4)
  for closed in [office.add_year(2024, filed_quarters: 4), office] {
    expect closed.release().status() == 200
    closed.bonus("{closed.year}-01-01", ann, "500")
    expect closed.amend().status() == 201 and closed.release().status() == 200
  }

  office.turn_to(office.company, 2025)
}

// All that can be read about the year.
fn Office.pages(self) -> List<Text> {
  ["draft", "quarters", "reconciliation", "filings", "statements"].map(page => @get(page).body)
}

test "a year starts empty, whatever the years around it have" {
  with_server(() => {
    office = between_closed_years()
    expect office.get("quarters").body == `{"filed_quarters":0,"taxes":[]}`
    for page in ["reconciliation", "filings", "statements"] {
      expect office.get(page).int_at("items.size") == 0
    }

    expect office.reviewer.get("/years/2025/taxes").int_at("items.size") == 0
    expect is_conflict(office.file(1), "no_taxes")
      and is_conflict(office.release(), "year_not_filed")
    expect office.set_tax("typo", "0.1", "null").status() == 200
    expect office.specialist.delete("/years/2025/taxes/futa").status() == 404
    expect office.specialist.delete("/years/2025/taxes/typo").status() == 204
  })
}

test "the ceiling and the numbers start afresh in January" {
  with_server(() => {
    office = between_closed_years().add_year(2025, filed_quarters: 0)
    for i, due in [figures(3000, 3000, 18), figures(3000, 3000, 18), figures(3000, 1000, 6)] {
      filed = office.file(i + 1)
      expect filed.int_at("number") == 0 and filed.int_at("line_count") == 2
      lines = office.lines_of(filed.int_at("id"))
      expect lines.json_at("items.0.before") == figures(0, 0, 0)
      expect lines.json_at("items.0.after") == due
    }

    office.bonus("2025-12-31", ann, "1")
    expect office.file(4).status() == 201
    office.bonus("2025-01-01", bo, "1")
    expect office.draft().int_at("amendments.0.number") == 1
    expect office.amend().int_at("items.0.number") == 1

    expect office.get("reconciliation").text_at("items.0.statement_is") == "not_released"
    expect office.release().body == `{"released":[1,2],"held":[]}`
    statements = office.get("statements")
    expect statements.int_at("items.size") == 2 and statements.int_at("items.0.number") == 1
    expect statements.int_at("items.0.entries.size") == 1
    expect statements.json_at("items.0.entries.0.figures") == figures(12_001, 7000, 42)
  })
}

test "a year's work leaves the years around it as they were" {
  with_server(() => {
    empty = between_closed_years()
    others = [empty.turn_to(empty.company, 2024), empty.turn_to(empty.company, 2026)]
    before = others.map(other => other.pages())

    office = empty.add_year(2025, filed_quarters: 4)
    expect office.release().status() == 200
    office.bonus("2025-12-31", ann, "1")
    expect office.set_tax("futa", "0.01", "5000").status() == 200
    expect office.amend().status() == 201 and office.release().int_at("released.size") == 2
    expect others.map(other => other.pages()) == before
  })
}

test "the reviewers' list counts each year by itself" {
  with_server(() => {
    office = between_closed_years().add_year(2025, filed_quarters: 1)
    wait(2s)

    // Only the year that changed waits for the job, and the job only counts that year.
    office.bonus("2025-01-01", bo, "1")
    expect office.set_tax("futa", "0.01", "7000").status() == 200
    expect office.reviewer.get("/differences").int_at("items.size") == 1
    wait(2s)
    expect office.reviewer.get("/differences").json_at("items")
      == `[{"employer_id":1,"name":"acme","year":2025,"unfiled_quarters":3,"draft_lines":2,"outdated_statements":0,"unreleased_statements":0}]`
    for other in [2024, 2026] {
      expect office.reviewer.get("/differences?year={other}").int_at("items.size") == 0
    }
  })
}

test "the limits on wages and taxes are for one year" {
  with_server(() => {
    office = scene.new_office("acme")
    expect office.company.hire("ann").status() == 201
    for year in [2025, 2024, 2026] { office.bonus("{year}-06-01", ann, "1000000000") }

    full = office.turn_to(office.company, 2025)
    for n in 0..20 { expect full.set_tax("t{n}", "0", "0").status() == 200 }
    for year in [2024, 2026] {
      expect office.turn_to(office.company, year).set_tax("more", "0", "0").status() == 200
    }
  })
}

test "a year isn't worked out if it has another year's tax on file" {
  with_server(() => {
    office = scene.open_office(filed_quarters: 0)
    expect office.turn_to(office.company, 2025).set_tax("futa", "0.006", "7000").int_at("id") == 2
    scene.run_sql("""
      with added as (insert into filing values (9, 1, 2026, 1, 0, null, 1, 1))
      insert into filing_line values (1, 9, 1, 2, 0, 0, 0, 3000, 3000, 18)
      """)
    sim.allow_panics(1)
    expect office.draft().status() == 500
  })
}
