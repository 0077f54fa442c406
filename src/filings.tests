import keys
import tasks
import server/scenarios
import ./scene { figures, is_conflict, open_office, test_keys, with_server }

with scenarios
with keys.Keys, keys.KeyChecks = test_keys()

test "a filing has each employee's wages and tax, up to the ceiling" {
  with_server(() => {
    office = open_office(filed_quarters: 2)
    filed = office.file(3)
    expect filed.int_at("number") == 0 and filed.int_at("line_count") == 2
    lines = office.lines_of(filed.int_at("id"))
    expect lines.json_at("items.0.before") == figures(0, 0, 0)
    expect lines.json_at("items.0.after") == figures(3000, 1000, 6)
    expect lines.json_at("items.1.after") == figures(100, 100, 0.60)
    expect office.get("filings").int_at("items.size") == 3
  })
}

test "only a specialist files, in order, once the year has taxes and the quarter has ended" {
  with_server(() => {
    office = open_office(filed_quarters: 0)
    for other in [office.reviewer, office.company.owner, scene.admin()] {
      expect other.post("{office.year_path}/filings", `{"quarter":1}`).status() == 403
    }

    expect office.file(5).status() == 400
    expect is_conflict(office.file(2), "earlier_quarter_unfiled")
    this_year = "{office.company.path}/years/2027/filings"
    expect is_conflict(office.specialist.post(this_year, `{"quarter":1}`), "no_taxes")
    _ = office.specialist.put("/years/2027/taxes/a", `{"name":"A","rate":0.1,"ceiling":null}`)
    expect is_conflict(office.specialist.post(this_year, `{"quarter":1}`), "quarter_not_over")
  })
}

test "a quarter can't be filed, and isn't listed as unfiled, until its last day is over" {
  with_server(() => {
    opened = scene.new_office("acme")
    office = opened.turn_to(opened.company, 2027)
    expect office.set_tax("futa", "0.006", "7000").status() == 200
    office.bonus("2027-01-15", office.company.hire("ann").int_at("id"), "500")

    for i, (last_day, next_day) in [
      ("2027-03-31", "2027-04-01"),
      ("2027-06-30", "2027-07-01"),
      ("2027-09-30", "2027-10-01"),
      ("2027-12-31", "2028-01-01"),
    ] {
      for time_of_day in ["00:00:00", "23:59:00", "23:59:59"] {
        scene.set_clock("{last_day}T{time_of_day}Z")
        early = office.file(i + 1)
        expect is_conflict(early, "quarter_not_over")
        expect office.reviewer.get("/differences").int_at("items.size") == 0
      }

      scene.set_clock("{next_day}T00:00:00Z")
      listed = office.reviewer.get("/differences")
      expect listed.int_at("items.size") == 1 and listed.int_at("items.0.unfiled_quarters") == 1
      expect office.file(i + 1).status() == 201
    }
  })
}

test "a quarter that's filed twice at once is filed once" {
  with_server(() => {
    office = open_office(filed_quarters: 0)
    expect tasks.map_index(3, _ => office.file(1).status()).sorted() == [201, 409, 409]
    expect office.get("filings").int_at("items.size") == 1
  })
}

test "a late bonus leaves the filing as it was, and holds up the next quarter" {
  with_server(() => {
    office = open_office(filed_quarters: 1)
    before = office.lines_of(1).body
    expect office.company.pay("late", "2026-02-01", [(scene.ann, "500")], "bonus").status() == 201
    expect office.lines_of(1).body == before
    expect is_conflict(office.file(2), "unfiled_differences")
  })
}

test "a client that joins in July files two empty quarters, and still has its whole ceiling" {
  with_server(() => {
    office = scene.new_office("acme")
    office.bonus("2026-07-15", office.company.hire("ann").int_at("id"), "8000")
    for quarter in 1..=2 { expect office.file(quarter).int_at("line_count") == 0 }
    lines = office.lines_of(office.file(3).int_at("id"))
    expect lines.json_at("items.0.after") == figures(8000, 7000, 42)
  })
}

test "each quarter gets its own refusal, and owing no tax comes before the others" {
  with_server(() => {
    office = scene.new_office("acme")
    expect office.set_rates("futa", `"standard","standard","exempt","standard"`).status() == 200
    expect office.file(1).int_at("line_count") == 0
    office.bonus("2026-02-14", office.company.hire("ann").int_at("id"), "500")
    for i, code in ["already_filed", "unfiled_differences", "no_taxes", "earlier_quarter_unfiled"] {
      expect is_conflict(office.file(i + 1), code)
    }
  })
}
