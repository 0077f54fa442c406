import keys
import tasks
import server/scenarios
import ./scene { figures, open_office, test_keys, with_server }

with scenarios
with keys.Keys, keys.KeyChecks = test_keys()

test "a filing has each employee's wages and tax, up to the ceiling" {
  with_server(() => {
    office = open_office(filed_quarters: 2)
    filed = office.file(3)
    expect filed.int_at("number") == 0 and filed.int_at("line_count") == 2
    lines = office.lines_of(filed.int_at("id"))
    expect lines.json_at("items.0.before") == figures(0, 0, 0)
    expect lines.json_at("items.0.after") == figures(3000, 1000, 6)
    expect lines.json_at("items.1.after") == figures(100, 100, 0.60)
    expect office.reviewer.get("{office.year}/filings").int_at("items.size") == 3
  })
}

test "only a specialist files, in order, once the year has taxes and the quarter has ended" {
  with_server(() => {
    office = open_office(filed_quarters: 0)
    for other in [office.reviewer, office.acme.owner, scene.admin()] {
      expect other.post("{office.year}/filings", `{"quarter":1}`).status() == 403
    }

    expect office.file(5).status() == 400
    expect office.file(2).contains("earlier_quarter_unfiled")
    this_year = "{office.acme.path}/years/2027/filings"
    expect office.specialist.post(this_year, `{"quarter":1}`).contains("no_taxes")
    _ = office.specialist.put("/years/2027/taxes/a", `{"name":"A","rate":0.1,"ceiling":null}`)
    expect office.specialist.post(this_year, `{"quarter":1}`).contains("quarter_not_over")
  })
}

test "a quarter that's filed twice at once is filed once" {
  with_server(() => {
    office = open_office(filed_quarters: 0)
    expect tasks.map_index(3, _ => office.file(1).status()).sorted() == [201, 409, 409]
    expect office.reviewer.get("{office.year}/filings").int_at("items.size") == 1
  })
}

test "a late bonus leaves the filing as it was, and holds up the next quarter" {
  with_server(() => {
    office = open_office(filed_quarters: 1)
    before = office.lines_of(1).body
    expect office.acme.pay("late", "2026-02-01", [(scene.ann, "500")], "bonus").status() == 201
    expect office.lines_of(1).body == before
    expect office.file(2).contains("unfiled_differences")
  })
}
