import keys
import server/scenarios
import ./scene { figures, is_conflict, open_office, test_keys, with_server }

with scenarios
with keys.Keys, keys.KeyChecks = test_keys()

test "a specialist sets an employer's rates for one year, and can take them back" {
  with_server(() => {
    office = open_office(filed_quarters: 0)
    listed = "{office.year_path}/taxes"
    standard = office.company.owner.get(listed).body
    expect standard
      == `{"items":[{"id":1,"code":"futa","name":"futa","ceiling":7000.00,"rates":["standard","standard","standard","standard"]}]}`
    expect office.remove_rates("futa").status() == 404

    expect office.set_rates("futa", `"exempt",0,1,"standard"`).status() == 200
    set = office.set_rates("futa", `"standard",0.05,0,"exempt"`).body
    expect set
      == `{"id":1,"code":"futa","name":"futa","ceiling":7000.00,"rates":["standard",0.050000,0.000000,"exempt"]}`
    expect office.reviewer.get(listed).json_at("items") == "[{set}]"
    expect office.reviewer.get("{office.company.path}/years/2025/taxes").int_at("items.size") == 0

    expect office.remove_rates("futa").status() == 204
    expect office.remove_rates("futa").status() == 404
    expect office.company.owner.get(listed).body == standard
  })
}

test "rates that can't be right, or for a tax that the year doesn't have, are refused" {
  with_server(() => {
    office = scene.new_office("acme")
    for last in [
      "",
      `,0,0`,
      `,null`,
      `,1.5`,
      `,-0.01`,
      `,0.0000001`,
      `,"none"`,
      `,"0.05"`,
      `,true`,
      `,[0]`,
    ] {
      expect office.set_rates("futa", "0,0,0{last}").status() == 400
    }

    for body in [`{}`, `{"rates":null}`, `{"rates":"exempt"}`] {
      expect office.specialist.put("{office.year_path}/taxes/futa", body).status() == 400
    }

    expect office.set_rates("ny", scene.standard).status() == 404
    expect office.remove_rates("ny").status() == 404
    expect office.turn_to(office.company, 2025).set_rates("futa", scene.standard).status() == 404
  })
}

test "only a specialist changes an employer's rates, and no other employer reads them" {
  with_server(() => {
    (office, bolt) = (scene.new_office("acme"), scene.add_company("bolt"))
    expect office.set_rates("futa", scene.standard).status() == 200
    for other in [office.company.owner, office.reviewer, scene.admin()] {
      expect other.get("{office.year_path}/taxes").status() == 200
      expect other.put("{office.year_path}/taxes/futa", `{"rates":[0,0,0,0]}`).status() == 403
      expect other.delete("{office.year_path}/taxes/futa").status() == 403
    }

    expect bolt.owner.get("{office.year_path}/taxes").status() == 404
  })
}

test "a tax that an employer never owed is listed with its rates, and is in none of its figures" {
  with_server(() => {
    office = open_office(filed_quarters: 0)
    expect office.set_rates("futa", scene.exempt).status() == 200
    expect office.get("taxes").int_at("items.size") == 1
    expect office.get("quarters").json_at("taxes") == "[]"
    shown = office.get("reconciliation")
    expect shown.json_at("items.0.taxes") == "[]"
    expect shown.text_at("items.0.statement_is") == "not_released"
  })
}

test "a filed quarter keeps a tax, though its rate may be 0, and a later quarter needs none" {
  with_server(() => {
    office = open_office(filed_quarters: 2)
    before = office.get("taxes").body
    expect is_conflict(office.set_rates("futa", `0,"exempt",0,0`), "year_has_filings")
    expect office.get("taxes").body == before

    expect office.set_rates("futa", `"standard",0,"exempt",0`).status() == 200
    expect office.draft().json_at("amendments.0.lines.0.after") == figures(3000, 3000, 0)
    expect office.amend().status() == 201 and is_conflict(office.file(3), "no_taxes")
  })
}

test "a tax's rates go with it, unless it's all that an employer owes in a filed quarter" {
  with_server(() => {
    office = open_office(filed_quarters: 1)
    expect office.set_tax("city", "0.01", "null").status() == 200
    expect office.set_rates("city", "0.02,0.02,0.02,0.02").status() == 200
    expect office.set_rates("futa", scene.exempt).status() == 200
    expect is_conflict(office.specialist.delete("/years/2026/taxes/city"), "year_has_filings")

    expect office.remove_rates("futa").status() == 204
    expect office.specialist.delete("/years/2026/taxes/city").status() == 204
    expect office.set_tax("city", "0.01", "null").status() == 200
    expect office.remove_rates("city").status() == 404
  })
}
