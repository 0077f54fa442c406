// Two employers in different states, and the corrections that come to their closed year.
import keys
import server/scenarios { Reply }
import ./scene { Office, exempt, figures_at, is_conflict, items, standard, test_keys, with_server }

with scenarios
with keys.Keys, keys.KeyChecks = test_keys()

// Acme has `ca` and pays Ann, and Bolt has `wa` and pays Bo. Each gets 3,000 a quarter.
fn both_unfiled() -> (Office, Office) {
  acme = scene.new_office("acme")
  bolt = acme.turn_to(scene.add_company("bolt"), 2026)
  expect acme.set_tax("ca", "0.034", "7000", "assigned").status() == 200
  expect acme.set_tax("wa", "0.012", "78200", "assigned").status() == 200
  for (office, state, name) in [(copy acme, "ca", "ann"), (copy bolt, "wa", "bo")] {
    expect office.set_rates(state, standard).status() == 200
    office.pay_each_quarter(office.company.hire(name).int_at("id"))
  }

  (acme, bolt)
}

fn both_closed() -> (Office, Office) {
  (acme, bolt) = both_unfiled()
  acme.close()
  bolt.close()
  expect acme.listed() == []
  (acme, bolt)
}

fn code_at(reply: Reply, item: Str) -> Text {
  codes: List<Text> = ["futa", "ca", "wa"]
  codes[reply.int_at("{item}.tax_id") - 1]
}

// The first employee's statement with this number.
fn Office.statement(self, number: Int) -> List<Text> {
  all = @get("statements")
  expect all.int_at("items.{number - 1}.number") == number
  items(all, "items.{number - 1}.entries")
    .map(entry => { "{code_at(all, entry)} {figures_at(all, "{entry}.figures")}" })
}

// Its totals, its reconciliation and its list of taxes all have just these.
fn Office.expect_taxes(self, codes: [Text]) {
  (totals, shown, taxes) = (@get("quarters"), @get("reconciliation"), @get("taxes"))
  expect items(totals, "taxes").map(item => code_at(totals, item)) == codes
  expect items(shown, "items.0.taxes").map(item => code_at(shown, item)) == codes
  expect items(taxes, "items").map(item => taxes.text_at("{item}.code")) == codes
}

test "each employer is charged only its own state's tax" {
  with_server(() => {
    (acme, bolt) = both_closed()
    expect acme.statement(1) == ["futa 12000/7000/42", "ca 12000/7000/238"]
    expect bolt.statement(1) == ["futa 12000/7000/42", "wa 12000/12000/144"]
    acme.expect_taxes(["futa", "ca"])
    bolt.expect_taxes(["futa", "wa"])
    expect acme.set_tax("ca", "0.034", "7000").text_at("applies_to") == "assigned"
    expect acme.listed() == []
  })
}

test "a late notice of an employer's own rate amends its quarters, and the rest follow the tax's" {
  with_server(() => {
    (acme, _) = both_closed()
    expect acme.set_rates("ca", `"standard","standard",0.05,0.05`).status() == 200
    at_once = acme.reviewer.get("/differences")
    expect at_once.int_at("items.size") == 1 and at_once.text_at("items.0.name") == "acme"
    expect acme.drafted() == ["Q3 ann ca 3000/1000/34 to 3000/1000/50"]
    expect acme.listed() == ["acme 0 1 1 0"]

    earlier = acme.draft()
    expect acme.set_tax("ca", "0.04", "7000").status() == 200
    expect acme.drafted() == [
      "Q1 ann ca 3000/3000/102 to 3000/3000/120",
      "Q2 ann ca 3000/3000/102 to 3000/3000/120",
      "Q3 ann ca 3000/1000/34 to 3000/1000/50",
    ]
    expect is_conflict(acme.file_draft(earlier), "draft_changed")
  })
}

test "exempt quarters leave the ceiling to later ones, and a bonus in one doesn't touch that tax" {
  with_server(() => {
    (acme, _) = both_closed()
    expect acme.set_rates("ca", `"exempt","exempt","standard","standard"`).status() == 200
    expect acme.drafted() == [
      "Q1 ann ca 3000/3000/102 to 0/0/0",
      "Q2 ann ca 3000/3000/102 to 0/0/0",
      "Q3 ann ca 3000/1000/34 to 3000/3000/102",
      "Q4 ann ca 3000/0/0 to 3000/3000/102",
    ]
    expect acme.amend().status() == 201 and acme.release().status() == 200
    expect acme.statement(2) == ["futa 12000/7000/42", "ca 6000/6000/204"]

    acme.bonus("2026-02-14", scene.ann, "500")
    expect acme.drafted()
      == ["Q1 ann futa 3000/3000/18 to 3500/3500/21", "Q3 ann futa 3000/1000/6 to 3000/500/3"]
  })
}

test "an employer that was put in the wrong state amends that tax to zero, and it stays on file" {
  with_server(() => {
    (acme, _) = both_closed()
    expect acme.remove_rates("ca").status() == 204
      and acme.set_rates("wa", standard).status() == 200
    expect acme.listed() == ["acme 0 8 1 0"]
    expect acme.release().body == `{"released":[],"held":[1]}`

    amended = acme.amend()
    expect items(amended, "items").map(item => amended.int_at("{item}.line_count")) == [2, 2, 2, 2]
    expect acme.release().body == `{"released":[1],"held":[]}`
    expect acme.statement(2) == ["futa 12000/7000/42", "ca 0/0/0", "wa 12000/12000/144"]
    expect acme.get("reconciliation").json_at("items.0.agrees") == "true" and acme.listed() == []

    acme.expect_taxes(["futa", "ca", "wa"])
    expect acme.get("taxes").json_at("items.1.rates") == "[{exempt}]"
    expect is_conflict(acme.specialist.delete("/years/2026/taxes/ca"), "year_has_filings")
  })
}

test "an employer can be exempt from any tax, as long as each filed quarter has one" {
  with_server(() => {
    (acme, bolt) = both_closed()
    expect bolt.set_rates("futa", exempt).status() == 200
    expect acme.drafted() == []
      and bolt.drafted() == [
        "Q1 bo futa 3000/3000/18 to 0/0/0",
        "Q2 bo futa 3000/3000/18 to 0/0/0",
        "Q3 bo futa 3000/1000/6 to 0/0/0",
        "Q4 bo futa 3000/0/0 to 0/0/0",
      ]

    gap = bolt.set_rates("wa", `"standard","exempt","standard","standard"`)
    expect is_conflict(gap, "year_has_filings")
    expect is_conflict(bolt.remove_rates("wa"), "year_has_filings")
    expect bolt.get("taxes").json_at("items.1.rates") == "[{standard}]"

    cove = acme.turn_to(scene.add_company("cove"), 2026)
    expect cove.set_rates("futa", `"exempt","standard","standard","standard"`).status() == 200
    expect is_conflict(cove.file(1), "no_taxes")
    expect cove.remove_rates("futa").status() == 204 and cove.file(1).status() == 201
    expect is_conflict(acme.set_tax("futa", "0.5", "7000", "assigned"), "year_has_filings")
    expect acme.drafted() == []
  })
}

test "a new tax for the last quarter leaves alone the statement of someone who had left" {
  with_server(() => {
    (acme, bolt) = both_unfiled()
    acme.bonus("2026-01-15", acme.company.hire("cy").int_at("id"), "1000")
    acme.close()
    bolt.close()

    expect acme.set_rates("wa", `"exempt","exempt","exempt","standard"`).status() == 200
    expect acme.drafted() == ["Q4 ann wa 0/0/0 to 3000/3000/36"]
    expect acme.listed() == ["acme 0 1 1 0"]
    shown = acme.get("reconciliation")
    expect shown.text_at("items.1.statement_is") == "current"
    expect shown.json_at("items.1.agrees") == "true"
    expect acme.amend().status() == 201 and acme.release().body == `{"released":[1],"held":[]}`
    expect acme.listed() == []
  })
}

test "changing whom a tax applies to corrects just the employers that have no rates for it" {
  with_server(() => {
    (acme, bolt) = both_closed()
    expect acme.set_tax("ca", "0.034", "7000", "all").status() == 200
    expect acme.listed() == ["bolt 0 4 1 0"]
    expect bolt.amend().status() == 201 and bolt.release().status() == 200

    expect acme.set_tax("ca", "0.034", "7000", "assigned").status() == 200
    expect acme.listed() == ["bolt 0 4 1 0"]
      and bolt.drafted()[0] == "Q1 bo ca 3000/3000/102 to 0/0/0"
  })
}
