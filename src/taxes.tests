import keys
import tasks
import server/scenarios
import ./scene { figures, is_conflict, test_keys, with_server }

with scenarios
with keys.Keys, keys.KeyChecks = test_keys()

const futa: Str = `{"name":"FUTA","rate":0.006,"ceiling":7000}`

test "a specialist enters a tax for one year, and can correct it" {
  with_server(() => {
    (sam, rita) = (scene.add_account("sam", "specialist"), scene.add_account("rita", "reviewer"))
    expect rita.put("/years/2026/taxes/futa", futa).status() == 403
    expect sam.put("/years/2026/taxes/futa", futa).json_at("ceiling") == "7000.00"
    _ = sam.put("/years/2026/taxes/futa", `{"name":"FUTA","rate":0.008,"ceiling":null}`)
    expect rita.get("/years/2026/taxes").json_at("items")
      == `[{"id":1,"year":2026,"code":"futa","name":"FUTA","rate":0.008000,"ceiling":null,"applies_to":"all"}]`
    expect rita.get("/years/2025/taxes").int_at("items.size") == 0
  })
}

test "a rate or a ceiling that can't be right is refused" {
  with_server(() => {
    sam = scene.add_account("sam", "specialist")
    for terms in [
      `"rate":6.2,"ceiling":7000`,
      `"rate":-0.01,"ceiling":7000`,
      `"rate":0.0000001,"ceiling":7000`,
      `"rate":0.1,"ceiling":-1`,
      `"rate":0.1,"ceiling":0.001`,
      `"rate":0.1`,
      `"rate":0.1,"ceiling":null,"applies_to":"everyone"`,
      `"rate":0.1,"ceiling":null,"applies_to":null`,
    ] {
      expect sam.put("/years/2026/taxes/futa", "\{\"name\":\"FUTA\",{terms}}").status() == 400
    }
  })
}

test "a year that has all the taxes it can hold still takes corrections" {
  with_server(() => {
    sam = scene.add_account("sam", "specialist")
    for n in 0..20 {
      expect sam.put("/years/2026/taxes/t{n}", futa).status() == 200
    }

    expect is_conflict(sam.put("/years/2026/taxes/t20", futa), "too_many_taxes")
    expect sam.put("/years/2026/taxes/t0", futa).status() == 200
  })
}

test "a tax that was entered by mistake can be removed until it's on file" {
  with_server(() => {
    office = scene.open_office(filed_quarters: 0)
    expect office.set_tax("fuat", "0.006", "7000").status() == 200
    expect office.reviewer.delete("/years/2026/taxes/fuat").status() == 403
    expect office.specialist.delete("/years/2026/taxes/fuat").status() == 204
    expect office.specialist.delete("/years/2026/taxes/fuat").status() == 404
    expect office.file(1).int_at("line_count") == 2
    expect is_conflict(office.specialist.delete("/years/2026/taxes/futa"), "year_has_filings")
  })
}

test "two specialists can't both add a year's last tax" {
  with_server(() => {
    sam = scene.add_account("sam", "specialist")
    for n in 0..19 {
      expect sam.put("/years/2026/taxes/t{n}", futa).status() == 200
    }

    statuses = tasks.map_index(2, i => sam.put("/years/2026/taxes/last{i}", futa).status())
    expect statuses.sorted() == [200, 409]
  })
}

test "a code that's mistyped after the year was filed can be removed, and nothing is amended" {
  with_server(() => {
    office = scene.open_office(filed_quarters: 4)
    expect office.set_tax("fuat", "0.008", "7000").status() == 200
    expect office.specialist.delete("/years/2026/taxes/fuat").status() == 204
    expect office.draft().int_at("amendments.size") == 0
    expect office.release().body == `{"released":[1,2],"held":[]}`
  })
}

test "a tax stays once it's in any employer's filing, or only in a statement" {
  with_server(() => {
    office = scene.open_office(filed_quarters: 4)
    expect office.release().status() == 200
    for check_id in [2, 4, 6, 8] { expect office.company.void(check_id).status() == 200 }
    expect office.amend().status() == 201

    // Bo's corrected statement has a zero for the new tax, and needs no amendment first.
    expect office.set_tax("city", "0.01", "null").status() == 200
    expect office.release().body == `{"released":[2],"held":[1]}`
    for code in ["futa", "city"] {
      expect is_conflict(
        office.specialist.delete("/years/2026/taxes/{code}"),
        "year_has_filings",
        saying: "is on file",
      )
    }
  })
}

test "the refusal to remove a filed tax says how to take it to zero" {
  with_server(() => {
    (office, beta) = (scene.new_office("acme"), scene.add_company("beta"))
    (acme, other) = (office.turn_to(office.company, 2023), office.turn_to(beta, 2023))
    expect acme.set_tax("futa", "0.006", "7000").status() == 200
    expect acme.set_tax("oops", "0.01", "7000").status() == 200
    expect other.set_rates("oops", "0.02,0.02,0.02,0.02").status() == 200
    acme.bonus("2023-03-30", acme.company.hire("ann").int_at("id"), "3000")
    other.bonus("2023-03-30", beta.hire("bob").int_at("id"), "1000")
    for quarter in 1..=4 {
      expect acme.file(quarter).status() == 201 and other.file(quarter).status() == 201
    }

    refusal = office.specialist.delete("/years/2023/taxes/oops")
    expect is_conflict(refusal, "year_has_filings")
    expect refusal.text_at("error")
      == "that tax is on file, so make it assigned, delete its rates and amend"

    expect acme.set_tax("oops", "0.01", "7000", "assigned").status() == 200
    expect other.remove_rates("oops").status() == 204
    for (year, filed) in [(copy acme, figures(3000, 3000, 30)), (other, figures(1000, 1000, 20))] {
      draft = year.draft()
      expect draft.int_at("amendments.size") == 1 and draft.int_at("amendments.0.quarter") == 1
      expect draft.int_at("amendments.0.line_count") == 1
      expect draft.json_at("amendments.0.lines.0.before") == filed
      expect draft.json_at("amendments.0.lines.0.after") == figures(0, 0, 0)
      expect year.amend().status() == 201 and year.release().int_at("released.size") == 1
      expect year.get("reconciliation").json_at("items.0.agrees") == "true"
    }

    statement = acme.get("statements")
    expect statement.int_at("items.0.number") == 1
    expect statement.json_at("items.0.entries.0.figures") == figures(3000, 3000, 18)
    expect statement.json_at("items.0.entries.1.figures") == figures(0, 0, 0)
  })
}

test "a year that has filings keeps a tax, even if they're all empty" {
  with_server(() => {
    office = scene.new_office("acme")
    expect office.file(1).int_at("line_count") == 0
    expect is_conflict(
      office.specialist.delete("/years/2026/taxes/futa"),
      "year_has_filings",
      saying: "needs a tax",
    )
    expect office.set_tax("state", "0.01", "null").status() == 200
    expect office.specialist.delete("/years/2026/taxes/futa").status() == 204
  })
}

// Acme has `futa` in a filing, and Bolt has `city` only in a statement. Nobody has `typo` on file.
const rows_before_upgrade: List<Sql> = [
  "insert into employer values (1, 'acme'), (2, 'bolt')",
  "insert into employee values (1, 1, 'ann', 'ann'), (2, 2, 'bo', 'bo')",
  """
    insert into tax (year, code, name, rate, ceiling)
    select 2026, code, code, 0.006, 7000 from unnest(array['futa', 'city', 'typo']) code
    """,
  "insert into pay_run values (1, 1, 'a', 'regular', '2026-03-30', 2026, 1, 1, 1)",
  "insert into pay_check values (1, 1, 1, 1, 3000)",
  """
    with filed as (insert into filing values (9, 1, 2026, 1, 0, null, 1, 1))
    insert into filing_line values (1, 9, 1, 1, 0, 0, 0, 3000, 3000, 18)
    """,
  "insert into filing select 10 + q, 2, 2026, q, 0, null, 0, 1 from generate_series(1, 4) q",
  """
    with released as (insert into statement values (2, 2026, 2, 1, 1, 1))
    insert into statement_entry values (2, 2026, 2, 1, 2, 0, 0, 0)
    """,
]

test "a tax that an older build put on file still can't be removed" {
  scene.with_upgraded_server(built_before: :employers_rates, rows_before_upgrade, () => {
    sam = scene.add_account("sam", "specialist")
    for code in ["futa", "city"] {
      expect is_conflict(
        sam.delete("/years/2026/taxes/{code}"),
        "year_has_filings",
        saying: "is on file",
      )
    }

    expect sam.delete("/years/2026/taxes/typo").status() == 204
  })
}

test "an older build's taxes apply to all, and its figures stand" {
  scene.with_upgraded_server(built_before: :employers_rates, rows_before_upgrade, () => {
    admin = scene.admin()
    taxes = admin.get("/years/2026/taxes")
    for i in 0..3 { expect taxes.text_at("items.{i}.applies_to") == "all" }

    // Acme filed before the last two were entered.
    draft = admin.get("/employers/1/years/2026/draft")
    expect draft.int_at("amendments.size") == 1 and draft.int_at("amendments.0.line_count") == 2
    for i in 0..2 {
      expect draft.int_at("amendments.0.lines.{i}.tax_id") == i + 2
      expect draft.json_at("amendments.0.lines.{i}.after") == scene.figures(3000, 3000, 18)
    }
  })
}
