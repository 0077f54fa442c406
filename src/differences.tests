import keys
import tasks
import server/scenarios { wait }
import ./scene { Office, ann, bo, is_conflict, listed_for, open_office, test_keys, with_server }

with scenarios
with keys.Keys, keys.KeyChecks = test_keys()

test "an employer is listed from a correction until it's amended and its statements are right" {
  with_server(() => {
    office = open_office(filed_quarters: 4)
    _ = office.release()
    expect office.listed() == []

    // It's listed at once, before the job has counted anything.
    office.bonus("2026-02-01", ann, "500")
    expect office.reviewer.get("/differences").int_at("items.size") == 1
    expect office.listed() == ["acme 0 2 1 0"]
    expect office.company.void(2).status() == 200 and office.listed() == ["acme 0 3 2 0"]
    expect office.amend().status() == 201 and office.listed() == ["acme 0 0 2 0"]
    expect office.release().status() == 200 and office.listed() == []
    expect office.company.owner.get("/differences").status() == 403
  })
}

test "a quarter is listed as unfiled once it has ended" {
  with_server(() => {
    office = open_office(filed_quarters: 1)
    office.bonus("2027-01-15", bo, "5")
    expect office.listed() == ["acme 3 0 0 0"]

    scenarios.kill()
    wait(scenarios.day * 31)
    scenarios.start([])
    expect office.listed() == ["acme 3 0 0 0", "acme 1 0 0 0"]
    expect office.listed("?year=2027") == ["acme 1 0 0 0"]
  })
}

test "a corrected ceiling lists only the employers whose figures it changes" {
  with_server(() => {
    (office, bolt) = (open_office(filed_quarters: 4), scene.add_company("bolt"))
    expect bolt.pay("a", "2026-05-01", [(bolt.hire("cy").int_at("id"), "10")]).status() == 201
    for quarter in 1..=4 {
      _ = office.specialist.post("{bolt.path}/years/2026/filings", "\{\"quarter\":{quarter}}")
    }

    expect office.release().status() == 200 and office.turn_to(bolt, 2026).release().status() == 200
    expect office.set_tax("futa", "0.006", "8000").status() == 200
    expect office.listed() == ["acme 0 1 1 0"]
    expect office.set_tax("futa", "0.006", "7000").status() == 200
    expect office.listed() == []
  })
}

test "an employer is listed for a difference that changes no tax" {
  with_server(() => {
    office = open_office(filed_quarters: 4)

    // Ann is past the ceiling by then, so only her wages change.
    office.bonus("2026-12-01", ann, "500")
    expect office.listed() == ["acme 0 1 0 2"]
    expect office.amend().status() == 201 and office.listed() == ["acme 0 0 0 2"]

    // Only her taxable wages change, by too little to move the tax.
    expect office.set_tax("futa", "0.006", "7000.01").status() == 200
    expect office.listed() == ["acme 0 1 0 2"]
  })
}

test "a change that the job hadn't counted when the server died is still listed" {
  with_server(() => {
    office = open_office(filed_quarters: 4)
    office.bonus("2026-02-01", bo, "5")
    scenarios.kill()
    scenarios.start([])
    expect office.reviewer.get("/differences").int_at("items.size") == 1
    expect office.listed() == ["acme 0 1 0 2"]
  })
}

test "an ordinary pay run, or one that's refused, doesn't put its employer on the list" {
  with_server(() => {
    office = open_office(filed_quarters: 4)
    expect office.company.void(2).status() == 200 and office.amend().status() == 201
    expect office.release().status() == 200 and office.listed() == []

    office.bonus("2027-01-15", ann, "5")
    expect is_conflict(
      office.company.pay("2026-03-31", "2026-03-31", [(ann, "5")]),
      "reference_taken",
    )
    expect is_conflict(office.company.void(2), "already_voided")
    expect office.reviewer.get("/differences").int_at("items.size") == 0
  })
}

test "a check that was dated in the wrong year, and voided, takes that year off the list" {
  with_server(() => {
    office = open_office(filed_quarters: 4)
    expect office.release().status() == 200
    office.bonus("2006-02-01", ann, "500")
    expect office.listed() == ["acme 4 0 0 0"]
    expect office.company.void(9).status() == 200
    expect office.listed() == []
  })
}

test "a year that has a filing stays listed when all of its checks are voided" {
  with_server(() => {
    office = open_office(filed_quarters: 1)
    for check_id in 1..=8 { expect office.company.void(check_id).status() == 200 }
    expect office.listed() == ["acme 3 2 0 0"]

    // Acme's filing and wages don't keep Bolt's year on the list.
    bolt = scene.add_company("bolt")
    expect bolt.pay("a", "2026-05-01", [(bolt.hire("cy").int_at("id"), "10")]).status() == 201
    office.bonus("2026-12-01", ann, "5")
    expect office.listed() == ["acme 3 2 0 0", "bolt 4 0 0 0"]
    expect bolt.void(9).status() == 200 and office.listed() == ["acme 3 2 0 0"]
  })
}

// Acme employs Ann and Bo, has paid only Ann, and has filed three quarters.
fn before_last_quarter() -> Office {
  office = scene.new_office("acme")
  expect office.company.hire("ann").int_at("id") == ann
    and office.company.hire("bo").int_at("id") == bo
  expect office.company.pay("march", "2026-03-30", [(ann, "3000")]).status() == 201
  for quarter in 1..=3 { expect office.file(quarter).status() == 201 }
  office
}

fn after_statements() -> Office {
  office = before_last_quarter()
  expect office.file(4).status() == 201 and office.release().status() == 200
  office
}

test "a year is listed from its fourth filing until its statements are released" {
  with_server(() => {
    office = before_last_quarter()
    expect office.listed() == ["acme 1 0 0 0"]
    expect office.file(4).status() == 201
    expect office.reviewer.get("/differences").int_at("items.size") == 1
    expect office.listed() == ["acme 0 0 0 1"]
    expect office.release().status() == 200 and office.listed() == []
  })
}

test "someone whose only pay is a late bonus keeps the year listed until they have a statement" {
  with_server(() => {
    office = after_statements()
    office.bonus("2026-02-14", bo, "500")
    expect office.listed() == ["acme 0 1 0 1"]
    expect office.release().json_at("held") == "[{bo}]" and office.listed() == ["acme 0 1 0 1"]
    expect office.amend().status() == 201 and office.listed() == ["acme 0 0 0 1"]
    expect office.release().json_at("released") == "[{bo}]" and office.listed() == []
  })
}

test "no statement is missing for someone whose only check was filed and then voided" {
  with_server(() => {
    office = after_statements()
    office.bonus("2026-02-14", bo, "500")
    expect office.release().json_at("held") == "[{bo}]" and office.amend().status() == 201
    expect office.company.void(2).status() == 200 and office.listed() == ["acme 0 1 0 0"]
    expect office.amend().status() == 201 and office.listed() == []
    statements = office.get("statements?employee_id={bo}")
    expect statements.int_at("items.size") == 0
  })
}

test "an outdated statement isn't also counted as unreleased" {
  with_server(() => {
    office = after_statements()
    office.bonus("2026-02-14", ann, "500")
    expect office.amend().status() == 201 and office.listed() == ["acme 0 0 1 0"]
  })
}

test "someone whose first pay races the fourth filing is counted as unreleased" {
  set_time_limit(5m)
  with_server(() => {
    office = before_last_quarter()
    simulate(only: [], () => {
      _ = tasks.map_index(2, i => match i {
        0 => office.bonus("2026-12-01", bo, "500")
        else => expect office.file(4).status() == 201
      })
    })

    wait(2s)
    expect office.reviewer.get("/differences").int_at("items.0.unreleased_statements") == 2
  })
}

// Ann was paid 3,000 in each year, and has no statement. 2026 has four quarters filed, and the
// others three. The job hadn't yet got to 2024.
const rows_before_upgrade: List<Sql> = [
  "insert into employer values (1, 'acme')",
  "insert into employee values (1, 1, 'ann', 'ann')",
  "insert into tax select y, y, 'futa', 'futa', 0.006, 7000 from generate_series(2024, 2026) y",
  """
    insert into pay_run
    select year, 1, year, 'regular', make_date(year, 3, 30), year, 1, 1, 1 from tax
    """,
  "insert into pay_check select id, 1, id, 1, 3000 from pay_run",
  """
    with filed as (
      insert into filing (employer_id, year, quarter, number, line_count, filed_by)
      select 1, year, q, 0, (q = 1)::int, 1 from tax, generate_series(1, 4) q
      where (q < 4 or year = 2026) returning *)
    insert into filing_line
    select 1, id, 1, year, 0, 0, 0, 3000, 3000, 18 from filed where quarter = 1
    """,
  """
    insert into summary (employer_id, year, draft_lines, outdated_statements, recalculate_at)
    values (1, 2024, null, null, now()), (1, 2025, 0, 0, null), (1, 2026, 0, 0, null)
    """,
]

test "a year that was filed before unreleased statements were counted is listed by itself" {
  scene.with_upgraded_server(built_before: :unreleased_counts, rows_before_upgrade, () => {
    admin = scene.admin()
    expect admin.get("/differences?year=2026").int_at("items.size") == 1
    expect listed_for(admin) == ["acme 1 0 0 0", "acme 1 0 0 0", "acme 0 0 0 1"]
  })
}

// Ann's only check is voided, and her statement is all zeros. It was counted as outdated because a
// second tax came after it.
const rows_with_a_missing_entry: List<Sql> = [
  "insert into employer values (1, 'acme')",
  "insert into employee values (1, 1, 'ann', 'ann')",
  "insert into tax values (1, 2026, 'futa', 'futa', 0.006, 7000), (2, 2026, 'city', 'city', 0.01, null)",
  "insert into pay_run values (1, 1, 'a', 'regular', '2026-03-30', 2026, 1, 1, 1)",
  "insert into pay_check values (1, 1, 1, 1, 3000, now(), 1, 'lost')",
  "insert into filing select q, 1, 2026, q, 0, null, 0, 1 from generate_series(1, 4) q",
  """
    with released as (insert into statement values (1, 2026, 1, 1, 1, 1))
    insert into statement_entry values (1, 2026, 1, 1, 1, 0, 0, 0)
    """,
  "insert into summary values (1, 1, 2026, 0, 1, null, 0)",
]

test "a year that was listed for a missing entry of zeros leaves the list by itself" {
  scene.with_upgraded_server(built_before: :employers_rates, rows_with_a_missing_entry, () => {
    expect listed_for(scene.admin()) == []
    expect scene.admin().get("/employers/1/years/2026/reconciliation").contains(`"agrees":true`)
  })
}
