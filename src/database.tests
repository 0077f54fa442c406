// These go around the routes, as a later bug or another program might.
import keys
import sql
import server/scenarios
import server/test_db
import ./scene { is_conflict, open_office, test_keys, with_server }

with scenarios
with keys.Keys, keys.KeyChecks = test_keys()

const between_names = ascii_set_where(c => c is not 'a'..='z' | '_')

// Runs the statements in one transaction, which has to be refused by the rule with just this name.
fn expect_broken(rule: Str, statements: [Sql]) {
  with db.Pool = db.new_pool(), db.Db = test_db.of_scene() {
    db.transaction(
      tx => for statement in statements { tx.execute(db.unchecked(statement)) }
    ) catch e {
      words = "{e.detail()}".split_in(between_names)
      expect words.has(rule)
      return
    }
  }

  panic("{rule} wasn't kept")
}

test "the database refuses to change what was filed" {
  with_server(() => {
    _ = open_office(filed_quarters: 1)
    _ = scene.add_account("sue", "specialist")
      .put("/years/2026/taxes/b", `{"name":"B","rate":0,"ceiling":null}`)
    expect_broken("filing_is_final", ["update filing set quarter = 2"])
    expect_broken("filing_line_is_final", ["update filing_line set tax_after = 0"])
    expect_broken("filing_has_its_lines", ["delete from filing_line"])
    expect_broken("filing_is_kept", ["delete from filing_line", "delete from filing"])
    expect_broken("filing_has_its_lines", [
      "insert into filing_line values (1, 1, 1, 2, 0, 0, 0, 1, 1, 0)",
    ])
  })
}

test "the database refuses an amendment that's empty, misnumbered or over the ceiling" {
  with_server(() => {
    _ = open_office(filed_quarters: 1)
    expect_broken("amendment_has_lines", [
      "insert into filing values (9, 1, 2026, 1, 1, 'why', 0, 1)",
    ])
    expect_broken("filing_takes_next_number", [
      "insert into filing values (9, 1, 2026, 1, 2, 'why', 1, 1)",
      "insert into filing_line values (1, 9, 1, 1, 3000, 3000, 18, 4000, 4000, 24)",
    ])
    expect_broken("filed_wages_within_ceiling", [
      "insert into filing values (9, 1, 2026, 1, 1, 'why', 1, 1)",
      "insert into filing_line values (1, 9, 1, 1, 3000, 3000, 18, 8000, 7000.01, 42)",
    ])
  })
}

test "the database refuses to change a check, except to void it" {
  with_server(() => {
    expect open_office(filed_quarters: 0).company.void(1).status() == 200
    expect_broken("only_a_runs_date_changes", ["update pay_run set kind = 'bonus'"])
    expect_broken("check_is_kept", ["delete from pay_check"])
    expect_broken("check_can_only_be_voided", ["update pay_check set gross = 1 where id = 2"])
    expect_broken("check_can_only_be_voided", [
      "update pay_check set voided_at = null, voided_by = null, void_reason = null where id = 1",
    ])
  })
}

test "the database records who has a check in each year, and refuses to forget anyone" {
  with_server(() => {
    office = open_office(filed_quarters: 0)
    scene.run_sql("insert into pay_run values (9, 1, 'x', 'bonus', '2025-05-01', 2025, 2, 1, 1)")
    scene.run_sql("insert into pay_check values (99, 1, 9, 2, 5)")
    shown = office.reviewer.get("{office.company.path}/years/2025/reconciliation")
    expect shown.int_at("items.size") == 1 and shown.int_at("items.0.employee.id") == scene.bo

    expect_broken("payee_is_final", ["update payee set year = 2024 where year = 2025"])
    expect_broken("payee_is_kept_while_needed", ["delete from payee where year = 2025"])
  })
}

test "the database records the taxes that are on file, and refuses to forget one" {
  with_server(() => {
    office = open_office(filed_quarters: 0)
    expect office.set_tax("city", "0.01", "null").int_at("id") == 2
    scene.run_sql("""
      with added as (insert into filing values (9, 1, 2026, 1, 0, null, 1, 1))
      insert into filing_line values (1, 9, 1, 2, 0, 0, 0, 3000, 3000, 30)
      """)
    expect is_conflict(
      office.specialist.delete("/years/2026/taxes/city"),
      "year_has_filings",
      saying: "is on file",
    )

    expect_broken("tax_on_file_is_final", ["update tax_on_file set tax_id = 1"])
    expect_broken("tax_on_file_is_kept", ["delete from tax_on_file"])
  })
}

test "the database refuses a check for a 5,001st person in one year" {
  with_server(() => {
    acme = scene.add_company("acme")
    scene.insert_employees(5001)
    expect acme.pay_all("a", "2026-01-01", 1, 5000).status() == 201
    expect_broken("payees_within_yearly_limit", [
      "insert into pay_run values (9, 1, 'b', 'bonus', '2026-12-01', 2026, 4, 1, 1)",
      "insert into pay_check values (9999, 1, 9, 5001, 5)",
    ])
  })
}

test "the database refuses a statement that isn't the amended quarters, or a change to one" {
  with_server(() => {
    office = open_office(filed_quarters: 3)
    expect_broken("statement_equals_quarters", [
      "insert into statement values (1, 2026, 1, 1, 1, 1)",
      "insert into statement_entry values (1, 2026, 1, 1, 1, 9000, 7000, 42)",
    ])

    expect office.file(4).status() == 201 and office.release().status() == 200
    expect_broken("statement_equals_quarters", [
      "insert into statement values (1, 2026, 1, 2, 1, 1)",
      "insert into statement_entry values (1, 2026, 1, 2, 1, 12000, 7000, 42.01)",
    ])
    expect_broken("statement_equals_quarters", [
      "insert into statement values (1, 2026, 1, 2, 0, 1)",
    ])
    expect_broken("statement_is_final", ["update statement set released_by = 1"])
    expect_broken("statement_entry_is_final", ["update statement_entry set tax = 0"])
    expect_broken("statement_entry_is_kept", [
      "delete from statement_entry",
      "delete from statement",
    ])
  })
}

test "the database refuses a quarter before the earlier ones of that employer's year" {
  with_server(() => {
    _ = open_office(filed_quarters: 1)
    _ = scene.add_company("bolt")
    rule = "quarters_are_filed_in_order"
    expect_broken(rule, ["insert into filing values (9, 1, 2026, 3, 0, null, 0, 1)"])
    expect_broken(rule, ["insert into filing values (9, 1, 2025, 2, 0, null, 0, 1)"])
    expect_broken(rule, ["insert into filing values (9, 1, 2027, 2, 0, null, 0, 1)"])
    expect_broken(rule, ["insert into filing values (9, 2, 2026, 2, 0, null, 0, 1)"])
  })
}

test "the database refuses a line that doesn't start from what was on file" {
  with_server(() => {
    office = open_office(filed_quarters: 1)
    office.bonus("2026-01-01", scene.ann, "500")
    expect office.amend().status() == 201 and office.company.hire("cy").status() == 201

    // Ann has 3500, 3500 and 21 on file. The fourth is her original, and Cy has nothing.
    lines: List<Sql> = [
      "insert into filing_line values (1, 9, 1, 1, 3500.01, 3500, 21, 4000, 4000, 24)",
      "insert into filing_line values (1, 9, 1, 1, 3500, 3499.99, 21, 4000, 4000, 24)",
      "insert into filing_line values (1, 9, 1, 1, 3500, 3500, 21.01, 4000, 4000, 24)",
      "insert into filing_line values (1, 9, 1, 1, 3000, 3000, 18, 4000, 4000, 24)",
      "insert into filing_line values (1, 9, 3, 1, 1, 0, 0, 2, 0, 0)",
    ]

    rule = "lines_start_from_what_was_filed"
    for line in lines {
      expect_broken(rule, ["insert into filing values (9, 1, 2026, 1, 2, 'why', 1, 1)", line])
    }

    // An original starts from zero, and not from the quarter before it.
    expect_broken(rule, [
      "insert into filing values (9, 1, 2026, 2, 0, null, 1, 1)",
      "insert into filing_line values (1, 9, 1, 1, 3500, 3500, 21, 4000, 4000, 24)",
    ])
  })
}

test "the database refuses to move a tax to another year, or a line whose figures can't be" {
  with_server(() => {
    _ = open_office(filed_quarters: 0)
    expect_broken("tax_keeps_its_year", ["update tax set year = 2024 where id = 1"])

    heading: Sql = "insert into filing values (9, 1, 2026, 1, 0, null, 1, 1)"
    lines: List<Sql> = [
      "insert into filing_line values (1, 9, 1, 1, 0, 0, 0, 1, 1, -0.01)",
      "insert into filing_line values (1, 9, 1, 1, 0, 0, 0, 1, -0.01, 0)",
      "insert into filing_line values (1, 9, 1, 1, 0, 0, 0, 1, 1.01, 0)",
    ]
    for line in lines { expect_broken("line_figures_are_possible", [heading, line]) }
  })
}

test "the database refuses to leave a filed quarter with no tax" {
  with_server(() => {
    office = open_office(filed_quarters: 0)
    expect office.set_rates("futa", `0,"exempt",0,0`).status() == 200
    rule = "filed_quarter_has_tax"
    scene.run_sql("insert into filing values (8, 1, 2026, 1, 0, null, 0, 1)")
    expect_broken(rule, ["insert into filing values (9, 1, 2026, 2, 0, null, 0, 1)"])
    expect_broken(rule, [`update employer_rate set rates = '["exempt", 0, 0, 0]'`])
    expect_broken(rule, ["delete from tax"])
    expect_broken(rule, ["update tax set applies_to = 'assigned'", "delete from employer_rate"])

    // Bolt's rates do nothing for Acme.
    bolt = office.turn_to(scene.add_company("bolt"), 2026)
    expect bolt.set_rates("futa", scene.standard).status() == 200
    expect office.remove_rates("futa").status() == 204
    expect_broken(rule, ["update tax set applies_to = 'assigned'"])
    expect_broken(rule, [`insert into employer_rate values (1, 2026, 1, '["exempt", 0, 0, 0]')`])
  })
}

test "the database refuses a gap in an employee's statements" {
  with_server(() => {
    office = open_office(filed_quarters: 4)
    expect office.release().status() == 200 and office.company.hire("cy").status() == 201
    expect_broken("statement_takes_next_number", [
      "insert into statement values (1, 2026, 1, 3, 1, 1)",
      "insert into statement_entry values (1, 2026, 1, 3, 1, 12000, 7000, 42)",
    ])

    // Cy has no statement, and nothing on file.
    expect_broken("statement_takes_next_number", [
      "insert into statement values (1, 2026, 3, 2, 0, 1)",
    ])
    scene.run_sql("insert into statement values (1, 2026, 3, 1, 0, 1)")
    expect_broken("statement_is_kept", ["delete from statement where employee_id = 3"])
  })
}

// Moves each run back a day, and sets all that a correction does but `first_paid_on`.
const correction: Sql = """
  update pay_run set paid_on = paid_on - 1, date_changed_by = 1, date_changed_at = now(),
    date_change_reason = 'typo'
  """

test "the database refuses to change anything of a run but its date, or to lose its first one" {
  with_server(() => {
    office = scene.new_office("acme")
    office.bonus("2026-03-30", office.company.hire("ann").int_at("id"), "1")
    others: List<Sql> = [
      "reference = 'x'",
      "kind = 'regular'",
      "check_count = 2",
      "submitted_by = 1",
      "submitted_at = '2026-01-01'",
    ]
    for other in others {
      expect_broken("only_a_runs_date_changes", ["{correction}, first_paid_on = paid_on, {other}"])
    }

    expect_broken("first_date_is_kept", ["update pay_run set paid_on = paid_on - 1"])
    expect_broken("first_date_is_kept", ["{correction}, first_paid_on = paid_on - 1"])
    expect_broken("correction_is_whole", [
      "update pay_run set paid_on = paid_on - 1, first_paid_on = paid_on",
    ])

    scene.run_sql("{correction}, first_paid_on = paid_on")
    expect_broken("first_date_is_kept", ["{correction}, first_paid_on = paid_on"])
    expect_broken("only_a_runs_date_changes", ["update pay_run set date_change_reason = 'x'"])
    expect_broken("pay_check_employer_id_pay_run_id_fkey", ["delete from pay_run"])
  })
}

test "the database moves a run's payees to its new year, and keeps those that the old one needs" {
  with_server(() => {
    office = scene.new_office("acme")
    scene.insert_employees(4)

    // The first is filed, the second has another check, and the third's check is voided unfiled.
    expect office.company.pay_all("filed", "2026-03-30", 1, 1).status() == 201
    expect office.file(1).status() == 201
    expect office.company.pay_all("stays", "2026-06-30", 2, 2).status() == 201
    expect office.company.pay_all("unfiled", "2026-09-30", 2, 4).status() == 201
    expect office.company.void(4).status() == 200
    scene.run_sql("""
      update pay_run set paid_on = '2025-12-30', year = 2025, quarter = 4, first_paid_on = paid_on,
        date_changed_by = 1, date_changed_at = now(), date_change_reason = 'typo'
      where reference <> 'stays'
      """)

    payees = test_db.rows("select year || ' ' || employee_id from payee order by 1")
    expect payees.map(row => copy row[0] else "")
      == ["2025 1", "2025 2", "2025 3", "2025 4", "2026 1", "2026 2"]
    expect office.draft().json_at("amendments.0.lines.0.after") == scene.figures(0, 0, 0)

    rule = "payee_is_kept_while_needed"
    expect_broken(rule, ["delete from payee where year = 2026 and employee_id = 1"])
    expect_broken(rule, ["delete from payee where year = 2026 and employee_id = 2"])
  })
}
