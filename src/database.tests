// These go around the routes, as a later bug or another program might.
import keys
import sql
import server/scenarios
import server/test_db
import ./scene { open_office, test_keys, with_server }

with scenarios
with keys.Keys, keys.KeyChecks = test_keys()

// Runs the statements in one transaction, which has to be refused by the rule with this name.
fn expect_broken(rule: Str, statements: [Sql]) {
  with db.Pool = db.new_pool(), db.Db = test_db.of_scene() {
    db.transaction(
      tx => for statement in statements { tx.execute(db.unchecked(statement)) }
    ) catch e {
      expect "{e.detail()}".contains(rule)
      return
    }
  }

  panic("{rule} wasn't kept")
}

test "the database refuses to change what was filed" {
  with_server(() => {
    _ = open_office(filed_quarters: 1)
    _ = scene.add_account("sue", "specialist")
      .put("/years/2026/taxes/b", `{"name":"B","rate":0,"ceiling":null}`)
    expect_broken("filing_is_final", ["update filing set quarter = 2"])
    expect_broken("filing_line_is_final", ["update filing_line set tax_after = 0"])
    expect_broken("filing_", ["delete from filing_line"])
    expect_broken("_is_kept", ["delete from filing_line", "delete from filing"])
    expect_broken("filing_has_its_lines", [
      "insert into filing_line values (1, 1, 1, 2, 0, 0, 0, 1, 1, 0)",
    ])
  })
}

test "the database refuses an amendment that's empty, misnumbered or over the ceiling" {
  with_server(() => {
    _ = open_office(filed_quarters: 1)
    expect_broken("amendment_has_lines", [
      "insert into filing values (9, 1, 2026, 1, 1, 'why', 0, 1)",
    ])
    expect_broken("filing_takes_next_number", [
      "insert into filing values (9, 1, 2026, 1, 2, 'why', 1, 1)",
      "insert into filing_line values (1, 9, 1, 1, 3000, 3000, 18, 4000, 4000, 24)",
    ])
    expect_broken("filed_wages_within_ceiling", [
      "insert into filing values (9, 1, 2026, 1, 1, 'why', 1, 1)",
      "insert into filing_line values (1, 9, 1, 1, 3000, 3000, 18, 8000, 7000.01, 42)",
    ])
  })
}

test "the database refuses to change a check, except to void it" {
  with_server(() => {
    expect open_office(filed_quarters: 0).acme.void(1).status() == 200
    expect_broken("pay_run_is_final", ["update pay_run set kind = 'bonus'"])
    expect_broken("check_is_kept", ["delete from pay_check"])
    expect_broken("check_can_only_be_voided", ["update pay_check set gross = 1 where id = 2"])
    expect_broken("check_can_only_be_voided", [
      "update pay_check set voided_at = null, voided_by = null, void_reason = null where id = 1",
    ])
  })
}

test "the database refuses a statement that isn't the amended quarters, or a change to one" {
  with_server(() => {
    office = open_office(filed_quarters: 3)
    heading: sql.Sql = "insert into statement values (1, 2026, 1, 2, 1, 1)"
    expect_broken("statement_equals_quarters", [
      heading,
      "insert into statement_entry values (1, 2026, 1, 2, 1, 9000, 7000, 42)",
    ])

    expect office.file(4).status() == 201 and office.release().status() == 200
    expect_broken("statement_equals_quarters", [
      heading,
      "insert into statement_entry values (1, 2026, 1, 2, 1, 12000, 7000, 42.01)",
    ])
    expect_broken("statement_equals_quarters", [
      "insert into statement values (1, 2026, 1, 2, 0, 1)",
    ])
    expect_broken("statement_is_final", ["update statement set released_by = 1"])
    expect_broken("statement_entry_is_final", ["update statement_entry set tax = 0"])
    expect_broken("statement_entry_is_kept", [
      "delete from statement_entry",
      "delete from statement",
    ])
  })
}
