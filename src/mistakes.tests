// People mistype. Until it has been filed, a mistake can be taken back, and then leaves nobody with
// anything more to amend, file or release, however far the year had got.
import keys
import server/scenarios { wait }
import ./scene { Office, ann, test_keys, with_server }

with scenarios
with keys.Keys, keys.KeyChecks = test_keys()

table Stage | filed_quarters: Int {
  unfiled   | 0
  begun     | 1
  filed     | 4
  released  | 4
}

// All that tells the staff what's left to do, once the job has caught up.
fn Office.work_left(self) -> List<Text> {
  wait(2s)
  paths: List<Text> = ["/differences", "{@year}/draft", "{@year}/reconciliation"]
  paths.map(path => @reviewer.get(path).body)
}

fn expect_no_trace(stage: Stage, make_and_take_back: fn(Office)) {
  with_server(() => {
    office = scene.open_office(stage.filed_quarters)
    if stage == :released { expect office.release().status() == 200 }
    before = office.work_left()
    make_and_take_back(office)
    expect office.work_left() == before
  })
}

test "a tax with the wrong code or year leaves no trace" {
  (code, year) = each(("fuat", 2026), ("futa", 2025))
  expect_no_trace(each(Stage.all), office => {
    expect office.turn_to(office.acme, year).set_tax(code, "0.008", "7000").status() == 200
    wait(2s)
    expect office.specialist.delete("/years/{year}/taxes/{code}").status() == 204
  })
}

test "a wrong rate or ceiling leaves no trace" {
  (rate, ceiling) = each(("0.06", "7000"), ("0.006", "700"))
  expect_no_trace(each(Stage.all), office => {
    expect office.set_tax("futa", rate, ceiling).status() == 200
    wait(2s)
    expect office.set_tax("futa", "0.006", "7000").status() == 200
  })
}

test "a check that's voided leaves no trace, whatever its date" {
  paid_on = each("2026-01-01", "2026-12-31", "2027-01-01", "2025-12-31", "2006-06-01")
  expect_no_trace(each(Stage.all), office => {
    office.bonus(paid_on, ann, "500")
    wait(2s)
    expect office.acme.void(9).status() == 200
  })
}

test "wrong rates leave no trace, and nor does assigning the wrong tax" {
  (code, rates) = each(("futa", `0.06,0,"standard",0.06`), ("wa", `"exempt",0,0,"standard"`))
  expect_no_trace(each(Stage.all), office => {
    expect office.set_tax("wa", "0.012", "78200", "assigned").status() == 200
    expect office.set_rates(code, rates).status() == 200
    wait(2s)
    expect office.remove_rates(code).status() == 204
  })
}

test "a wrong correction to a date leaves no trace, whatever its quarter or year" {
  paid_on = each("2026-01-01", "2026-12-31", "2027-01-01", "2006-03-31")
  expect_no_trace(each(Stage.all), office => {
    expect office.acme.correct(1, paid_on).status() == 200
    wait(2s)
    expect office.acme.correct(1, "2026-03-31").status() == 200
  })
}
