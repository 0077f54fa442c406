// People mistype. Until it has been filed, a mistake can be taken back, and then leaves nobody with
// anything more to amend, file or release, however far the year had got. After that it has to be
// amended away.
import keys
import server/scenarios { wait }
import ./scene { Office, ann, test_keys, with_server }

with scenarios
with keys.Keys, keys.KeyChecks = test_keys()

table Stage | filed_quarters: Int {
  unfiled   | 0
  begun     | 1
  filed     | 4
  released  | 4
}

// All that tells the staff what's left to do, once the job has caught up.
fn Office.work_left(self) -> List<Text> {
  wait(2s)
  paths: List<Text> = ["/differences", "{@year_path}/draft", "{@year_path}/reconciliation"]
  paths.map(path => @reviewer.get(path).body)
}

fn expect_no_trace(stage: Stage, make_and_take_back: fn(Office)) {
  with_server(() => {
    office = scene.open_office(stage.filed_quarters)
    if stage == :released { expect office.release().status() == 200 }
    before = office.work_left()
    make_and_take_back(office)
    expect office.work_left() == before
  })
}

test "a tax with the wrong code or year leaves no trace" {
  (code, year) = each(("fuat", 2026), ("futa", 2025))
  expect_no_trace(each(Stage.all), office => {
    expect office.turn_to(office.company, year).set_tax(code, "0.008", "7000").status() == 200
    wait(2s)
    expect office.specialist.delete("/years/{year}/taxes/{code}").status() == 204
  })
}

test "a wrong rate or ceiling leaves no trace" {
  (rate, ceiling) = each(("0.06", "7000"), ("0.006", "700"))
  expect_no_trace(each(Stage.all), office => {
    expect office.set_tax("futa", rate, ceiling).status() == 200
    wait(2s)
    expect office.set_tax("futa", "0.006", "7000").status() == 200
  })
}

test "a check that's voided leaves no trace, whatever its date" {
  paid_on = each("2026-01-01", "2026-12-31", "2027-01-01", "2025-12-31", "2006-06-01")
  expect_no_trace(each(Stage.all), office => {
    office.bonus(paid_on, ann, "500")
    wait(2s)
    expect office.company.void(9).status() == 200
  })
}

test "wrong rates leave no trace, and nor does assigning the wrong tax" {
  (code, rates) = each(("futa", `0.06,0,"standard",0.06`), ("wa", `"exempt",0,0,"standard"`))
  expect_no_trace(each(Stage.all), office => {
    expect office.set_tax("wa", "0.012", "78200", "assigned").status() == 200
    expect office.set_rates(code, rates).status() == 200
    wait(2s)
    expect office.remove_rates(code).status() == 204
  })
}

test "a wrong correction to a date leaves no trace, whatever its quarter or year" {
  paid_on = each("2026-01-01", "2026-12-31", "2027-01-01", "2006-03-31")
  expect_no_trace(each(Stage.all), office => {
    expect office.company.correct(1, paid_on).status() == 200
    wait(2s)
    expect office.company.correct(1, "2026-03-31").status() == 200
  })
}

// Does what a refusal says to, a step at a time, to the tax `oops`. If the advice is reworded, say
// here what its new words mean.
fn Office.follow(self, advice: Str) {
  steps = advice.cut_text(", so ").1 else panic("the refusal gives no advice")
  for step in steps.replace(" and amend", ", amend").split_text(", ") {
    match step {
      "make it assigned" => expect @set_tax("oops", "0.01", "7000", "assigned").status() == 200
      "delete its rates" => expect @remove_rates("oops").status() is 204 | 404
      "amend" => expect @amend().status() == 201
      else => panic("this test doesn't know how to {step}")
    }
  }
}

test "a mistaken tax that's on file reports only zeros once the refusal's advice is followed" {
  stage = each(Stage.begun, :filed, :released)
  (applies_to, rates): (Str, Str?) =
    each(("all", none), ("all", `0.02,"exempt",0,"standard"`), ("assigned", scene.standard))

  with_server(() => {
    office = scene.open_office(filed_quarters: 0)
    expect office.set_tax("oops", "0.01", "7000", applies_to).status() == 200
    if rates is some(entries) { expect office.set_rates("oops", entries).status() == 200 }
    for quarter in 1..=stage.filed_quarters { expect office.file(quarter).status() == 201 }
    if stage == :released { expect office.release().status() == 200 }

    office.follow(office.specialist.delete("/years/2026/taxes/oops").text_at("error"))
    for quarter in stage.filed_quarters + 1..5 { expect office.file(quarter).status() == 201 }
    expect office.release().json_at("released") == "[1,2]"

    (shown, zero) = (office.get("reconciliation"), scene.figures(0, 0, 0))
    for i in 0..2 {
      expect shown.json_at("items.{i}.agrees") == "true"
      expect shown.json_at("items.{i}.statement.entries.1.figures") == zero
      for q in 0..4 {
        expect shown.json_at("items.{i}.taxes.1.quarters.{q}.filed") == zero
      }
    }
  })
}
