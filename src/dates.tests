// Correcting a pay run's date.
import keys
import tasks
import server/scenarios { Reply }
import ./scene { Company, Office, ann, bo, figures, is_conflict, test_keys, with_server }

with scenarios
with keys.Keys, keys.KeyChecks = test_keys()

// The runs' ids.
const march = 1
const june = 2
const december = 4

// The accounts' ids.
const owner_id = 2
const specialist_id = 3

// Acme employs Ann and Bo, and pays Ann each quarter. `more` is added to the March run.
fn acme_unfiled(more: [(Int, Str)] = []) -> Office {
  office = scene.new_office("acme")
  expect office.company.hire("ann").int_at("id") == ann
    and office.company.hire("bo").int_at("id") == bo
  office.pay_each_quarter(ann, more)
  office
}

fn acme_closed() -> Office {
  office = acme_unfiled()
  office.close()
  office
}

fn Company.get(self, page: Str) -> Reply { @owner.get("{@path}/{page}") }

fn Office.ann_agrees(self) -> Bool { @get("reconciliation").json_at("items.0.agrees") == "true" }

fn has_new_fields(run: Str) -> Bool { run.contains("first_paid_on") or run.contains("date_change") }

test "a date that's corrected within its quarter is recorded, and leaves nothing to do" {
  with_server(() => {
    office = acme_closed()
    submitted = office.company.get("pay-runs")
    scene.set_clock("2027-03-05T12:00:00Z")
    run = office.company.correct(march, "2026-03-27", "Typo")
    expect run.status() == 200
    for field in ["id", "reference", "kind", "check_count", "submitted_by", "submitted_at"] {
      expect run.json_at(field) == submitted.json_at("items.0.{field}")
    }

    expect run.text_at("paid_on") == "2026-03-27" and run.text_at("first_paid_on") == "2026-03-30"
    expect run.int_at("date_changed_by") == owner_id and run.text_at("date_change_reason") == "Typo"
    expect run.text_at("date_changed_at").starts_with("2027-03-05T12:00:00")

    runs = office.company.get("pay-runs")
    expect runs.json_at("items.0") == run.body
    for i in 1..4 { expect not has_new_fields(runs.json_at("items.{i}")) }
    expect office.drafted() == [] and office.ann_agrees() and office.listed() == []
  })
}

test "a run that moves to the next quarter amends both, and needs no second statement" {
  with_server(() => {
    office = acme_closed()
    run = Company { ..office.company, owner: office.specialist }.correct(march, "2026-04-02")
    expect run.int_at("date_changed_by") == specialist_id and run.int_at("submitted_by") == owner_id
    expect office.drafted()
      == ["Q1 ann futa 3000/3000/18 to 0/0/0", "Q2 ann futa 3000/3000/18 to 6000/6000/36"]
    expect office.listed() == ["acme 0 2 0 0"]
    expect office.amend().status() == 201 and office.ann_agrees()
    expect office.release().body == `{"released":[],"held":[]}`
    expect office.get("statements").int_at("items.size") == 1
  })
}

test "a run that's corrected back keeps its first date, and shows the latest reason" {
  with_server(() => {
    office = acme_closed()
    expect office.company.correct(december, "2026-01-15").status() == 200
    expect office.drafted() == [
      "Q1 ann futa 3000/3000/18 to 6000/6000/36",
      "Q2 ann futa 3000/3000/18 to 3000/1000/6",
      "Q3 ann futa 3000/1000/6 to 3000/0/0",
      "Q4 ann futa 3000/0/0 to 0/0/0",
    ]

    run = office.company.correct(december, "2026-12-30", "Wrong run")
    expect office.drafted() == []
    expect run.text_at("paid_on") == "2026-12-30" and run.text_at("first_paid_on") == "2026-12-30"
    expect run.text_at("date_change_reason") == "Wrong run"
  })
}

test "a run that moves is taxed at its new quarter's rate" {
  with_server(() => {
    office = acme_unfiled()
    expect office.set_rates("futa", `"standard","standard",0.01,0.01`).status() == 200
    office.close()
    expect office.company.correct(june, "2026-07-01").status() == 200
    expect office.drafted()
      == ["Q2 ann futa 3000/3000/18 to 0/0/0", "Q3 ann futa 3000/1000/10 to 6000/4000/40"]
    expect office.listed() == ["acme 0 2 1 0"]

    expect office.amend().status() == 201 and office.release().status() == 200
    statements = office.get("statements")
    expect statements.json_at("items.0.entries.0.figures") == figures(12_000, 7000, 46)
    expect statements.json_at("items.1.entries.0.figures") == figures(12_000, 7000, 58)
  })
}

test "a voided check stays voided when its run moves, and a later void leaves the new quarter" {
  with_server(() => {
    office = acme_unfiled([(bo, "1000")])
    expect office.company.void(2).int_at("employee_id") == bo
    office.close()
    checks = office.company.get("checks").body
    expect office.company.correct(march, "2026-04-02").status() == 200
    expect office.company.get("checks").body == checks
    expect office.drafted()
      == ["Q1 ann futa 3000/3000/18 to 0/0/0", "Q2 ann futa 3000/3000/18 to 6000/6000/36"]

    expect office.company.void(1).status() == 200
    expect office.drafted() == [
      "Q1 ann futa 3000/3000/18 to 0/0/0",
      "Q3 ann futa 3000/1000/6 to 3000/3000/18",
      "Q4 ann futa 3000/0/0 to 3000/1000/6",
    ]
  })
}

test "a correction that's refused saves nothing" {
  with_server(() => {
    (office, bolt) = (acme_closed(), scene.add_company("bolt"))
    (acme, runs) = (office.company, office.company.get("pay-runs").body)
    expect office.listed() == []

    expect is_conflict(acme.correct(march, "2026-03-30"), "same_date")
    for paid_on in ["2027-03-02", "1999-12-31", "2026-02-30", "9999-01-01"] {
      expect acme.correct(march, paid_on).status() == 400
    }

    for reason in [copy "", " ", "a".repeat(1001)] {
      expect acme.correct(march, "2026-04-02", reason).status() == 400
    }

    for body in [`{"paid_on":"2026-04-02"}`, `{"reason":"Typo"}`] {
      expect acme.owner.post("{acme.path}/pay-runs/{march}/date", body).status() == 400
    }

    for (owner, status) in [(office.reviewer, 403), (scene.admin(), 403), (bolt.owner, 404)] {
      expect Company { ..acme, owner }.correct(march, "2026-04-02").status() == status
    }

    expect bolt.correct(march, "2026-04-02").status() == 404
    expect Company { ..bolt, owner: office.specialist }.correct(march, "2026-04-02").status() == 404
    expect acme.correct(99, "2026-04-02").status() == 404

    expect acme.get("pay-runs").body == runs and not has_new_fields(runs)
    expect office.reviewer.get("/differences").int_at("items.size") == 0
  })
}

// ## From one year to another

fn Office.people(self) -> List<Text> {
  shown = @get("reconciliation")
  List.filled_by(Size(shown.int_at("items.size")), i => shown.text_at("items.{i}.employee.name"))
}

// The same employer's 2025, which has the same tax.
fn Office.year_before(self) -> Office {
  earlier = @turn_to(@company, 2025)
  expect earlier.set_tax("futa", "0.006", "7000").status() == 200
  earlier
}

test "a run can be corrected to any day from the first of 2000 to today" {
  with_server(() => {
    office = acme_closed()
    for paid_on in ["2000-01-01", "2027-03-01"] {
      expect office.company.correct(march, paid_on).text_at("paid_on") == paid_on
    }
  })
}

test "someone whose only check moves to another year is amended to zero, and is paid in that one" {
  with_server(() => {
    office = acme_unfiled([(bo, "1000")])
    earlier = office.year_before()
    office.close()
    earlier.close()
    expect office.listed() == []

    expect office.company.correct(march, "2025-12-30").status() == 200
    expect office.reviewer.get("/differences").int_at("items.size") == 2
    expect office.listed() == ["acme 0 2 0 2", "acme 0 4 2 0"]
    expect earlier.drafted()
      == ["Q4 ann futa 0/0/0 to 3000/3000/18", "Q4 bo futa 0/0/0 to 1000/1000/6"]
    expect office.drafted() == [
      "Q1 ann futa 3000/3000/18 to 0/0/0",
      "Q1 bo futa 1000/1000/6 to 0/0/0",
      "Q3 ann futa 3000/1000/6 to 3000/3000/18",
      "Q4 ann futa 3000/0/0 to 3000/1000/6",
    ]
    expect office.get("reconciliation?employee_id={bo}").json_at("items.0.agrees") == "false"
    expect office.release().body == `{"released":[],"held":[1,2]}`

    for year in [copy earlier, copy office] {
      expect year.amend().status() == 201 and year.release().json_at("released") == "[1,2]"
      expect year.people() == ["ann", "bo"]
    }

    latest = office.get("statements?employee_id={bo}").json_at("items.1.entries.0.figures")
    expect latest == figures(0, 0, 0) and office.listed() == []
  })
}

test "a run that was entered in the wrong year leaves nothing there once it's corrected" {
  with_server(() => {
    office = acme_closed()
    typo = office.turn_to(office.company, 2006)
    run = office.company.pay("late", "2006-12-01", [(ann, "1"), (bo, "1")]).int_at("id")
    expect office.company.void(6).int_at("employee_id") == bo
    expect typo.people() == ["ann", "bo"] and office.listed() == ["acme 4 0 0 0"]

    expect office.company.correct(run, "2026-12-01").status() == 200
    expect typo.people() == [] and office.people() == ["ann", "bo"]
    expect office.listed() == ["acme 0 1 1 0"]
  })
}

// Tries to correct a run in 2025 to 2026.
fn Office.expect_refused(self, run_id: Int, code: Str) {
  earlier = @turn_to(@company, 2025)
  before = (@company.get("pay-runs").body, earlier.people(), @people())
  expect is_conflict(@company.correct(run_id, "2026-06-01"), code)
  expect (@company.get("pay-runs").body, earlier.people(), @people()) == before
}

test "a run can't move to a year in which someone would be paid over the limit" {
  with_server(() => {
    office = acme_unfiled()
    run = office.company.pay("a", "2025-01-01", [(bo, "1"), (ann, "999988000.01")]).int_at("id")
    office.expect_refused(run, "wages_too_high")

    // A voided check doesn't count, and nor is a run counted twice in its own year.
    expect office.company.correct(run, "2025-12-31").status() == 200
    expect office.company.void(6).status() == 200
    expect office.company.correct(run, "2026-06-01").status() == 200
  })
}

test "a run can't move to a year that has no room for its checks" {
  with_server(() => {
    office = acme_unfiled()
    scene.run_sql(
      "insert into pay_run values (99, 1, 'many', 'regular', '2026-01-01', 2026, 1, 999995, 1)"
    )
    run = office.company.pay_all("a", "2025-01-01", ann, bo).int_at("id")
    office.expect_refused(run, "too_many_checks")
    expect office.company.correct(march, "2024-03-30").status() == 200
    expect office.company.correct(run, "2026-06-01").status() == 200
  })
}

test "a run can't take a year past 5,000 people, and one that leaves frees their place unless filed" {
  is_filed = each(false, true)
  with_server(() => {
    office = scene.new_office("acme")
    acme = office.company
    scene.insert_employees(5001)
    leaving = acme.pay_all("leaving", "2026-01-01", 5000, 5000).int_at("id")
    coming = acme.pay_all("coming", "2025-01-01", 5001, 5001).int_at("id")
    expect acme.pay_all("most", "2026-12-01", 1, 4999).status() == 201
    if is_filed { expect office.file(1).status() == 201 }

    expect acme.void(2).int_at("employee_id") == 5001
    office.expect_refused(coming, "too_many_paid")
    expect office.get("reconciliation?employee_id=5001").int_at("items.size") == 0

    expect acme.correct(leaving, "2025-01-01").status() == 200
    if is_filed {
      office.expect_refused(coming, "too_many_paid")
    } else {
      expect acme.correct(coming, "2026-06-01").status() == 200
    }
  })
}

// ## At the same time

test "a correction that's sent three times at once is made once" {
  with_server(() => {
    acme = acme_unfiled().company
    statuses = tasks.map_index(3, _ => acme.correct(march, "2025-03-30").status())
    expect statuses.sorted() == [200, 409, 409]
  })
}

test "corrections that cross between two years, a void and a filing can all come at once" {
  set_time_limit(5m)
  with_server(() => {
    office = acme_unfiled([(bo, "1000")])
    (acme, earlier) = (office.company, office.year_before())
    late = acme.pay("late", "2025-02-01", [(bo, "500")]).int_at("id")
    office.close()
    statuses = simulate(only: [], () => tasks.map_index(5, i => match i {
      0 => acme.correct(march, "2025-03-30").status()
      1 => acme.correct(march, "2025-01-15").status()
      2 => acme.correct(late, "2026-02-01").status()
      3 => acme.void(2).status()
      else => earlier.file(1).status()
    }))

    expect statuses == [200, 200, 200, 200, 201]
    expect acme.get("pay-runs").text_at("items.0.first_paid_on") == "2026-03-30"
    expect office.drafted() == [
      "Q1 ann futa 3000/3000/18 to 0/0/0",
      "Q1 bo futa 1000/1000/6 to 500/500/3",
      "Q3 ann futa 3000/1000/6 to 3000/3000/18",
      "Q4 ann futa 3000/0/0 to 3000/1000/6",
    ]

    // What was filed for 2025 depends on the order, but the list has all that's left to amend.
    expect earlier.get("quarters").json_at("taxes.0.year.due") == figures(3000, 3000, 18)
    expect office.listed() == ["acme 3 {earlier.drafted().size} 0 0", "acme 0 4 2 0"]
  })
}

test "whatever fails, a run moves with its people and the list is told, or nothing changes" {
  set_time_limit(10m)
  with_server(() => {
    office = acme_closed()
    earlier = office.turn_to(office.company, 2025)
    _ = simulate(() => office.company.correct(march, "2025-03-30"))

    has_moved = has_new_fields(office.company.get("pay-runs").body)
    expect earlier.people().size == if has_moved { 1 } else { 0 }
    expect office.drafted().size == if has_moved { 3 } else { 0 }
    expect scenarios.becomes_true(5m, () => {
      office.listed() == if has_moved { ["acme 4 0 0 0", "acme 0 3 1 0"] } else { [] }
    })
  })
}
