import keys
import tasks
import server/scenarios { Reply }
import ./scene { Company, is_conflict, test_keys, with_server }

with scenarios
with keys.Keys, keys.KeyChecks = test_keys()

fn Company.check_count(self, query: Str = "") -> Int {
  @owner.get("{@path}/checks{query}").int_at("items.size")
}

test "a pay run's checks can be listed by run or by employee" {
  with_server(() => {
    acme = scene.add_company("acme")
    (ann, bo) = (acme.hire("ann").int_at("id"), acme.hire("bo").int_at("id"))
    run = acme.pay("jan", "2026-01-31", [(ann, "1000.50"), (bo, "20")]).int_at("id")
    expect acme.pay("feb", "2026-02-28", [(ann, "1000.50")]).status() == 201
    expect acme.owner.get("{acme.path}/pay-runs").int_at("items.size") == 2
    expect acme.check_count() == 3 and acme.check_count("?pay_run_id={run}") == 2
    expect acme.owner.get("{acme.path}/checks?employee_id={bo}").json_at("items.0.gross") == "20.00"
  })
}

test "a pay run that can't be right is refused whole" {
  with_server(() => {
    acme = scene.add_company("acme")
    (ann, stranger) =
      (acme.hire("ann").int_at("id"), scene.add_company("bolt").hire("bo").int_at("id"))
    for gross in ["0", "-1", "0.001", "1000000000.01", "1e30"] {
      expect acme.pay("a", "2026-01-31", [(ann, gross)]).status() == 400
    }

    for paid_on in ["1999-12-31", "2027-03-02", "9999-01-01", "2026-02-30"] {
      expect acme.pay("a", paid_on, [(ann, "1")]).status() == 400
    }

    expect acme.pay("a", "2026-01-31", []).status() == 400
    expect acme.pay("a", "2026-01-31", [(ann, "1"), (ann, "1")]).status() == 400
    expect acme.pay("a", "2026-01-31", [(ann, "1"), (stranger, "1")]).status() == 400
    expect acme.check_count() == 0
  })
}

test "an employee's wages for a year have a limit" {
  with_server(() => {
    acme = scene.add_company("acme")
    ann = acme.hire("ann").int_at("id")
    expect acme.pay("a", "2026-01-01", [(ann, "1000000000")]).status() == 201
    expect is_conflict(acme.pay("b", "2026-12-31", [(ann, "0.01")]), "wages_too_high")
    expect acme.pay("b", "2027-03-01", [(ann, "0.01")]).status() == 201
    expect acme.void(1).status() == 200
    expect acme.pay("c", "2026-12-31", [(ann, "0.01")]).status() == 201
  })
}

test "a pay run that's sent twice at once is counted once" {
  with_server(() => {
    acme = scene.add_company("acme")
    ann = acme.hire("ann").int_at("id")
    statuses = tasks.map_index(3, _ => acme.pay("jan", "2026-01-31", [(ann, "1")]).status())
    expect statuses.sorted() == [201, 409, 409] and acme.check_count() == 1
  })
}

test "a check is voided once, and not by another employer" {
  with_server(() => {
    (office, bolt) = (scene.open_office(filed_quarters: 0), scene.add_company("bolt"))
    expect bolt.void(1).status() == 404
    expect tasks.map_index(2, _ => office.company.void(1).status()).sorted() == [200, 409]
    checks = office.company.owner.get("{office.company.path}/checks")
    expect checks.text_at("items.0.void_reason") == "never cashed"

    // Only Bo is left in the first quarter.
    lines = office.lines_of(office.file(1).int_at("id"))
    expect lines.int_at("items.size") == 1 and lines.int_at("items.0.employee_id") == scene.bo
  })
}

test "two pay runs at once can't pass the limit on wages together" {
  with_server(() => {
    acme = scene.add_company("acme")
    ann = acme.hire("ann").int_at("id")
    expect acme.pay("first", "2026-01-01", [(ann, "1")]).status() == 201
    statuses =
      tasks.map_index(2, i => acme.pay("r{i}", "2026-01-31", [(ann, "600000000")]).status())
    expect statuses.sorted() == [201, 409]
  })
}

test "an employer's checks for a year have a limit" {
  with_server(() => {
    acme = scene.add_company("acme")
    ann = acme.hire("ann").int_at("id")
    scene.run_sql(
      "insert into pay_run values (99, 1, 'many', 'regular', '2026-01-01', 2026, 1, 999999, 1)"
    )
    expect acme.pay("a", "2026-02-01", [(ann, "1")]).status() == 201
    expect is_conflict(acme.pay("b", "2026-02-01", [(ann, "1")]), "too_many_checks")
    expect acme.pay("b", "2025-02-01", [(ann, "1")]).status() == 201
  })
}

test "the limit on wages holds for each employee in a run, in any order" {
  (rich, order) = (each(1..=3), each([1, 2, 3], [3, 2, 1], [2, 3, 1]))
  with_server(() => {
    acme = scene.add_company("acme")
    for name in ["ann", "bo", "cy"] { expect acme.hire(name).status() == 201 }
    expect acme.pay("a", "2026-01-01", [(rich, "1000000000")]).status() == 201

    cent: Str = "0.01"
    checks = order.map(id => (id, cent))
    expect is_conflict(
      acme.pay("b", "2026-02-01", checks),
      "wages_too_high",
      saying: "employee {rich} would be paid over",
    )
    expect acme.pay("b", "2026-02-01", checks.filter(check => check.0 != rich)).status() == 201
  })
}

// Acme has 5,002 employees, and the first `count` have a check in 2026. The first one's is voided.
fn with_people_paid(count: Int) -> Company {
  acme = scene.add_company("acme")
  scene.insert_employees(5002)
  expect acme.pay_all("first", "2026-01-01", 1, count).status() == 201
  expect acme.void(1).status() == 200
  acme
}

test "5,000 people can be paid in a year, counting one whose only check is voided" {
  with_server(() => {
    acme = with_people_paid(4999)
    expect is_conflict(acme.pay_all("two", "2026-12-31", 5000, 5001), "too_many_paid")
    expect acme.owner.get("{acme.path}/pay-runs").int_at("items.size") == 1
    expect acme.check_count("?employee_id=5000") == 0
    shown = acme.owner.get("{acme.path}/years/2026/reconciliation?employee_id=5000")
    expect shown.int_at("items.size") == 0

    replies = tasks.map_index(2, i => acme.pay("r{i}", "2026-07-01", [(5000 + i, "1")]))
    winner = if replies[0].status() == 201 { 0 } else { 1 }
    expect replies[winner].status() == 201 and is_conflict(replies[1 - winner], "too_many_paid")

    // The refused run's reference is still free.
    gross: Str = "1"
    everyone = List.filled_by(4999, i => (i + 1, gross)) + [(5000 + winner, gross)]
    expect acme.pay("two", "2026-12-31", everyone).status() == 201
    expect acme.pay("earlier", "2025-12-31", [(5001 - winner, "1")]).status() == 201

    bolt = scene.add_company("bolt")
    expect bolt.pay("a", "2026-01-01", [(bolt.hire("bo").int_at("id"), "1")]).status() == 201
  })
}

test "a pay run for too many people keeps any other refusal that it would get" {
  with_server(() => {
    acme = with_people_paid(5000)
    (day, extra): (Str, (Int, Str)) = ("2026-02-01", (5001, "1"))
    expect is_conflict(acme.pay("a", day, [extra]), "too_many_paid")
    expect acme.pay_all("a", day, 1, 5001).status() == 400
    expect acme.pay("a", day, [extra, extra]).status() == 400
    unknown = acme.pay("a", day, [extra, (9999, "1")])
    expect unknown.status() == 400 and unknown.text_at("code") == "unknown_employee"
    expect is_conflict(acme.pay("first", day, [extra]), "reference_taken")
    expect is_conflict(acme.pay("a", day, [extra, (2, "1000000000")]), "wages_too_high")

    scene.run_sql(
      "insert into pay_run values (99, 1, 'many', 'regular', '2026-01-01', 2026, 1, 995000, 1)"
    )
    expect is_conflict(acme.pay("a", day, [extra]), "too_many_checks")
  })
}

test "the limit on wages holds in a run for people whose ids are far apart" {
  (rich, last) = (each(1, 500), each(1000, 1001, 1002))
  with_server(() => {
    acme = scene.add_company("acme")
    scene.insert_employees(1002)
    expect acme.pay("a", "2026-01-01", [(rich, "1000000000")]).status() == 201
    over = acme.pay("b", "2026-02-01", [(last, "0.01"), (1, "0.01"), (500, "0.01")])
    expect is_conflict(over, "wages_too_high", saying: "employee {rich} would be paid over")
    expect acme.pay("b", "2026-02-01", [(last, "0.01"), (2, "0.01")]).status() == 201
    expect acme.pay("c", "2025-02-01", [(last, "0.01"), (rich, "0.01")]).status() == 201
  })
}

test "a pay run that's repeated under its idempotency key gets the first reply, and is saved once" {
  with_server(() => {
    acme = scene.add_company("acme")
    ann = acme.hire("ann").int_at("id")
    keyed = Company { ..acme, owner: acme.owner.with_header("idempotency-key", "k") }
    first = keyed.pay("jan", "2026-01-31", [(ann, "100")])
    again = keyed.pay("jan", "2026-01-31", [(ann, "100")])
    expect first.status() == 201 and again.status() == 201 and again.body == first.body
    expect is_conflict(keyed.pay("jan", "2026-01-31", [(ann, "200")]), "key_reused")
    expect is_conflict(acme.pay("jan", "2026-01-31", [(ann, "100")]), "reference_taken")
    expect acme.check_count() == 1
  })
}
