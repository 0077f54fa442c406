import keys
import server/scenarios { Reply }
import ./scene { Office, ann, bo, figures, open_office, test_keys, with_server }

with scenarios
with keys.Keys, keys.KeyChecks = test_keys()

fn Office.reconcile(self, query: Str = "") -> Reply { @get("reconciliation{query}") }

fn Office.verdict(self, employee_id: Int) -> Text {
  reply = @reconcile("?employee_id={employee_id}")
  "{reply.json_at("items.0.agrees")} {reply.text_at("items.0.statement_is")}"
}

test "an employee agrees only when the pay runs, the quarters and the statement all do" {
  with_server(() => {
    office = open_office(filed_quarters: 4)
    expect office.verdict(ann) == "false not_released"
    expect office.release().status() == 200 and office.verdict(ann) == "true current"

    office.bonus("2026-02-01", ann, "500")
    expect office.verdict(ann) == "false outdated" and office.verdict(bo) == "true current"
    shown = office.reconcile()
    expect shown.json_at("items.0.taxes.0.quarters.2.due") == figures(3000, 500, 3)
    expect shown.json_at("items.0.taxes.0.quarters.2.filed") == figures(3000, 1000, 6)
    expect shown.json_at("items.0.taxes.0.year.due") == figures(12_500, 7000, 42)
    expect shown.json_at("items.0.statement.entries.0.figures") == figures(12_000, 7000, 42)

    expect office.amend().status() == 201 and office.verdict(ann) == "false outdated"
    expect office.release().status() == 200 and office.verdict(ann) == "true current"
  })
}

test "pay that moves between quarters disagrees, though the statement is still right" {
  with_server(() => {
    office = open_office(filed_quarters: 4)
    expect office.release().status() == 200 and office.company.void(2).status() == 200
    office.bonus("2026-05-01", bo, "100")
    expect office.verdict(bo) == "false current"
    expect office.amend().status() == 201 and office.verdict(bo) == "true current"
  })
}

test "the reconciliation pages through the employees who were paid that year" {
  with_server(() => {
    office = open_office(filed_quarters: 0)
    office.bonus("2025-05-01", office.company.hire("cy").int_at("id"), "1")
    last = office.reconcile("?after={office.reconcile("?limit=1").text_at("next")}")
    expect last.int_at("items.size") == 1 and last.text_at("items.0.employee.name") == "bo"
  })
}

// Acme paid Ann twice in 2026, and Bo once in 2025. Cy's only check is voided. Di is Bolt's.
const rows_before_payees: List<Sql> = [
  "insert into employer values (1, 'acme'), (2, 'bolt')",
  "insert into employee values (1, 1, 'a', 'ann'), (2, 1, 'b', 'bo'), (3, 1, 'c', 'cy'), (4, 2, 'd', 'di')",
  """
    insert into pay_run values
      (1, 1, 'a', 'regular', '2026-01-31', 2026, 1, 2, 1),
      (2, 1, 'b', 'regular', '2026-04-30', 2026, 2, 1, 1),
      (3, 1, 'c', 'regular', '2025-12-31', 2025, 4, 1, 1),
      (4, 2, 'a', 'regular', '2026-01-31', 2026, 1, 1, 1)
    """,
  """
    insert into pay_check values
      (1, 1, 1, 1, 5), (2, 1, 1, 3, 5), (3, 1, 2, 1, 5), (4, 1, 3, 2, 5), (5, 2, 4, 4, 5)
    """,
  "update pay_check set voided_at = now(), voided_by = 1, void_reason = 'lost' where id = 2",
]

test "the reconciliation has those who were paid before payees were recorded" {
  scene.with_upgraded_server(built_before: :unreleased_counts, rows_before_payees, () => {
    for (year, names) in [
      ("1/years/2026", "ann cy"),
      ("1/years/2025", "bo"),
      ("2/years/2026", "di"),
      ("2/years/2025", ""),
    ] {
      shown = scene.admin().get("/employers/{year}/reconciliation")
      count = Size(shown.int_at("items.size"))
      expect List.filled_by(count, i => shown.text_at("items.{i}.employee.name")).join(" ") == names
    }
  })
}

test "an employer's totals show what a quarter will come to before it's filed" {
  with_server(() => {
    office = open_office(filed_quarters: 2)
    totals = office.company.owner.get("{office.year_path}/quarters")
    expect totals.int_at("filed_quarters") == 2
    expect totals.json_at("taxes.0.quarters.2.due") == figures(3100, 1100, 6.60)
    expect totals.json_at("taxes.0.quarters.2.filed") == figures(0, 0, 0)
    expect totals.json_at("taxes.0.year.filed") == figures(6200, 6200, 37.20)
  })
}

// The JSON of a year's totals, for taxes that have nothing due or filed.
fn zero_totals(tax_ids: [Int]) -> Text {
  zero = "\{\"due\":{figures(0, 0, 0)},\"filed\":{figures(0, 0, 0)}}"
  quarters = List.filled(4, zero).join(",")
  taxes = tax_ids.map(id => "\{\"tax_id\":{id},\"quarters\":[{quarters}],\"year\":{zero}}")
  "[{taxes.join(",")}]"
}

fn Office.totals(self) -> Reply { @company.owner.get("{@year_path}/quarters") }

test "a year in which nobody was paid shows each of the employer's taxes, with zeros" {
  with_server(() => {
    opened = scene.new_office("acme")
    office = opened.turn_to(opened.company, 2023)
    expect office.totals().json_at("taxes") == "[]"

    futa = office.set_tax("futa", "0.006", "7000").int_at("id")
    expect office.set_tax("ca", "0.01", "7000", "assigned").status() == 200
    ny = office.set_tax("ny", "0.01", "7000", "assigned").int_at("id")
    expect office.set_rates("ny", `"exempt","exempt",0.03,0.03`).status() == 200
    expect office.totals().json_at("taxes") == zero_totals([futa, ny])

    for quarter in 1..=4 { expect office.file(quarter).int_at("line_count") == 0 }
    totals = office.totals()
    expect totals.json_at("taxes") == zero_totals([futa, ny])
    expect totals.int_at("filed_quarters") == 4
    expect office.reconcile().int_at("items.size") == 0 and office.listed() == []
  })
}

test "a year whose only run has left it still shows its taxes" {
  with_server(() => {
    opened = scene.new_office("acme")
    (left, entered) = (opened.turn_to(opened.company, 2023), opened.turn_to(opened.company, 2022))
    futa = left.set_tax("futa", "0.006", "7000").int_at("id")
    expect entered.set_tax("futa", "0.006", "7000").status() == 200
    left.bonus("2023-01-02", opened.company.hire("ann").int_at("id"), "3000")

    expect opened.company.correct(1, "2022-12-30").status() == 200
    expect left.totals().json_at("taxes") == zero_totals([futa])
    expect entered.totals().json_at("taxes.0.quarters.3.due") == figures(3000, 3000, 18)
  })
}

test "someone who was paid still needs a statement while the year has no tax" {
  with_server(() => {
    office = open_office(filed_quarters: 0)
    expect office.specialist.delete("/years/2026/taxes/futa").status() == 204
    expect office.verdict(ann) == "false not_released"
  })
}

test "someone whose checks were all voided agrees without a statement, once the year is filed" {
  with_server(() => {
    office = open_office(filed_quarters: 3)
    for check_id in [2, 4, 6, 8] { expect office.company.void(check_id).status() == 200 }
    expect office.amend().status() == 201 and office.verdict(bo) == "false not_needed"
    expect office.file(4).status() == 201 and office.verdict(bo) == "true not_needed"
  })
}
