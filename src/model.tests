// Compares the server with a plain model of a year, which goes through the checks one at a time in
// cents. It's written from the spec, and calls none of the server's arithmetic.
import keys
import server/scenarios { Reply, wait }
import ./scene { Office, test_keys, with_server }
import ./tax { Usd }

with scenarios
with keys.Keys, keys.KeyChecks = test_keys()

data Amounts { wages: Int = 0, taxable: Int = 0, tax: Int = 0 }
data Check { employee: Int, quarter: Int, cents: Int, is_void: Bool = false }

data Model {
  checks: List<Check> = [],
  per_mille: Int = 6,
  ceiling: Int? = 700_000,
  filings: List<Int> = [],  // How many times each filed quarter has been filed or amended.
  filed: Map<(Int, Int), Amounts> = Map(),  // By employee and quarter.
  statements: Map<Int, Amounts> = Map(),
}

const employees = [scene.ann, scene.bo]

fn Model.due(self, employee: Int, quarter: Int) -> Amounts {
  var due = Amounts {}, room = @ceiling else Int.max_value()
  for check in @checks.sorted_by(check => check.quarter) {
    if check.employee != employee or check.is_void { continue }
    taxed = min(check.cents, room)
    room -= taxed
    if check.quarter == quarter {
      due.wages += check.cents
      due.taxable += taxed
    }
  }

  Amounts { ..due, tax: (due.taxable * @per_mille + 500) / 1000 }
}

fn Model.on_file(self, employee: Int, quarter: Int) -> Amounts {
  @filed.get((employee, quarter)) else Amounts {}
}

// Each is a filed quarter and an employee whose figures in it are wrong.
fn Model.differences(self) -> List<(Int, Int)> {
  var found = List<(Int, Int)>()
  for quarter in 1..@filings.size + 1 {
    for who in employees {
      if @due(who, quarter) != @on_file(who, quarter) { found.push((quarter, who)) }
    }
  }

  found
}

fn total(quarters: [Amounts]) -> Amounts {
  Amounts {
    wages: quarters.sum(each => each.wages),
    taxable: quarters.sum(each => each.taxable),
    tax: quarters.sum(each => each.tax),
  }
}

fn Model.year_due(self, who: Int) -> Amounts { total([1, 2, 3, 4].map(q => @due(who, q))) }
fn Model.year_filed(self, who: Int) -> Amounts { total([1, 2, 3, 4].map(q => @on_file(who, q))) }

fn Amounts.json(self) -> Text {
  scene.figures(Usd.units(@wages), Usd.units(@taxable), Usd.units(@tax))
}

table Amount | cents: Int {
  cent       | 1
  half_up    | 250
  large      | 399_999
  ceiling    | 700_000
}

table Rule | per_mille: Int | ceiling: Int? {
  usual    | 6              | 700_000
  lowered  | 6              | 30_000
  dearer   | 62             | 1_000_000
  uncapped | 15             | none
}

type Who = ann | bo
type When = first | second | third | fourth
type Action = pay(Who, When, Amount) | void(u8) | set_tax(Rule) | file | amend | release
type Actions = List<Action> where it.size <= 14

fn Model.act(edit self, office: Office, action: Action) {
  match action {
    :pay(who, when, amount) => {
      check = Check { employee: employees[Int(who)], quarter: Int(when) + 1, cents: amount.cents }
      day = "2026-{(3 * check.quarter).zero_pad(2)}-30"
      gross = Usd.units(check.cents).text()
      expect office.acme.pay("r{@checks.size}", day, [(check.employee, gross)]).status() == 201
      @checks.push(check)
    }
    :void(n) => {
      at = n % @checks.size
      expect office.acme.void(at + 1).status() == if @checks[at].is_void { 409 } else { 200 }
      @checks[at].is_void = true
    }
    :set_tax(rule) => {
      ceiling = rule.ceiling.map(cents => Usd.units(cents).text()) else "null"
      expect office.set_tax("futa", "0.{rule.per_mille.zero_pad(3)}", ceiling).status() == 200
      @per_mille = rule.per_mille
      @ceiling = rule.ceiling
    }
    :file => @file(office)
    :amend => @amend(office)
    :release => @release(office)
  }
}

fn Model.file(edit self, office: Office) {
  quarter = min(@filings.size + 1, 4)
  is_allowed = @filings.size < 4 and @differences().is_empty()
  expect office.file(quarter).status() == if is_allowed { 201 } else { 409 }
  if not is_allowed { return }
  @filings.push(1)
  for who in employees { @filed[(who, quarter)] = @due(who, quarter) }
}

fn Model.amend(edit self, office: Office) {
  differences = @differences()
  reply = office.amend()
  expect reply.status() == if differences.is_empty() { 409 } else { 201 }
  for i, quarter in Set.of(differences.map(each => each.0)).keys() {
    expect reply.int_at("items.{i}.quarter") == quarter
    expect reply.int_at("items.{i}.number") == @filings[quarter - 1]
    @filings[quarter - 1] += 1
  }

  for (quarter, who) in differences { @filed[(who, quarter)] = @due(who, quarter) }
}

fn Model.release(edit self, office: Office) {
  reply = office.release()
  expect reply.status() == if @filings.size < 4 { 409 } else { 200 }
  if @filings.size < 4 { return }
  for who in employees {
    needs_one = @statements.has(who) or @year_due(who).wages > 0
    if needs_one and @differences().all(each => each.1 != who) {
      @statements[who] = @year_filed(who)
    }
  }
}

// Each line of the draft, as its quarter, its employee and its corrected figures.
fn drafted(draft: Reply) -> List<(Int, Int, Text)> {
  var lines = List<(Int, Int, Text)>()
  for i in 0..draft.int_at("amendments.size") {
    expect draft.int_at("amendments.{i}.lines.size") > 0
    for j in 0..draft.int_at("amendments.{i}.lines.size") {
      line = "amendments.{i}.lines.{j}"
      quarter = draft.int_at("amendments.{i}.quarter")
      lines.push((quarter, draft.int_at("{line}.employee_id"), draft.json_at("{line}.after")))
    }
  }

  lines
}

fn Model.compare(self, office: Office) {
  differences = @differences()
  expect drafted(office.draft()) == differences.map(((q, who)) => (q, who, @due(who, q).json()))

  shown = office.reviewer.get("{office.year}/reconciliation")
  for i, who in employees {
    for q in 1..=4 {
      expect shown.json_at("items.{i}.taxes.0.quarters.{q - 1}.filed") == @on_file(who, q).json()
    }

    if @statements.get(who) is some(statement) {
      expect shown.json_at("items.{i}.statement.entries.0.figures") == statement.json()
    } else {
      expect shown.text_at("items.{i}.statement_is").starts_with("not_")
    }
  }

  wait(1s)
  listed = office.reviewer.get("/differences")
  outdated = @statements.count((who, statement) => statement != @year_due(who))
  if differences.is_empty() and outdated == 0 and @filings.size == 4 {
    expect listed.int_at("items.size") == 0
  } else {
    expect listed.int_at("items.0.draft_lines") == differences.size
    expect listed.int_at("items.0.outdated_statements") == outdated
    expect listed.int_at("items.0.unfiled_quarters") == 4 - @filings.size
  }
}

// Most runs should get as far as statements, so they may start with quarters already filed.
test "the server agrees with a plain model of the year" (start: When, actions: Actions) {
  set_time_limit(5m)
  with_server(() => {
    office = scene.open_office(filed_quarters: 0)
    var model = Model {}
    for quarter in 1..=4 {
      model.checks.push(Check { employee: scene.ann, quarter, cents: 300_000 })
      model.checks.push(Check { employee: scene.bo, quarter, cents: 10_000 })
    }

    for _ in 0..=Int(start) { model.act(office, :file) }
    for action in actions + [:amend, :file, :release] {
      model.act(office, action)
      model.compare(office)
    }
  })
}
