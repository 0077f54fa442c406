// Compares the server with a plain model of two employers and two years, which goes through the
// checks one at a time in cents. It's written from the spec, and calls none of the server's
// arithmetic.
import json
import keys
import random
import server/scenarios { Reply, wait }
import ./calculation { Usd }
import ./scene { Office, is_conflict, test_keys, with_server }

with scenarios
with keys.Keys, keys.KeyChecks = test_keys()

// ## What can happen

// An employer's year, in the order of the reviewers' list.
table Place | employer_id: Int | year: Int | employees: [Int; 2] {
  acme_2025 | 1                | 2025      | [1, 2]
  acme_2026 | 1                | 2026      | [1, 2]
  bolt_2025 | 2                | 2025      | [3, 4]
  bolt_2026 | 2                | 2026      | [3, 4]
}

table Day   | date: Str | quarter: Int {
  january   | "01-01"   | 1
  february  | "02-28"   | 1
  march     | "03-31"   | 1
  april     | "04-01"   | 2
  may       | "05-15"   | 2
  june      | "06-30"   | 2
  july      | "07-01"   | 3
  august    | "08-15"   | 3
  september | "09-30"   | 3
  october   | "10-01"   | 4
  november  | "11-15"   | 4
  december  | "12-31"   | 4
}

table Amount | cents: Int {
  cent       | 1
  half_up    | 250
  large      | 399_999
  ceiling    | 700_000
}

table Rule | per_mille: Int | ceiling: Int? {
  usual    | 6              | 700_000
  lowered  | 6              | 30_000
  dearer   | 62             | 1_000_000
  uncapped | 15             | none
  repealed | 0              | 0
}

type Code = futa | state | city
type Who = first | second
type Whom = everybody | assigned
type WhichYear = same_year | other_year

// One quarter's entry in an employer's rates.
table Entry | json: Str {
  standard  | `"standard"`
  exempt    | `"exempt"`
  zero      | "0.000000"
  high      | "0.054000"
}

// Each is done for the employer and the year that were last turned to.
type Action =
  | turn_to(Place)
  | pay(Who, Day, Amount)
  | void(u8)
  | correct(u8, Day, WhichYear)
  | set_tax(Code, Rule, Whom?)
  | remove_tax(Code)
  | set_rates(Code, [Entry; 4])
  | remove_rates(Code)
  | file
  | amend
  | release

// ## The model

data Amounts { wages: Int = 0, taxable: Int = 0, tax: Int = 0 }
data Tax { id: Int, code: Code, rule: Rule, whom: Whom, rates: [Entry; 4]? = none }
data Statement { number: Int, entries: List<(Int, Amounts)> }  // Each entry has its tax's id.

// Each is the only one in its run, which has the same id.
data Check { id: Int, employee: Int, day: Day, cents: Int, first_date: Text, is_void: Bool = false }

// Where one set of figures goes in a year's filings.
data Cell { quarter: Int, employee: Int, tax_id: Int }

// One employer's year. It knows nothing of any other.
data Payroll {
  place: Place,
  taxes: List<Tax> = [],  // All of the year's, with this employer's rates.
  checks: List<Check> = [],
  filings: List<Int> = [],  // How many times each filed quarter has been filed or amended.
  filed: Map<Cell, Amounts> = Map(),
  statements: Map<Int, Statement> = Map(),  // Each employee's latest.
}

const quarters = [1, 2, 3, 4]

fn Tax.entry(self, quarter: Int) -> Entry {
  if @rates is some(rates) { return rates[quarter - 1] }
  if @whom == :everybody { :standard } else { :exempt }
}

fn Payroll.owes_a_tax(self, quarter: Int) -> Bool {
  @taxes.any(each => each.entry(quarter) != :exempt)
}

fn Payroll.has_untaxed_filing(self) -> Bool {
  quarters[..@filings.size].any(quarter => not @owes_a_tax(quarter))
}

fn Payroll.has_on_file(self, tax_id: Int) -> Bool {
  @filed.any((cell, _) => cell.tax_id == tax_id)
    or @statements.any((_, statement) => statement.entries.any(entry => entry.0 == tax_id))
}

fn Payroll.is_own(self, tax: Tax) -> Bool {
  quarters.any(quarter => tax.entry(quarter) != :exempt) or @has_on_file(tax.id)
}

fn Payroll.own_taxes(self) -> List<Tax> { @taxes.filter(each => @is_own(each)) }

fn Payroll.due(self, cell: Cell) -> Amounts {
  owed = @taxes.first_where(each => each.id == cell.tax_id) else panic("it's this year's")
  var due = Amounts {}, room = owed.rule.ceiling else Int.max_value()
  for check in @checks.sorted_by(check => Int(check.day)) {
    if check.employee != cell.employee or check.is_void { continue }
    if owed.entry(check.day.quarter) == :exempt { continue }
    taxed = min(check.cents, room)
    room -= taxed
    if check.day.quarter == cell.quarter {
      due.wages += check.cents
      due.taxable += taxed
    }
  }

  per_mille = match owed.entry(cell.quarter) {
    :standard => owed.rule.per_mille
    :exempt | :zero => 0
    :high => 54
  }

  Amounts { ..due, tax: (due.taxable * per_mille + 500) / 1000 }
}

fn Payroll.on_file(self, cell: Cell) -> Amounts { @filed.get(cell) else Amounts {} }

fn Payroll.cells(self, in_quarters: [Int], employees: [Int]) -> List<Cell> {
  var cells = List<Cell>()
  for quarter in in_quarters {
    for employee in employees {
      for each in @taxes { cells.push(Cell { quarter, employee, tax_id: each.id }) }
    }
  }

  cells
}

fn Payroll.wrong_cells(self, in_quarters: [Int]) -> List<Cell> {
  @cells(in_quarters, @place.employees).filter(cell => @due(cell) != @on_file(cell))
}

fn Payroll.differences(self) -> List<Cell> { @wrong_cells(quarters[..@filings.size]) }

fn total(parts: [Amounts]) -> Amounts {
  Amounts {
    wages: parts.sum(each => each.wages),
    taxable: parts.sum(each => each.taxable),
    tax: parts.sum(each => each.tax),
  }
}

// Each tax's total over these cells.
fn Payroll.totals(self, cells: [Cell], amounts: fn(Cell) -> Amounts) -> List<(Int, Amounts)> {
  @own_taxes()
    .map(each => (each.id, total(cells.filter(cell => cell.tax_id == each.id).map(amounts))))
}

fn Payroll.people(self) -> List<Int> {
  @place.employees.filter(employee => {
    @checks.any(check => check.employee == employee)
      or @filed.any((cell, _) => cell.employee == employee)
      or @statements.has(employee)
  })
}

fn without_zeros(entries: [(Int, Amounts)]) -> List<(Int, Amounts)> {
  entries.filter(entry => entry.1 != Amounts {})
}

fn Payroll.standing(self, employee: Int) -> Text {
  if @statements.get(employee) is some(statement) {
    due = @totals(@cells(quarters, [employee]), cell => @due(cell))
    return if without_zeros(statement.entries) == without_zeros(due) {
      "current"
    } else {
      "outdated"
    }
  }

  is_paid = @checks.any(check => check.employee == employee and not check.is_void)
  if is_paid or @own_taxes().is_empty() { "not_released" } else { "not_needed" }
}

fn Payroll.awaits_statement(self, employee: Int) -> Bool {
  @standing(employee) is "not_released" | "outdated"
}

fn Payroll.has_difference(self, employee: Int) -> Bool {
  @differences().any(cell => cell.employee == employee)
}

fn Payroll.needs_tax(self, code: Code) -> Bool {
  id = @taxes.first_where(each => each.code == code)?.id else return false
  without = Payroll { ..self, taxes: @taxes.filter(each => each.id != id) }
  @has_on_file(id) or without.has_untaxed_filing()
}

// ## Doing the same to both

fn Payroll.pay(edit self, office: Office, check: Check) {
  (day, gross) = (check.first_date, Usd.units(check.cents).text())
  expect office.company.pay("r{check.id}", day, [(check.employee, gross)]).status() == 201
  @checks.push(check)
}

fn Payroll.void(edit self, office: Office, n: Int) {
  if @checks.is_empty() { return }
  edit check = @checks[n % @checks.size]
  expect office.company.void(check.id).status() == if check.is_void { 409 } else { 200 }
  check.is_void = true
}

// None removes the rates.
fn Payroll.change_rates(edit self, office: Office, code: Code, rates: [Entry; 4]?) {
  reply = match rates {
    some(entries) => office.set_rates(code.name, entries.map(entry => entry.json).join(","))
    none => office.remove_rates(code.name)
  }

  i = @taxes.find_where(each => each.code == code and (rates else each.rates) is not none) else {
    expect reply.status() == 404
    return
  }

  before = replace(edit @taxes[i].rates, rates)
  if @has_untaxed_filing() {
    expect is_conflict(reply, "year_has_filings")
    @taxes[i].rates = before
  } else {
    expect reply.status() == if rates is none { 204 } else { 200 }
  }
}

fn Payroll.file(edit self, office: Office) {
  quarter = min(@filings.size + 1, 4)
  reply = office.file(quarter)
  is_allowed = @filings.size < 4 and @owes_a_tax(quarter) and @differences().is_empty()
  expect reply.status() == if is_allowed { 201 } else { 409 }
  if not is_allowed { return }
  @filings.push(0)
  @record(office, quarter, reply.int_at("id"), reply.int_at("number"))
}

fn Payroll.amend(edit self, office: Office) {
  amended = Set.of(@differences().map(cell => cell.quarter)).keys()
  reply = office.amend()
  expect reply.status() == if amended.is_empty() { 409 } else { 201 }
  if amended.is_empty() { return }
  expect reply.int_at("items.size") == amended.size
  for i, quarter in amended {
    expect reply.int_at("items.{i}.quarter") == quarter
    @record(office, quarter, reply.int_at("items.{i}.id"), reply.int_at("items.{i}.number"))
  }
}

// Files the quarter in the model, and compares that with the filing that the server saved.
fn Payroll.record(edit self, office: Office, quarter: Int, filing_id: Int, number: Int) {
  expect number == @filings[quarter - 1]
  expect office.lines_of(filing_id).json_at("items") == @lines(quarter)
  @filings[quarter - 1] += 1
  for cell in @wrong_cells([quarter]) { @filed[cell] = @due(cell) }
}

fn Payroll.release(edit self, office: Office) {
  reply = office.release()
  expect reply.status() == if @filings.size < 4 { 409 } else { 200 }
  if @filings.size < 4 { return }

  waiting = @place.employees.filter(employee => @awaits_statement(employee))
  released = waiting.filter(employee => not @has_difference(employee))
  expect reply.json_at("released") == json.encode(released)
  expect reply.json_at("held") == json.encode(waiting.filter(each => not released.has(each)))
  for employee in released {
    @statements[employee] = Statement {
      number: (@statements.get(employee)?.number else 0) + 1,
      entries: @totals(@cells(quarters, [employee]), cell => @on_file(cell)),
    }
  }
}

// The lists have an item for each Place.
data World { offices: List<Office>, payrolls: List<Payroll>, at: Place = :acme_2025 }

fn World.act(edit self, action: Action) {
  (office, place) = (@offices[Int(@at)], @at)
  match action {
    :turn_to(other) => @at = other
    :pay(who, day, amount) => @pay(place.employees[Int(who)], day, amount.cents)
    :void(n) => @payrolls[Int(place)].void(office, n)
    :correct(n, day, year) => @correct(n, day, year)
    :set_tax(code, rule, whom) => @set_tax(code, rule, whom)
    :remove_tax(code) => @remove_tax(code)
    :set_rates(code, rates) => @payrolls[Int(place)].change_rates(office, code, rates)
    :remove_rates(code) => @payrolls[Int(place)].change_rates(office, code, none)
    :file => @payrolls[Int(place)].file(office)
    :amend => @payrolls[Int(place)].amend(office)
    :release => @payrolls[Int(place)].release(office)
  }
}

fn World.pay(edit self, employee: Int, day: Day, cents: Int) {
  id = @payrolls.sum(payroll => payroll.checks.size) + 1
  check = Check { id, employee, day, cents, first_date: "{@at.year}-{day.date}" }
  @payrolls[Int(@at)].pay(@offices[Int(@at)], check)
}

fn World.correct(edit self, n: Int, day: Day, year: WhichYear) {
  from = @at
  if @payrolls[Int(from)].checks.is_empty() { return }
  to = Place.all.first_where(place => {
    place.employer_id == from.employer_id and (place == from) == (year == :same_year)
  }) else panic("each employer has two years")

  i = n % @payrolls[Int(from)].checks.size
  check = copy @payrolls[Int(from)].checks[i]
  reply = @offices[Int(from)].company.correct(check.id, "{to.year}-{day.date}")
  if to == from and day == check.day {
    expect is_conflict(reply, "same_date")
    return
  }

  expect reply.status() == 200 and reply.text_at("first_paid_on") == check.first_date
  _ = @payrolls[Int(from)].checks.remove(i)
  @payrolls[Int(to)].checks.push(Check { ..check, day })
  @payrolls[Int(to)].compare(@offices[Int(to)])
}

fn World.set_tax(edit self, code: Code, rule: Rule, whom: Whom? = none) {
  ceiling = rule.ceiling.map(cents => Usd.units(cents).text()) else "null"
  applies_to: Str? = match whom {
    some(:everybody) => "all"
    some(:assigned) => "assigned"
    none => none
  }

  rate = "0.{rule.per_mille.zero_pad(3)}"
  reply = @offices[Int(@at)].set_tax(code.name, rate, ceiling, applies_to)
  before = copy @payrolls
  for edit payroll in @payrolls {
    if payroll.place.year != @at.year { continue }
    if payroll.taxes.find_where(each => each.code == code) is some(i) {
      payroll.taxes[i].rule = rule
      if whom is some(changed) { payroll.taxes[i].whom = changed }
    } else {
      payroll.taxes.push(Tax { id: reply.int_at("id"), code, rule, whom: whom else :everybody })
    }
  }

  if @payrolls.any(payroll => payroll.has_untaxed_filing()) {
    expect is_conflict(reply, "year_has_filings")
    @payrolls = before
  } else {
    expect reply.status() == 200
  }
}

fn World.remove_tax(edit self, code: Code) {
  year = @at.year
  exists = @payrolls[Int(@at)].taxes.any(each => each.code == code)
  is_needed = @payrolls.any(payroll => payroll.place.year == year and payroll.needs_tax(code))
  status = @offices[Int(@at)].specialist.delete("/years/{year}/taxes/{code.name}").status()
  expect status == if not exists { 404 } else if is_needed { 409 } else { 204 }
  for edit payroll in @payrolls {
    if status == 204 and payroll.place.year == year {
      payroll.taxes.retain(each => each.code != code)
    }
  }
}

// ## Comparing them

fn Amounts.json(self) -> Text {
  scene.figures(Usd.units(@wages), Usd.units(@taxable), Usd.units(@tax))
}

fn array(items: [Text]) -> Text { "[{items.join(",")}]" }

// The JSON of the lines that would put this quarter right.
fn Payroll.lines(self, quarter: Int) -> Text {
  array(@wrong_cells([quarter]).map(cell => {
    figures = "\"before\":{@on_file(cell).json()},\"after\":{@due(cell).json()}"
    "\{\"employee_id\":{cell.employee},\"tax_id\":{cell.tax_id},{figures}}"
  }))
}

fn Payroll.compare_draft(self, draft: Reply) {
  amended = Set.of(@differences().map(cell => cell.quarter)).keys()
  expect draft.int_at("amendments.size") == amended.size
  for i, quarter in amended {
    expect draft.int_at("amendments.{i}.quarter") == quarter
    expect draft.int_at("amendments.{i}.number") == @filings[quarter - 1]
    expect draft.json_at("amendments.{i}.lines") == @lines(quarter)

    cells = @wrong_cells([quarter])
    changed = @taxes.filter(each => cells.any(cell => cell.tax_id == each.id))
    expect draft.int_at("amendments.{i}.changes.size") == changed.size
    for j, each in changed {
      of_tax = cells.filter(cell => cell.tax_id == each.id)
      (due, filed) =
        (total(of_tax.map(cell => @due(cell))), total(of_tax.map(cell => @on_file(cell))))
      change = "amendments.{i}.changes.{j}"
      expect draft.int_at("{change}.tax_id") == each.id
      expect draft.json_at("{change}.wages") == Usd.units(due.wages - filed.wages).text()
      expect draft.json_at("{change}.taxable") == Usd.units(due.taxable - filed.taxable).text()
      expect draft.json_at("{change}.tax") == Usd.units(due.tax - filed.tax).text()
    }
  }
}

// The JSON that sets what's due beside what's filed, for each tax, over these employees.
fn Payroll.comparisons(self, employees: [Int]) -> Text {
  array(@own_taxes().map(each => {
    by_quarter = array(quarters.map(quarter => @comparison(each.id, [quarter], employees)))
    year = @comparison(each.id, quarters, employees)
    "\{\"tax_id\":{each.id},\"quarters\":{by_quarter},\"year\":{year}}"
  }))
}

fn Payroll.comparison(self, tax_id: Int, in_quarters: [Int], employees: [Int]) -> Text {
  cells = @cells(in_quarters, employees).filter(cell => cell.tax_id == tax_id)
  (due, filed) = (total(cells.map(cell => @due(cell))), total(cells.map(cell => @on_file(cell))))
  "\{\"due\":{due.json()},\"filed\":{filed.json()}}"
}

fn Payroll.compare_reconciliation(self, shown: Reply) {
  listed = @people()
  expect shown.int_at("items.size") == listed.size
  for i, employee in listed {
    expect shown.int_at("items.{i}.employee.id") == employee
    expect shown.json_at("items.{i}.taxes") == @comparisons([employee])
    expect shown.text_at("items.{i}.statement_is") == @standing(employee)
    agrees =
      @filings.size == 4 and not @has_difference(employee) and not @awaits_statement(employee)
    expect shown.json_at("items.{i}.agrees") == "{agrees}"

    statement = @statements.get(employee) else continue
    entries = statement.entries.map(((id, year)) => "\{\"tax_id\":{id},\"figures\":{year.json()}}")
    expect shown.int_at("items.{i}.statement.number") == statement.number
    expect shown.json_at("items.{i}.statement.entries") == array(entries)
  }
}

fn Payroll.compare_rates(self, shown: Reply) {
  listed = @taxes.filter(each => @is_own(each) or each.rates is not none)
  expect shown.int_at("items.size") == listed.size
  for i, each in listed {
    expect shown.int_at("items.{i}.id") == each.id
    entries = quarters.map(quarter => each.entry(quarter).json)
    expect shown.json_at("items.{i}.rates") == "[{entries.join(",")}]"
  }
}

fn Payroll.compare(self, office: Office) {
  @compare_rates(office.company.owner.get("{office.year_path}/taxes"))
  @compare_draft(office.draft())
  @compare_reconciliation(office.get("reconciliation"))
  totals = office.get("quarters")
  expect totals.int_at("filed_quarters") == @filings.size
  expect totals.json_at("taxes") == @comparisons(@place.employees)
}

// Its unfiled quarters, its draft's lines, and its outdated and unreleased statements.
fn Payroll.counts(self) -> [Int; 4] {
  if @filings.is_empty() and @checks.all(check => check.is_void) { return [0, 0, 0, 0] }
  outdated = @place.employees.count(employee => @standing(employee) == "outdated")
  unreleased = @people().count(employee => @standing(employee) == "not_released")
  [
    4 - @filings.size,
    @differences().size,
    outdated,
    if @filings.size == 4 { unreleased } else { 0 },
  ]
}

fn places_in(list: Reply) -> List<(Int, Int)> {
  List.filled_by(Size(list.int_at("items.size")), i => {
    (list.int_at("items.{i}.employer_id"), list.int_at("items.{i}.year"))
  })
}

fn World.compare_list(self) {
  reviewer = @offices[0].reviewer
  open = @payrolls.filter(payroll => payroll.counts() != [0, 0, 0, 0])
  places = open.map(payroll => (payroll.place.employer_id, payroll.place.year))

  // Nobody is missing even before the job has caught up.
  at_once = places_in(reviewer.get("/differences"))
  expect places.all(place => at_once.has(place))

  wait(1s)
  list = reviewer.get("/differences")
  expect places_in(list) == places
  for i, payroll in open {
    fields = ["unfiled_quarters", "draft_lines", "outdated_statements", "unreleased_statements"]
    expect fields.map(field => list.int_at("items.{i}.{field}")) == payroll.counts()
  }

  // Whatever the counts are, a filed year is listed just when the server says someone disagrees.
  for i, payroll in @payrolls {
    if payroll.filings.size < 4 { continue }
    disagrees = reviewer.get("{@offices[i].year_path}/reconciliation").contains(`"agrees":false`)
    expect places_in(list).has((payroll.place.employer_id, payroll.place.year)) == disagrees
  }
}

// ## The tests

type Filed = Int where 0 <= it <= 4

// Each year has two taxes with different ceilings. In each place the first employee earns 3,000 a
// quarter, and at Acme the second earns 100.
fn new_world(filed_quarters: [Filed; 4]) -> World {
  office = scene.new_office("acme")
  expect office.specialist.delete("/years/2026/taxes/futa").status() == 204
  companies = [copy office.company, scene.add_company("bolt")]
  for company in companies {
    expect company.hire("a").status() == 201 and company.hire("b").status() == 201
  }

  var world = World {
    offices: Place.all.map(place => office.turn_to(companies[place.employer_id - 1], place.year)),
    payrolls: Place.all.map(place => Payroll { place }),
  }

  for place in Place.all {
    world.at = place
    world.set_tax(:futa, :usual)
    world.set_tax(:state, if place.year == 2025 { :lowered } else { :dearer })
    for day in [Day.march, :april, :august, :december] {
      world.pay(place.employees[0], day, 300_000)
      if place.employer_id == 1 { world.pay(place.employees[1], day, 10_000) }
    }

    for _ in 0..filed_quarters[Int(place)] { world.act(:file) }
  }

  world
}

fn run(filed_quarters: [Filed; 4], actions: [Action]) {
  with_server(() => {
    var world = new_world(filed_quarters), drafts = Map<Text, Text>()
    for action in actions + [:amend, :file, :release] {
      world.act(action)
      world.payrolls[Int(world.at)].compare(world.offices[Int(world.at)])
      world.compare_list()

      // No two drafts that read differently have the same fingerprint.
      draft = world.offices[Int(world.at)].draft()
      fingerprint = draft.text_at("fingerprint")
      if drafts.get(fingerprint) is some(earlier) { expect draft.body == earlier }
      drafts[fingerprint] = draft.body
    }

    for i, payroll in world.payrolls { payroll.compare(world.offices[i]) }
  })
}

type Actions = List<Action> where it.size <= 16

test "the server agrees with a plain model" (filed_quarters: [Filed; 4], actions: Actions) {
  set_time_limit(5m)
  run(filed_quarters, actions)
}

fn pick<T: Copy + Owned>(edit rng: random.Rng, choices: [T]) -> T {
  choices[rng.below(choices.size)]
}

// Generated runs are short, and a plain `stet test` tries few. This one is long enough to reach
// later amendments and corrected statements, with three taxes.
test "the server agrees with a plain model through a long season" {
  set_time_limit(5m)
  var rng = random.new(2026), actions = List<Action>()
  for _ in 0..200 {
    actions.push(match rng.below(20) {
      0..=1 => :turn_to(pick(edit rng, Place.all))
      2..=5 => :pay(pick(edit rng, Who.all), pick(edit rng, Day.all), pick(edit rng, Amount.all))
      6..=7 => :void(u8(rng.below(256)))
      8..=9 => :set_tax(pick(edit rng, Code.all), pick(edit rng, Rule.all), none)
      10 => :remove_tax(pick(edit rng, Code.all))
      11..=13 => :file
      14..=16 => :amend
      else => :release
    })
  }

  run([4, 2, 3, 0], actions)
}

// About half of the entries are exempt, so that many changes would leave a filed quarter with no
// tax.
fn pick_rates(edit rng: random.Rng) -> [Entry; 4] {
  var rates = [Entry.exempt; 4]
  if rng.below(4) == 0 { return rates }
  for edit entry in rates { entry = pick(edit rng, Entry.all[..] + [Entry.exempt]) }
  rates
}

test "the server agrees with a plain model through a season of changes to who owes what" {
  set_time_limit(5m)
  var rng = random.new(2027), actions = List<Action>()
  for _ in 0..200 {
    code = pick(edit rng, Code.all)
    actions.push(match rng.below(20) {
      0..=1 => :turn_to(pick(edit rng, Place.all))
      2 => :pay(pick(edit rng, Who.all), pick(edit rng, Day.all), pick(edit rng, Amount.all))
      3 => :void(u8(rng.below(256)))
      4..=6 => :set_tax(code, pick(edit rng, Rule.all), pick(edit rng, Whom.all))
      7 => :remove_tax(code)
      8..=11 => :set_rates(code, pick_rates(edit rng))
      12..=13 => :remove_rates(code)
      14..=15 => :file
      16..=17 => :amend
      else => :release
    })
  }

  run([0, 4, 4, 1], actions)
}

test "the server agrees with a plain model through a season of corrected dates" {
  set_time_limit(5m)
  var rng = random.new(2028), actions = List<Action>()
  for _ in 0..150 {
    actions.push(match rng.below(20) {
      0..=1 => :turn_to(pick(edit rng, Place.all))
      2 => :pay(pick(edit rng, Who.all), pick(edit rng, Day.all), pick(edit rng, Amount.all))
      3 => :void(u8(rng.below(256)))
      4..=6 => :correct(u8(rng.below(256)), pick(edit rng, Day.all), :same_year)
      7..=12 => :correct(u8(rng.below(256)), pick(edit rng, Day.all), :other_year)
      13 => :set_rates(pick(edit rng, Code.all), pick_rates(edit rng))
      14 => :file
      15..=17 => :amend
      else => :release
    })
  }

  run([4, 2, 0, 4], actions)
}

test "the server agrees with a plain model when every run leaves a year" {
  set_time_limit(5m)
  leave = List.filled(4, Action.correct(0, :may, :other_year))
  run([0, 0, 0, each(0, 1, 4)], [Action.release] + leave + [:amend, :release, :turn_to(:bolt_2025)])
}

test "the server agrees with a plain model when a tax is added after the statements" {
  set_time_limit(5m)
  run(
    [0, 4, 0, 4],
    [
      :release,
      :set_tax(:city, :uncapped, none),
      :release,
      :turn_to(:acme_2026),
      :amend,
      :release,
      :turn_to(:acme_2025),
      :remove_tax(:futa),
      :remove_tax(:state),
      :file,
      :set_tax(:city, :usual, none),
    ],
  )
}

test "the server agrees with a plain model when a correction is undone and made again" {
  set_time_limit(5m)
  (wrong, right) = (Action.set_tax(:futa, :dearer, none), Action.set_tax(:futa, :usual, none))
  run([0, 0, 0, 4], [wrong, :amend, :release, right, :amend, :release, wrong])
}
