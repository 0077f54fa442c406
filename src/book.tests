import ./calculation { Wages }

const futa = EmployerTax {
  id: 1,
  code: "futa",
  name: "FUTA",
  rate: 0.006,
  ceiling: 7000,
  applies_to: :everyone,
  chosen: none,
  is_on_file: false,
}

fn day(text: Str) -> Date { Date.read(text) else panic("that's a date") }

// One employee, whose first quarters were filed when their pay was `was`.
fn corrected(filed_quarters: QuarterCount, was: [Wages; 4], now: [Wages; 4]) -> Book {
  var filed = calculation.calculate(futa.terms(), Pay { quarters: was })
  for q in filed_quarters..4 { filed[q] = Figures {} }
  pay = Pay { quarters: now }
  ledger = Ledger { tax_id: 1, terms: futa.terms(), pay, filed }
  payee = Payee { employee_id: 1, ledgers: [ledger] }
  Book { year: 2026, filed_quarters, taxes: [futa], payees: [payee] }
}

fn Book.amended_quarters(self) -> List<Quarter> { @draft_amendments().map(each => each.quarter) }

const steady: [Wages; 4] = [3000, 3000, 3000, 3000]

test "a late bonus amends its quarter, and the later one where the ceiling now comes sooner" {
  [first, third] = corrected(4, steady, [3500, 3000, 3000, 3000]).draft_amendments() else {
    panic("two quarters change")
  }

  expect (first.quarter, third.quarter) == (1, 3)
  expect first.lines[0].after == Figures { wages: 3500, taxable: 3500, tax: 21 }
  expect third.lines[0].before == Figures { wages: 3000, taxable: 1000, tax: 6 }
  expect third.lines[0].after == Figures { wages: 3000, taxable: 500, tax: 3 }
}

test "a voided check pushes taxable wages into later quarters" {
  expect corrected(4, steady, [0, 3000, 3000, 3000]).amended_quarters() == [1, 3, 4]
}

test "wages above the ceiling are still amended, in their own quarter" {
  expect corrected(4, steady, [3000, 3000, 3000, 9000]).amended_quarters() == [4]
}

test "only filed quarters that have changed are amended" {
  expect corrected(4, steady, steady).amended_quarters() == []
  expect corrected(2, steady, [3500, 3000, 3000, 3000]).amended_quarters() == [1]
  expect corrected(0, steady, [3500, 3000, 3000, 3000]).amended_quarters() == []
}

test "a quarter is filed once, in order, after its last day" {
  book = corrected(1, steady, steady)
  expect book.original_filing(1, day("2027-01-01")) fails :already_filed
  expect book.original_filing(3, day("2027-01-01")) fails :earlier_quarter_unfiled
  expect book.original_filing(2, day("2026-06-30")) fails :quarter_not_over
  expect book.original_filing(2, day("2025-12-31")) fails :quarter_not_over
  expect book.original_filing(2, day("2026-07-01")).lines[0].after.tax == 18
}

test "a quarter waits for the amendments to earlier ones" {
  book = corrected(1, [7000, 7000, 0, 0], [0, 7000, 0, 0])
  expect book.original_filing(2, day("2027-01-01")) fails :unfiled_differences
}

test "a quarter in which no tax is owed is refused for that, before any other reason" {
  book = Book {
    ..corrected(1, steady, steady),
    taxes: [EmployerTax { ..futa, applies_to: :assigned }],
  }

  expect book.original_filing(each(1..=4), day("2026-07-01")) fails :no_taxes
}
