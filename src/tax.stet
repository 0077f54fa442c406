// What one tax comes to for one employee, quarter by quarter.
import json { Json }
import sql { Row }

pub type Usd = Decimal(2)

// The most that one employee can be paid in a year. Every sum and product fits well within it.
pub const max_wages: Usd = 1_000_000_000

pub type Wages = Usd where 0 <= it <= max_wages

// A share of the taxable wages, so 6.2% is 0.062.
pub type Share = Decimal(6)
pub type Rate = Share where 0 <= it <= 1

// A tax with no ceiling applies to all wages.
pub data Terms is Row { rate: Rate, ceiling: Wages? }

// What an employee was paid in each quarter of a year.
pub data Pay { quarters: [Wages; 4] }
  where quarters[0] + quarters[1] + quarters[2] + quarters[3] <= max_wages

pub data Figures is Json, Row { wages: Wages = 0, taxable: Wages = 0, tax: Wages = 0 }

// The sums of the first `count` quarters.
pub spec fn wages_through(quarters: [Figures; 4], count: Int) -> Int {
  (if count > 0 { quarters[0].wages.units } else { 0 })
    + (if count > 1 { quarters[1].wages.units } else { 0 })
    + (if count > 2 { quarters[2].wages.units } else { 0 })
    + (if count > 3 { quarters[3].wages.units } else { 0 })
}

pub spec fn taxable_through(quarters: [Figures; 4], count: Int) -> Int {
  (if count > 0 { quarters[0].taxable.units } else { 0 })
    + (if count > 1 { quarters[1].taxable.units } else { 0 })
    + (if count > 2 { quarters[2].taxable.units } else { 0 })
    + (if count > 3 { quarters[3].taxable.units } else { 0 })
}

// The tax is the rate times the taxable wages, to the nearest cent, and half a cent rounds up.
spec fn is_rounded(tax: Wages, taxable: Wages, rate: Rate) -> Bool {
  -500_000 < tax.units * 1_000_000 - taxable.units * rate.units <= 500_000
}

// Each quarter's tax is rounded by itself. If the year to date were rounded instead, a bonus could
// move a cent in a later quarter whose wages hadn't changed, and that would need an amendment.
fn figures_of(terms: Terms, paid_earlier: Usd, wages: Wages) -> Figures {
  require 0 <= paid_earlier <= max_wages

  taxable = if terms.ceiling is some(ceiling) {
    min(wages, max(ceiling - paid_earlier, 0))
  } else {
    wages
  }

  tax = taxable.mul(terms.rate, :half_up) else panic("a tax is no more than its wages")
  Figures { wages, taxable, tax }
}

pub fn calculate(terms: Terms, pay: Pay) -> [Figures; 4] {
  claim never panics
  claim every q in 0..4 { result[q].wages == pay.quarters[q] }
  claim every q in 0..4 { is_rounded(result[q].tax, result[q].taxable, terms.rate) }

  // At the end of each quarter, the year's wages so far have been taxed, up to the ceiling.
  claim every count in 1..=4 {
    taxable_through(result, count) == match terms.ceiling {
      some(ceiling) => min(wages_through(result, count), ceiling.units)
      none => wages_through(result, count)
    }
  }

  // Nobody is taxed above the ceiling, on money that they weren't paid, or for more than that.
  claim if terms.ceiling is some(ceiling) { taxable_through(result, 4) <= ceiling.units }
  claim every q in 0..4 { result[q].tax <= result[q].taxable <= pay.quarters[q] }

  [first, second, third, fourth] = pay.quarters
  [
    figures_of(terms, 0, first),
    figures_of(terms, first, second),
    figures_of(terms, first + second, third),
    figures_of(terms, first + second + third, fourth),
  ]
}

// A correction never reaches back to the quarters before it.
pub proof fn earlier_quarters_stand(terms: Terms, before: Pay, after: Pay, q: Int) {
  require 0 <= q < 4, every earlier in 0..=q { before.quarters[earlier] == after.quarters[earlier] }
  claim calculate(terms, before)[q] == calculate(terms, after)[q]
}
