// What one tax comes to for one employee, quarter by quarter.
import json { Json }
import sql { Row }

pub type Usd = Decimal(2)

// The most that one employee can be paid in a year. Every sum and product fits well within it.
pub const max_wages: Usd = 1_000_000_000

pub type Wages = Usd where 0 <= it <= max_wages

// A share of the taxable wages, so 6.2% is 0.062.
pub type Share = Decimal(6)
pub type Rate = Share where 0 <= it <= 1

// One employer's terms. A quarter with no rate is exempt, and a tax with no ceiling applies to all
// wages.
pub data Terms { rates: [Rate?; 4], ceiling: Wages? }

// What an employee was paid in each quarter of a year.
pub data Pay { quarters: [Wages; 4] }
  where quarters[0] + quarters[1] + quarters[2] + quarters[3] <= max_wages

pub data Figures is Json, Row { wages: Wages = 0, taxable: Wages = 0, tax: Wages = 0 }

// The sums of the first `count` quarters.
pub spec fn wages_through(quarters: [Figures; 4], count: Int) -> Int {
  (if count > 0 { quarters[0].wages.units } else { 0 })
    + (if count > 1 { quarters[1].wages.units } else { 0 })
    + (if count > 2 { quarters[2].wages.units } else { 0 })
    + (if count > 3 { quarters[3].wages.units } else { 0 })
}

pub spec fn taxable_through(quarters: [Figures; 4], count: Int) -> Int {
  (if count > 0 { quarters[0].taxable.units } else { 0 })
    + (if count > 1 { quarters[1].taxable.units } else { 0 })
    + (if count > 2 { quarters[2].taxable.units } else { 0 })
    + (if count > 3 { quarters[3].taxable.units } else { 0 })
}

// The tax is the rate times the taxable wages, to the nearest cent, and half a cent rounds up.
spec fn is_rounded(tax: Wages, taxable: Wages, rate: Rate) -> Bool {
  -500_000 < tax.units * 1_000_000 - taxable.units * rate.units <= 500_000
}

// Each quarter's tax is rounded by itself. If the year to date were rounded instead, a bonus could
// move a cent in a later quarter whose wages hadn't changed, and that would need an amendment.
fn figures_of(terms: Terms, q: Int, earlier_wages: Usd, wages: Wages) -> Figures {
  require 0 <= q < 4, 0 <= earlier_wages <= max_wages

  rate = terms.rates[q] else return Figures {}
  taxable = if terms.ceiling is some(ceiling) {
    min(wages, max(ceiling - earlier_wages, 0))
  } else {
    wages
  }

  tax = taxable.mul(rate, :half_up) else panic("a tax is no more than its wages")
  Figures { wages, taxable, tax }
}

pub fn calculate(terms: Terms, pay: Pay) -> [Figures; 4] {
  claim never panics

  // A quarter that's owed reports all of its pay, even at a rate of 0. An exempt one has nothing.
  claim every q in 0..4 {
    match terms.rates[q] {
      some(rate) =>
        result[q].wages == pay.quarters[q] and is_rounded(result[q].tax, result[q].taxable, rate)
      none => result[q] == Figures {}
    }
  }

  // At the end of each quarter, the wages reported so far have been taxed, up to the ceiling.
  claim every count in 1..=4 {
    taxable_through(result, count) == match terms.ceiling {
      some(ceiling) => min(wages_through(result, count), ceiling.units)
      none => wages_through(result, count)
    }
  }

  // Nobody is taxed above the ceiling, on money that they weren't paid, or for more than that.
  claim if terms.ceiling is some(ceiling) { taxable_through(result, 4) <= ceiling.units }
  claim every q in 0..4 { result[q].tax <= result[q].taxable <= pay.quarters[q] }

  first = figures_of(terms, 0, 0, pay.quarters[0])
  second = figures_of(terms, 1, first.wages, pay.quarters[1])
  third = figures_of(terms, 2, first.wages + second.wages, pay.quarters[2])
  fourth = figures_of(terms, 3, first.wages + second.wages + third.wages, pay.quarters[3])
  [first, second, third, fourth]
}

// A correction never reaches back to the quarters before it.
pub proof fn earlier_quarters_stand(terms: Terms, before: Pay, after: Pay, q: Int) {
  require 0 <= q < 4, every earlier in 0..=q { before.quarters[earlier] == after.quarters[earlier] }
  claim calculate(terms, before)[q] == calculate(terms, after)[q]
}

// Pay in an exempt quarter changes no figure, so it can't use up the ceiling for a later one.
pub proof fn exempt_pay_is_ignored(terms: Terms, before: Pay, after: Pay) {
  require every q in 0..4 {
    terms.rates[q] is none or before.quarters[q] == after.quarters[q]
  }

  claim calculate(terms, before) == calculate(terms, after)
}

// A new rate for one quarter needs no amendment to another, as long as the same ones are exempt.
pub proof fn other_quarters_keep_their_rate(before: Terms, after: Terms, pay: Pay, q: Int) {
  require 0 <= q < 4, before.rates[q] == after.rates[q], before.ceiling == after.ceiling
  require every earlier in 0..q {
    (before.rates[earlier] is none) == (after.rates[earlier] is none)
  }

  claim calculate(before, pay)[q] == calculate(after, pay)[q]
}
