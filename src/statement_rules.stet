// An employee's annual statement: whether it agrees with their year, and when it may be released.
// This module uses no database.
import json { Json }
import sql { Row }
import ./book { Ledger, Payee }
import ./calculation { Figures }
import ./calendar { QuarterCount, all_quarters }

// One tax's figures for the whole year.
pub data Entry is Json, Row { tax_id: Int, figures: Figures }

pub data Released is Json { number: Int, entries: List<Entry> }

spec fn is_total(year: Figures, quarters: [Figures; 4]) -> Bool {
  year.wages.units == calculation.wages_through(quarters, 4)
    and year.taxable.units == calculation.taxable_through(quarters, 4)
    and year.tax.units
      == quarters[0].tax.units
        + quarters[1].tax.units
        + quarters[2].tax.units
        + quarters[3].tax.units
}

// A statement is worked out from the pay runs, and not from the filings that it has to equal.
pub fn entry_of(ledger: Ledger) -> Entry {
  claim result.tax_id == ledger.tax_id
  claim is_total(result.figures, calculation.calculate(ledger.terms, ledger.pay))
  claim if ledger.terms.ceiling is some(ceiling) { result.figures.taxable <= ceiling }

  [first, second, third, fourth] = calculation.calculate(ledger.terms, ledger.pay)
  figures = Figures {
    wages: first.wages + second.wages + third.wages + fourth.wages,
    taxable: first.taxable + second.taxable + third.taxable + fourth.taxable,
    tax: first.tax + second.tax + third.tax + fourth.tax,
  }

  Entry { tax_id: ledger.tax_id, figures }
}

// Two differences can cancel out over the year, so this compares each quarter.
pub fn is_fully_filed(filed_quarters: QuarterCount, payee: Payee) -> Bool {
  claim result
    == (filed_quarters == 4 and every ledger in payee.ledgers {
      every quarter in 1..=4 { book.is_unchanged(ledger, quarter) }
    })

  filed_quarters == 4
    and payee.ledgers.all(ledger => all_quarters.all(quarter => not ledger.differs(quarter)))
}

spec fn shows(entry: Entry, tax_id: Int, quarters: [Figures; 4]) -> Bool {
  entry.tax_id == tax_id and is_total(entry.figures, quarters)
}

// The statement has what the pay runs come to for each tax, and nothing else. A missing entry
// equals one of zeros.
pub spec fn equals_pay(entries: [Entry], payee: Payee) -> Bool {
  (every ledger in payee.ledgers {
    is_total(Figures {}, calculation.calculate(ledger.terms, ledger.pay)) or any entry in entries {
      shows(entry, ledger.tax_id, calculation.calculate(ledger.terms, ledger.pay))
    }
  })
    and (every entry in entries {
      entry.figures == Figures {} or any ledger in payee.ledgers {
        shows(entry, ledger.tax_id, calculation.calculate(ledger.terms, ledger.pay))
      }
    })
}

// The same, with what the amended quarters come to.
spec fn equals_filed(entries: [Entry], payee: Payee) -> Bool {
  (every ledger in payee.ledgers {
    is_total(Figures {}, ledger.filed)
      or any entry in entries { shows(entry, ledger.tax_id, ledger.filed) }
  })
    and (every entry in entries {
      entry.figures == Figures {}
        or any ledger in payee.ledgers { shows(entry, ledger.tax_id, ledger.filed) }
    })
}

// A new statement also has just one entry for each of the employer's taxes, even if it's all zeros.
pub spec fn lists_filed(entries: [Entry], payee: Payee) -> Bool {
  entries.size == payee.ledgers.size and every i in 0..payee.ledgers.size {
    entries[i].tax_id == payee.ledgers[i].tax_id
      and is_total(entries[i].figures, payee.ledgers[i].filed)
  }
}

fn has_same_figures(these: [Entry], those: [Entry]) -> Bool {
  these.all(entry => entry.figures == Figures {} or those.has(entry))
    and those.all(entry => entry.figures == Figures {} or these.has(entry))
}

// While an employer has no taxes there are no ledgers, and so nothing to show that someone wasn't
// paid.
pub spec fn is_unpaid(payee: Payee) -> Bool {
  payee.ledgers.size > 0 and every ledger in payee.ledgers {
    every q in 0..4 { ledger.pay.quarters[q] == 0 }
  }
}

// How the latest statement compares with the pay runs. Someone whose checks were all voided before
// they had a statement doesn't need one.
pub type Standing = not_needed | not_released | current | outdated
pub Standing is Json

pub fn standing(payee: Payee, latest: [Entry]?) -> Standing {
  claim match latest {
    some(released) => result == if equals_pay(released, payee) { :current } else { :outdated }
    none => result == if is_unpaid(payee) { :not_needed } else { :not_released }
  }

  if latest is some(released) {
    return if has_same_figures(released, payee.ledgers.map(entry_of)) {
      :current
    } else {
      :outdated
    }
  }

  has_no_pay =
    not payee.ledgers.is_empty() and payee.ledgers.all(ledger => ledger.pay.quarters == [0; 4])
  if has_no_pay { :not_needed } else { :not_released }
}

pub fn agrees(filed_quarters: QuarterCount, payee: Payee, latest: Released?) -> Bool {
  // An employee agrees just when all four quarters are on file as the pay runs have them, and their
  // latest statement is those quarters' total. Only someone who wasn't paid can do without one.
  claim result
    == (filed_quarters == 4
      and (every ledger in payee.ledgers {
        every quarter in 1..=4 { book.is_unchanged(ledger, quarter) }
      })
      and match latest {
        some(released) => equals_filed(released.entries, payee)
        none => is_unpaid(payee)
      })

  is_fully_filed(filed_quarters, payee)
    and standing(payee, latest?.entries) is :current | :not_needed
}

pub type Decision = release(List<Entry>) | hold | leave

pub fn decide(filed_quarters: QuarterCount, payee: Payee, latest: [Entry]?) -> Decision {
  // What's released equals the four amended quarters, to the cent, for every tax.
  claim if result is :release(entries) { filed_quarters == 4 and lists_filed(entries, payee) }

  // It isn't enough that the year's totals agree. Each quarter has to.
  claim if result is :release(_) { is_fully_filed(filed_quarters, payee) }

  // Just those who have the right statement, or need none, are left alone.
  claim (result is :leave) == match latest {
    some(released) => equals_pay(released, payee)
    none => is_unpaid(payee)
  }

  // Nobody gets the same figures twice in a row, and nobody waits without a reason.
  claim if result is :release(entries) and latest is some(released) {
    released.filter(entry => entry.figures != Figures {})
      != entries.filter(entry => entry.figures != Figures {})
  }

  claim if result is :hold { not is_fully_filed(filed_quarters, payee) }

  if standing(payee, latest) is :not_needed | :current { return :leave }
  if not is_fully_filed(filed_quarters, payee) { return :hold }
  :release(payee.ledgers.map(entry_of))
}
