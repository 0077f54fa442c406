// An employer's year: what the pay runs come to, beside what has been filed. This module decides
// what may be filed, and uses no database.
import json { Json }
import time { Date }
import ./calculation { Figures, Pay, Terms }
import ./calendar { Quarter, QuarterCount, Year, quarters_ended }
import ./liability { EmployerTax }

// One employee's year, for one tax. `filed` has each quarter's original filing with all of its
// amendments, and is zero for a quarter that hasn't been filed.
pub data Ledger { tax_id: Int, terms: Terms, pay: Pay, filed: [Figures; 4] }

// A line of a filing. In an original filing, `before` is zero.
pub data Line is Json { employee_id: Int, tax_id: Int, before: Figures, after: Figures }

pub fn Ledger.due(self, quarter: Quarter) -> Figures {
  calculation.calculate(@terms, @pay)[quarter - 1]
}

pub fn Ledger.differs(self, quarter: Quarter) -> Bool { @due(quarter) != @filed[quarter - 1] }

// One employee's year. It has a ledger for each of the book's taxes, in the same order.
pub data Payee { employee_id: Int, ledgers: List<Ledger> }

// The lines that would put this employee's quarter right.
fn Payee.lines(self, quarter: Quarter) -> List<Line> {
  // The proof that a filing is exact needs these two as steps.
  claim result.size == @ledgers.count(ledger => not is_unchanged(ledger, quarter))
  claim every line in result {
    any ledger in @ledgers { corrects(line, self, ledger, quarter) }
  }

  @ledgers.filter(ledger => ledger.differs(quarter)).map(ledger => Line {
    employee_id: @employee_id,
    tax_id: ledger.tax_id,
    before: ledger.filed[quarter - 1],
    after: ledger.due(quarter),
  })
}

pub data Book {
  year: Year,
  filed_quarters: QuarterCount,  // They're filed in order, so a count says which have been.
  taxes: List<EmployerTax>,      // those that the employer owes or has on file, in order of id
  payees: List<Payee>,           // the year's people, in order of id
}

// A quarter's original filing, or an amendment to it.
pub data Filing { quarter: Quarter, lines: List<Line> }

// The line takes this ledger's quarter from what's filed to what's due, and those aren't the same.
spec fn corrects(line: Line, payee: Payee, ledger: Ledger, quarter: Quarter) -> Bool {
  line.employee_id == payee.employee_id
    and line.tax_id == ledger.tax_id
    and line.before == ledger.filed[quarter - 1]
    and line.after == calculation.calculate(ledger.terms, ledger.pay)[quarter - 1]
    and line.before != line.after
}

pub spec fn is_unchanged(ledger: Ledger, quarter: Quarter) -> Bool {
  ledger.filed[quarter - 1] == calculation.calculate(ledger.terms, ledger.pay)[quarter - 1]
}

pub spec fn is_up_to_date(book: Book, quarter: Quarter) -> Bool {
  every payee in book.payees {
    every ledger in payee.ledgers { is_unchanged(ledger, quarter) }
  }
}

spec fn change_count(book: Book, quarter: Quarter) -> Int {
  book.payees.sum(payee => payee.ledgers.count(ledger => not is_unchanged(ledger, quarter)))
}

// The filing has one line for each ledger that has changed in its quarter, and no other.
pub spec fn is_exact(filing: Filing, book: Book) -> Bool {
  filing.lines.size == change_count(book, filing.quarter)
    and (every line in filing.lines {
      any payee in book.payees {
        any ledger in payee.ledgers { corrects(line, payee, ledger, filing.quarter) }
      }
    })
    and (every payee in book.payees {
      every ledger in payee.ledgers {
        is_unchanged(ledger, filing.quarter)
          or any line in filing.lines { corrects(line, payee, ledger, filing.quarter) }
      }
    })
}

fn Book.filing_for(self, quarter: Quarter) -> Filing {
  claim result.quarter == quarter and is_exact(result, self)

  Filing { quarter, lines: @payees.flat_map(payee => payee.lines(quarter)) }
}

// These have to be filed together. One may add taxable wages that another takes away, so filing
// just the first could take an employee over the ceiling.
pub fn Book.draft_amendments(self) -> List<Filing> {
  claim every filing in result { filing.quarter <= @filed_quarters and is_exact(filing, self) }

  claim every i in 1..result.size { result[i - 1].quarter < result[i].quarter }

  // No change to a filed quarter is missed.
  claim every quarter in 1..=@filed_quarters {
    is_up_to_date(self, quarter) or any filing in result { filing.quarter == quarter }
  }

  // A quarter whose figures are unchanged gets no amendment.
  claim every filing in result { not is_up_to_date(self, filing.quarter) }

  var amendments = List<Filing>()
  for quarter in 1..@filed_quarters + 1 {
    filing = @filing_for(quarter)
    if not filing.lines.is_empty() { amendments.push(filing) }
  }

  amendments
}

// How many of a quarter's figures, for an employee and a tax, are wrong on file.
spec fn wrong_in(book: Book, quarter: Quarter) -> Int {
  if quarter > book.filed_quarters { 0 } else { change_count(book, quarter) }
}

pub spec fn needs_no_amendment(book: Book) -> Bool {
  every quarter in 1..=book.filed_quarters { is_up_to_date(book, quarter) }
}

// The size of the draft, for the reviewers' list.
pub fn Book.draft_line_count(self) -> Int {
  claim result == wrong_in(self, 1) + wrong_in(self, 2) + wrong_in(self, 3) + wrong_in(self, 4)

  // No difference is too small to be listed, even one that leaves the tax as it was.
  claim (result > 0) == not needs_no_amendment(self)

  @draft_amendments().sum(amendment => amendment.lines.size)
}

pub type Refusal =
  | no_taxes
  | already_filed
  | earlier_quarter_unfiled
  | quarter_not_over
  | unfiled_differences

// A quarter's taxable wages depend on the earlier ones, so those have to be right first. Otherwise
// wages could count toward the ceiling both there and here.
pub fn Book.original_filing(self, quarter: Quarter, today: Date) -> Filing {
  claim succeeds
    == ((any each in @taxes { each.is_owed(quarter) })
      and quarter == @filed_quarters + 1
      and quarter <= quarters_ended(@year, today)
      and every earlier in 1..quarter { is_up_to_date(self, earlier) })

  claim if succeeds { result.quarter == quarter and is_exact(result, self) }

  // With this quarter, what's filed for an employee is still within the ceiling.
  claim every payee in @payees {
    every ledger in payee.ledgers {
      if succeeds and ledger.terms.ceiling is some(ceiling) {
        calculation.taxable_through(ledger.filed, quarter - 1) + ledger.due(quarter).taxable.units
          <= ceiling.units
      }
    }
  }

  if not @taxes.any(each => each.is_owed(quarter)) { fail Refusal.no_taxes }
  if quarter <= @filed_quarters { fail Refusal.already_filed }
  if quarter > @filed_quarters + 1 { fail Refusal.earlier_quarter_unfiled }
  if quarter > quarters_ended(@year, today) { fail Refusal.quarter_not_over }
  if not @draft_amendments().is_empty() { fail Refusal.unfiled_differences }
  @filing_for(quarter)
}
