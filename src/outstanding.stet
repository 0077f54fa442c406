// Counts what's left to amend or release in an employer's year. This module uses no database.
import ./book { Book }
import ./statement_rules { Released, Standing }

pub data Counts { draft_lines: Int, outdated: Int, unreleased: Int }

// How many employees' latest statements differ from their pay.
spec fn with_wrong_statement(current: Book, latest: Map<Int, Released>) -> Int {
  current.payees.count(payee => {
    latest.get(payee.employee_id) is some(released)
      and not statement_rules.equals_pay(released.entries, payee)
  })
}

// How many employees were paid, and have never had a statement.
spec fn without_statement(current: Book, latest: Map<Int, Released>) -> Int {
  current.payees.count(
    payee => not latest.has(payee.employee_id) and not statement_rules.is_unpaid(payee)
  )
}

spec fn everyone_agrees(current: Book, latest: Map<Int, Released>) -> Bool {
  every payee in current.payees {
    statement_rules.agrees(current.filed_quarters, payee, latest.get(payee.employee_id))
  }
}

fn count_with(standing: Standing, current: Book, latest: Map<Int, Released>) -> Int {
  current.payees.count(payee => {
    statement_rules.standing(payee, latest.get(payee.employee_id)?.entries) == standing
  })
}

// `latest` has each employee's latest statement, by their id.
pub fn counts_of(current: Book, latest: Map<Int, Released>) -> Counts {
  // Reviewers take an empty list to mean that their work is done. So once a year's four quarters
  // are filed, it's left with nothing to count just when everyone in it agrees.
  claim if current.filed_quarters == 4 {
    (result.draft_lines > 0 or result.outdated > 0 or result.unreleased > 0)
      == not everyone_agrees(current, latest)
  }

  claim (result.draft_lines > 0) == not book.needs_no_amendment(current)
  claim result.outdated == with_wrong_statement(current, latest)

  // Statements aren't due until the four quarters are filed.
  claim result.unreleased
    == if current.filed_quarters == 4 { without_statement(current, latest) } else { 0 }

  // These are steps toward the first claim.
  prove if everyone_agrees(current, latest) { book.needs_no_amendment(current) }
  prove if everyone_agrees(current, latest) { with_wrong_statement(current, latest) == 0 }
  prove if everyone_agrees(current, latest) { without_statement(current, latest) == 0 }
  Counts {
    draft_lines: current.draft_line_count(),
    outdated: count_with(:outdated, current, latest),
    unreleased: if current.filed_quarters == 4 {
      count_with(:not_released, current, latest)
    } else {
      0
    },
  }
}
