import ./calculation { Pay, Terms, Wages }

const terms = Terms { rates: [0.006; 4], ceiling: 7000 }
const steady: [Wages; 4] = [3000, 3000, 3000, 3000]

fn payee_of(filed: [Wages; 4], paid: [Wages; 4]) -> Payee {
  figures = calculation.calculate(terms, Pay { quarters: filed })
  ledger = Ledger { tax_id: 1, terms, pay: Pay { quarters: paid }, filed: figures }
  Payee { employee_id: 1, ledgers: [ledger] }
}

fn Payee.plus(self, ledger: Ledger) -> Payee { Payee { ..self, ledgers: @ledgers + [ledger] } }

fn entries_of(wages: Wages, taxable: Wages, owed: Wages) -> List<Entry> {
  [Entry { tax_id: 1, figures: Figures { wages, taxable, tax: owed } }]
}

test "a statement is released once the whole year is filed, and only once" {
  (payee, entries) = (payee_of(steady, steady), entries_of(12_000, 7000, 42))
  expect decide(3, payee, none) == :hold
  expect decide(4, payee, none) == :release(entries)
  expect decide(4, payee, entries) == :leave
}

test "a statement is held for a cent, or for differences that cancel out over the year" {
  expect decide(4, payee_of(steady, [3000, 3000, 3000, 3000.01]), none) == :hold
  expect decide(4, payee_of(steady, [2000, 4000, 3000, 3000]), none) == :hold
}

test "a statement has the quarters' rounding" {
  small: [Wages; 4] = [2.50, 2.50, 2.50, 2.50]
  expect decide(4, payee_of(small, small), none) == :release(entries_of(10, 10, 0.08))
}

test "voiding all of someone's pay corrects their statement to zero, if they had one" {
  payee = payee_of([0; 4], [0; 4])
  expect decide(4, payee, none) == :leave
  expect decide(4, payee, entries_of(10, 10, 0.06)) == :release(entries_of(0, 0, 0))
}

test "someone whose pay is all exempt still needs a statement" {
  exempt = Terms { rates: [none, 0.006, 0.006, 0.006], ceiling: 7000 }
  pay = Pay { quarters: [3000, 0, 0, 0] }
  ledger = Ledger { tax_id: 1, terms: exempt, pay, filed: [Figures {}; 4] }
  expect standing(Payee { employee_id: 1, ledgers: [ledger] }, none) == :not_released
}

test "a missing entry equals one of zeros, and no other" {
  (payee, entries) = (payee_of(steady, steady), entries_of(12_000, 7000, 42))
  exempt = Terms { rates: [none; 4], ceiling: none }
  unowed = Ledger { ..payee.ledgers[0], tax_id: 2, terms: exempt, filed: [Figures {}; 4] }
  expect decide(4, payee.plus(unowed), entries) == :leave
  expect decide(4, payee, entries + [Entry { tax_id: 2, figures: Figures {} }]) == :leave

  cent = Entry { tax_id: 2, figures: Figures { wages: 0.01 } }
  expect decide(4, payee, entries + [cent]) == :release(entries)
  expect decide(4, payee.plus(Ledger { ..payee.ledgers[0], tax_id: 2 }), entries) is :release(_)
}
