# Notes

## Open questions about the spec
None.

## Rules that must always hold
1. What was filed changes only through a numbered amendment.
2. An employer is charged only the taxes that it owes, at that quarter's rate, and nobody is taxed on
   more than the yearly ceiling, in a draft or in what gets filed.
3. Every filed quarter whose figures a correction changes gets an amendment, and no other does.
4. An annual statement is released only when it equals the amended quarters to the cent.
5. No check is counted twice, and a voided one isn't counted at all.
6. Reviewers see every employer that still has unfiled differences. A year whose four quarters are
   filed stays on their list while anyone in its reconciliation doesn't agree, and is off it once
   it's recalculated and they all do.
7. An employer never sees or changes another's payroll or rates, and its own rates never change
   another's figures.
8. No employer's year has more than 5,000 people, even when pay runs and corrections arrive at once.
9. An employer owes at least one tax in every filed quarter, even when changes and filings arrive at
   once.
10. Correcting a date never changes who was paid or how much, and never loses the date that the run
    was submitted with. A correction that's refused saves nothing.
11. The admin can revoke or replace a token in under two seconds, whatever its account is doing, and
    no new request is then accepted with it. One that's already under way may finish or be refused,
    and is saved whole or not at all.
12. A year's totals show each of the employer's taxes, whether or not anyone was paid.

## Other rules
**Taxes and rates**
- If `applies_to` is left out, a new tax gets `all` and an existing one keeps its value. Null gets 400.
- A `"standard"` rate follows the tax's, even if that's corrected later. An employer's rates cover all
  of its employees and every kind of pay, and don't carry over to the next year.
- An exempt quarter has no wages for that tax, and doesn't use up its ceiling. A rate of 0 still
  reports wages and uses it up.
- An employer's taxes for a year are those that it owes in any quarter, and those in its filings or
  statements, even if they've been amended to zero. Its totals, reconciliation and new statements
  show just those.
- Each employer has its own ceiling for each employee. Wages above it are still reported, so a change
  to them needs an amendment even though the tax is the same.
- Tax is rounded for each employee, tax and quarter, with half a cent going up. So a statement's tax
  can be up to two cents from the rate times the year's taxable wages.
- A tax can be corrected at any time, and so can whom it applies to. If its ceiling is lowered after
  filing, the old figures stand above it until they're amended.
- A tax can be removed until it's in anyone's filing or statement, and its employers' rates go with
  it. After that, make it `assigned`, delete its rates and amend, which takes it to zero.
- A change to a tax or to rates, or the removal of either, gets 409 `year_has_filings` if it would
  break rule 9, and otherwise 409 `too_many_taxes` if it would pass a limit. Nothing of it is saved.
- A tax's code has up to 40 lower-case letters, digits and hyphens, and its rate six places.

**Pay**
- Wages belong to the quarter of their pay date, which runs from 2000 to today. Dates go by UTC.
- A pay run has at most one check for each employee, and a check is more than zero.
- A voided check leaves the quarter in which it was paid. A void can't be undone, so pay it again.
- A run's date can be corrected any number of times, and its wages then count as paid on the new one.
  It takes all of its checks along, and a voided one stays voided. The date that it already has gets
  409 `same_date`.
- A corrected run shows its first date and its latest correction, even if it's back on that date.
  Earlier corrections aren't kept.
- A year's people are those who have a check in it, even a voided one, and those in its filings or
  statements, even if they've been amended to zero. Its reconciliation lists just those.
- An employee's reference is unique for its employer, and so is a pay run's. Case matters. Employees,
  employers and accounts can't be renamed or deleted.

**Filings and statements**
- A quarter can be filed, and counts as unfiled, only once its last day is over. One in which the
  employer owes no tax gets 409 `no_taxes`, before any other conflict.
- A quarter can't be filed while an earlier one needs an amendment. Each quarter numbers its own
  amendments from 1.
- A statement is held if any of that employee's quarters differs, even if the year's total doesn't.
- A released statement stays as it is. After a correction and its amendments, a reviewer releases
  another with the next number. Someone with no pay and no earlier statement gets none.
- In comparing a statement, a missing entry equals one of zeros. Whether someone needs a statement
  goes by their pay, even if it's all exempt. While an employer has no taxes in a year, all of its
  people are shown as `not_released`.

**The reviewers' list**
- `unreleased_statements` is 0 until a year's four quarters are filed. It then counts the employees
  who are `not_released`, held or not.
- Filing a fourth quarter has the year recalculated, as a correction does. Until then it's listed,
  even if it turns out to have no differences. A change to one employer's rates lists no other.
- A year isn't listed if it has no filing and all of its checks are voided.

**Limits**
- An employer can have 50,000 employees, counting those who have left.
- A year can have 200 taxes, of which 20 can be `all`, and an employer can have 20 of them.
- An employer's year can have a million checks, and 1,000,000,000.00 in wages for an employee. A run
  that's submitted or corrected into it gets 409 `too_many_checks` or `wages_too_high` for passing
  those, or else `too_many_paid` for breaking rule 8, and nothing of it is saved. Any other refusal
  comes first, so a run with over 5,000 checks gets 400.

**Waiting**
- Writes to one employer's year, including its rates, take turns. A correction to a run's date takes
  its turn in both years, and with voids in that run. A write that has waited 10 s gets 503, and can
  be sent again.
- A change to a tax waits for that year's filings, and holds up its other writes meanwhile, so every
  1.5 s it lets them go ahead. It gets through among small filings, and may get 503 behind a large
  one, or behind several of the largest pay runs that are queued for one employer's year.
- A very large employer may delay the others by a few seconds. Their filings and changes to rates
  wait up to 6 s behind the largest amendment, even while changes to taxes are waiting.

**Access**
- The admin is trusted with everyone's tokens, and so could both file a year and release it.
- An employer, over all of its accounts, can have six requests open at once on each copy of the
  server. So can each member of staff. Another gets 429, and can be sent again.
- Employees, pay runs, checks and filings take their ids from counters that all employers share. The
  gaps in an employer's ids show how many the others have added, but not whose, or any amount.
