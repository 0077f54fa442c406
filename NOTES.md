# Notes

## Open questions about the spec
None.

## Rules that must always hold
1. What was filed changes only through a numbered amendment.
2. Nobody is taxed on more than the yearly ceiling, in a draft or in what gets filed.
3. Every filed quarter whose figures a correction changes gets an amendment, and no other does.
4. An annual statement is released only when it equals the amended quarters to the cent.
5. No check is counted twice, and a voided one isn't counted at all.
6. Reviewers see every employer that still has unfiled differences.
7. An employer never sees or changes another employer's payroll.
8. A year whose four quarters are filed is never off the reviewers' list while anyone in its
   reconciliation doesn't agree. Once it's recalculated and they all agree, it's off.
9. No employer has checks for more than 5,000 people in one year, even when pay runs arrive at once.
10. An employer is charged only the taxes that it owes, at that quarter's rate, and never past the
    ceiling.
11. One employer's rates never change another's figures, and are never shown to another.
12. An employer owes at least one tax in every filed quarter, even when changes and filings arrive
    at once.
13. Correcting a date never changes who was paid, or how much.
14. The date that a run was submitted with is never lost.
15. A refused correction saves nothing.
16. Nothing that an account does can keep the admin from revoking or replacing its token.
17. Once a token is revoked or replaced, no new request is accepted with it.
18. A year's totals show each of the employer's taxes, whether or not anyone was paid.

## Other rules
- A tax applies to `all` employers or to those `assigned` it, and that can change at any time. If
  `applies_to` is left out, a new tax gets `all` and an existing one keeps its value. Null gets 400.
- An employer's rate for a tax in a quarter is its own, `"standard"` (the tax's, even if that's
  corrected later) or `"exempt"`. With none set, it's standard for an `all` tax and otherwise exempt.
  Rates cover all of its employees and every kind of pay, and don't carry over to the next year.
- An exempt quarter has no wages for that tax, and doesn't use up its ceiling. A rate of 0 still
  reports wages and uses it up.
- An employer's taxes for a year are those that it owes in any quarter, and those in its filings or
  statements, even if they've been amended to zero. Its totals, reconciliation and new statements
  show just those.
- A change to rates or to `applies_to` is a correction like any other. One to an employer's rates
  puts no other on the reviewers' list, even for a moment.
- A change to a tax or to rates, or the removal of either, gets 409 `year_has_filings` if it would
  leave an employer owing no tax in a filed quarter. Otherwise it gets 409 `too_many_taxes` if it
  would pass a limit on taxes. Nothing of it is saved.
- Filed figures are worked out here, from the pay runs. The service sends nothing to an agency, and
  can't import a filing that was made elsewhere.
- If a ceiling is lowered after filing, the old figures stand above it until they're amended. Nothing
  else can be filed for that year, or released for that employee, in the meantime.
- Specialists file quarters and amendments, and reviewers release statements. The admin is trusted
  with everyone's tokens, and so could do both.
- Revoking or replacing a token takes under two seconds, whatever that account is doing. A request
  that's already under way with it may finish or be refused, and is saved whole or not at all.
- Employees, pay runs, checks and filings take their ids from counters that all employers share. The
  gaps in an employer's ids show how many the others have added, but not whose, or any amount.
- Wages belong to the quarter of their pay date, which runs from 2000 to today. Dates go by UTC.
- A voided check leaves the quarter in which it was paid. A void can't be undone, so pay it again.
- A run's date can be corrected any number of times, to any other pay date, even in another year.
  Its wages then count as paid on that date. It keeps its id, reference, kind, submitter and checks,
  and a voided check stays voided. The date that it already has gets 409 `same_date`.
- A corrected run shows `first_paid_on`, and who made the latest correction, when and why, even if
  it's back on its first date. Earlier corrections aren't kept.
- A run that's corrected to another year takes all of its checks, even voided ones, and has to fit
  that year's limits as a new run would. Otherwise it gets 409 `too_many_checks`, `wages_too_high` or
  `too_many_paid`.
- A year's people are those who have a check in it, even a voided one, and those in its filings or
  statements, even if they've been amended to zero. Its reconciliation lists just those.
- A pay run has at most one check for each employee, and a check is more than zero.
- Tax is rounded for each employee, tax and quarter, with half a cent going up. So a statement's
  tax can be up to two cents from the rate times the year's taxable wages.
- Each employer has its own ceiling for each employee. Wages above it are still reported, so a
  change to them needs an amendment even though the tax is the same.
- A year's quarters are filed in order from the first, even those with no pay. One in which the
  employer owes no tax gets 409 `no_taxes`, before any other conflict, so the later ones can't be
  filed either. A client that joins in July can stay liable for a tax from January, and file the
  first two quarters empty, which uses up no ceiling.
- A quarter can be filed, and counts as unfiled, only once its last day is over.
- A year's drafted amendments are filed all together. Each quarter numbers its own from 1.
- A draft that has changed since it was read is refused.
- A tax's code has up to 40 lower-case letters, digits and hyphens, and its rate six places.
- A tax can be corrected at any time. It can be removed until it's in anyone's filing or statement,
  and its employers' rates go with it. After that, make it `assigned`, delete its rates and amend,
  which takes it to zero.
- A statement is held if any of that employee's quarters differs, even if the year's total doesn't.
- A released statement stays as it is. After a correction and its amendments, a reviewer releases
  another with the next number. Someone with no pay and no earlier statement gets none.
- In comparing a statement, a missing entry equals one of zeros. Whether someone needs a statement
  goes by their pay, even if it's all exempt.
- While an employer has no taxes in a year, everyone with a check in it is shown as `not_released`.
- Once a year's four quarters are filed, its `unreleased_statements` counts the employees who are
  `not_released`, held or not, and the year is listed while there are any. Until then it's 0.
- For a moment after a change, or the filing of a fourth quarter, the reviewers' list shows the year
  with null for `draft_lines`, `outdated_statements` and `unreleased_statements`, even if it turns
  out to have no differences.
- A year isn't on the reviewers' list if it has no filing and all of its checks are voided.
- An employee's reference is unique for its employer, and so is a pay run's. Case matters. Employees,
  employers and accounts can't be renamed or deleted.
- Limits: 50,000 employees for an employer, counting those who have left; a million checks for an
  employer in a year; 200 taxes in a year, of which 20 can be `all`; 20 taxes for an employer in a
  year; and 1,000,000,000.00 in wages for an employee in a year.
- All of a year's people count toward its 5,000, even if their checks are voided, or they were filed
  there and their checks have since left. A pay run that would pass that gets 409 `too_many_paid`, and
  nothing of it is saved. Any other refusal comes first, so one with over 5,000 checks gets 400.
- Writes to one employer's year, including its rates, take turns, and a change to a tax waits for
  filings under way. A correction to a run's date takes its turn in both years, and with voids in
  that run. One that has waited 10 s for a turn gets 503, and can be sent again.
- A very large employer may delay the others by a few seconds. Their filings and changes to rates
  wait up to 6 s behind the largest amendment, even while changes to taxes are waiting.
- A change to a tax that's waiting holds up that year's other writes, so every 1.5 s it lets them go
  ahead. It gets through among small filings, and may get 503 behind a large one, or behind several
  of the largest pay runs that are queued for one employer's year.
- An employer, over all of its accounts, can have six requests open at once on each copy of the
  server. So can each member of staff. Another gets 429, and can be sent again.
