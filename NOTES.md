# Notes

## Open questions about the spec
- **May an employer learn how busy the others are?** Here it can. Employees, pay runs, checks and
  filings take their ids from counters that all employers share, so the gaps in its own ids show how
  many the others have added between them. They don't show whose, or any amount. Hiding that would
  change the API's ids.
- **Does every tax apply to every employer?** Here it does. The spec names no states, no rates of
  an employer's own, and no wages that are exempt from one tax.
- **Where do filed figures come from?** The service works them out from the pay runs when a
  specialist files a quarter. It sends nothing to an agency, and can't import a filing that was
  made elsewhere.
- **What if a ceiling is lowered after filing?** "Filed figures change only through amendments"
  wins: the old figures stand, above the new ceiling, until the drafted amendments are filed.
  Nothing else can be filed for that year, or released for that employee, in the meantime.
- **Who files, and who releases statements?** Specialists file quarters and amendments, and
  reviewers release statements, so that each takes two accounts. The admin can issue a token for any
  account, and so could do both, under other people's names.
- **Is a statement that was never released a difference?** Here it isn't. Once its quarters are
  right, an employer leaves the reviewers' list even if someone still has no statement, as when a
  late bonus is their only pay that year. Only the reconciliation shows it. The list could count
  those too, and would then show every employer until its statements are out.
- **Should people who have left count toward the 5,000 employees?** Here they do, for good, so an
  employer with high turnover will one day be unable to add anyone. The limit could be on those who
  are paid in one year.
- **May a very large employer delay the others by a few seconds?** Here it can, in two ways. The
  database checks one filing at a time at commit, so others' filings wait up to 6 s behind the largest
  amendment. Ending that would take hand-written triggers in place of two of the database's rules.
  And a change to a tax can hold up that year's pay runs while it waits for one employer's
  recalculation, which was 3 s at the largest.

## Rules that must always hold
1. What was filed changes only through a numbered amendment.
2. Nobody is taxed on more than the yearly ceiling, in a draft or in what gets filed.
3. Every filed quarter whose figures a correction changes gets an amendment, and no other does.
4. An annual statement is released only when it equals the amended quarters to the cent.
5. No check is counted twice, and a voided one isn't counted at all.
6. Reviewers see every employer that still has unfiled differences.
7. An employer never sees or changes another employer's payroll.

## Other rules
- Wages belong to the quarter of their pay date, which runs from 2000 to today. Dates go by UTC.
- A voided check leaves the quarter in which it was paid. A void can't be undone, so pay it again.
- A pay run has at most one check for each employee, and a check is more than zero.
- Tax is rounded for each employee, tax and quarter, with half a cent going up. So a statement's
  tax can be up to two cents from the rate times the year's taxable wages.
- Each employer has its own ceiling for each employee. Wages above it are still reported, so a
  change to them needs an amendment even though the tax is the same.
- A year's quarters are filed in order from the first, even those with no pay, and only once the
  year has a tax.
- A year's drafted amendments are filed all together. Each quarter numbers its own from 1.
- A draft that has changed since it was read is refused.
- A tax's code has up to 40 lower-case letters, digits and hyphens, and its rate six places.
- A tax can be corrected at any time. It can be removed until it's in anyone's filing or statement,
  though a year that has filings keeps at least one. After that, set its rate and ceiling to 0. Its
  wages are still reported.
- A statement is held if any of that employee's quarters differs, even if the year's total doesn't.
- A released statement stays as it is. After a correction and its amendments, a reviewer releases
  another with the next number. Someone with no wages and no earlier statement gets none.
- Until a year has a tax, everyone with a check in it is shown as `not_released`.
- For a moment after a change, the reviewers' list shows the year with null counts, even if it
  turns out to have no differences.
- A year isn't on the reviewers' list if it has no filing and all of its checks are voided.
- An employee's reference is unique for its employer, and so is a pay run's. Case matters. Employees,
  employers and accounts can't be renamed or deleted.
- Limits: 5,000 employees for an employer, counting those who have left; a million checks for an
  employer in a year; 20 taxes in a year; and 1,000,000,000.00 in wages for an employee in a year.
- Writes to one employer's year take turns, and a change to a tax waits for filings under way. One
  that has waited 10 s gets 503, and can be sent again.
- An employer, over all of its accounts, can have six requests open at once on each copy of the
  server. So can each member of staff. Another gets 429, and can be sent again.
