# Notes

## Open questions about the spec
- **Does every tax apply to every employer?** Here it does. The spec names no states, no rates of
  an employer's own, and no wages that are exempt from one tax.
- **Where do filed figures come from?** The service works them out from the pay runs when a
  specialist files a quarter. It sends nothing to an agency, and can't import a filing that was
  made elsewhere.
- **What if a ceiling is lowered after filing?** "Filed figures change only through amendments"
  wins: the old figures stand, above the new ceiling, until the drafted amendments are filed.
  Nothing else can be filed for that year, or released for that employee, in the meantime.
- **Who files, and who releases statements?** Specialists file quarters and amendments, and
  reviewers release statements, so that each takes two people.

## Rules that must always hold
1. What was filed changes only through a numbered amendment.
2. Nobody is taxed on more than the yearly ceiling, in a draft or in what gets filed.
3. Every filed quarter whose figures a correction changes gets an amendment, and no other does.
4. An annual statement is released only when it equals the amended quarters to the cent.
5. No check is counted twice, and a voided one isn't counted at all.
6. Reviewers see every employer that still has unfiled differences.
7. An employer never sees or changes another employer's payroll.
