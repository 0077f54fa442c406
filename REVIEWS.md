# Reviews
Nothing below is still open. The three bugs are fixed, and on each of the questions the owner chose to
keep the rule as it was.

## 2027-01-07, second review, at a050f47
I found one bug that matters, in revoking a token, and one minor one. I found no miscalculated figure,
lost data, panic, or leak between employers. The first review's bug, below, is still open.

### Bug 1: whoever holds a token can keep the admin from revoking it
**Input.** Acme has 5,000 employees, and one check in 2020. Six clients share its account's token, one
for each year from 2021 to 2026. Each submits pay runs for everyone, dated 1 March of its year and with
new references, one after another. That's within the six requests that an employer may have open. A
second later, the admin sends `DELETE /accounts/2/token`, and then `POST /accounts/2/token`.

**The right answer.** 204 within a few seconds, and then 401 for that token. README.md says that this
route revokes it, and an account can't be deleted, so there's no other way to shut out a stolen token.

**What it did.** Each of the admin's requests waited 30 s and got 503 "it can't be done now". In that
minute the token saved over 650 more runs, or 3 million checks, which can't be deleted. Afterward it
voided the 2020 check, with 200. Once the clients had stopped, revoking it worked at once.

That happened in all four tries, and in one with three clients. With 500 employees it happened in two
of three, and with 50, revoking took 26 s. With all six clients in one year, it was prompt.

**One honest request is enough, too.** A specialist files an amendment of 400,000 lines, and 4 s later
the admin revokes that specialist's token. That got 503 after 10 s, both times that I tried it. The
token then filed another employer's amendment, with 201.

### Bug 2 (minor): others wait longer behind a large amendment than NOTES.md allows
**Input.** Acme's amendment of 400,000 lines for 2026 begins. After 1 s, a specialist adds an
`assigned` tax to 2026. Half a second later, another files an amendment for an employer of five people,
and sets a second small employer's rates.

**The right answer.** NOTES.md says that other employers' filings and changes to rates "wait up to 6 s
behind the largest amendment". With no change to a tax, changes to rates waited 3.3 s at most.

**What it did.** Both waited 9.5 s, and then succeeded. The tax got 503 after 10 s, as NOTES.md allows.

### For the owner to decide
NOTES.md or README.md already gives each of these, and I tried them.
- **An employee can't be renamed, and one who's entered twice gets two ceilings.** Ann was entered as
  `E1` and as `e1`, and paid 7,000 under each. That filed 14,000 as taxable under a ceiling of 7,000,
  and after the release Acme was off the reviewers' list. Putting it right means voiding each check and
  paying it again. Should references ignore case, and should a name be correctable?
- **A copy that's left running during an upgrade files wrong figures, and the list doesn't show them.**
  A copy built at abb1821 charged Acme 90 for an `assigned` tax that it didn't owe. The new build's
  draft had a line to take that back, while the reviewers' list said `draft_lines` 0. Only a sentence
  in README.md prevents this. Should an old copy's writes be refused?
- **Three busy employers stall everyone.** Each sent six pay runs while its own large amendment was
  being filed. A fourth employer then waited 9 s for its list of employees, while `/healthz` answered
  200 at once. Of the 18 runs, 15 got 503, and seven of those waited 20 s for it.

### What I tried
- Upgrading databases that builds from 945be51, abb1821 and f83a107 had filled at random. Every list,
  total and draft was the same afterward, the reviewers' list was right, and the old builds wouldn't
  start again. A database that went through `pg_dump` and `pg_restore` was the same too.
- Cutting 788 database connections, and freezing one of two copies twice, during about 11,000 requests.
  Writes were retried under their `Idempotency-Key`, and each was saved once. There were 503s and no
  500s, and the wages and the list's `draft_lines` were right.
- Repeats after things had changed. A refused write is run afresh, and a repeated `PUT` of a tax that
  has since been removed gets 409 `already_done`. README.md mentions neither, and neither does harm.
- Two years of a million checks and 20 taxes, beside 10,000 small employers with three filed years
  each. A pay run took under 1 s, a quarter 5 to 8 s, and the amendment 20 s. The check after the
  millionth was refused, and so was moving a run into a full year. A corrected tax was recalculated for
  the 10,000 in 7 s. I loaded the small employers' history by SQL.
- A large new employer that Postgres's statistics don't know of, a large release after small ones,
  changes to taxes with 16 large employers, and four large amendments at once on one core. No request
  took over 30 s, and none was refused.
- Correcting a run's date during 5,000 voids in it, a run dated today, and rates such as `1e-6` and `-0`.

## 2027-01-07, at 15133c3
I found one minor bug, in the advice that a refusal gives. I found no miscalculated figure, lost data,
panic, or leak between employers.

### Bug: the refusal to remove a tax gives advice that leaves its wages on file
**Input.** 2023 has `futa`, and a tax `oops` (0.01, ceiling 7,000) that was entered by mistake. Acme
pays Ann 3,000 on 30 March, and files four quarters. A specialist sends
`DELETE /years/2023/taxes/oops`, and does what the refusal says. A reviewer then releases statements.

**The right answer.** A 409 whose advice takes the tax to zero, since nobody ever owed it. NOTES.md
has those steps: make it `assigned`, delete its rates and amend. They gave Ann 0 / 0 / 0 in wages,
taxable wages and tax.

**What it did.** The 409 says "that tax is on file, so set its rate and ceiling to 0 and amend". After
that, the first quarter and Ann's released statement have 3,000 / 0 / 0 for `oops`, and she `agrees`.
Putting that right took another amendment and a second statement.

### For the owner to decide
NOTES.md or README.md already gives each of these, and I tried them.
- **A second correction to a date erases the record of the one before.** Acme moved a run from
  30 March to 2 April, and that was amended. A specialist then moved it to 3 April. No route now shows
  that it was Acme who moved it to another quarter, or Acme's reason. Should every correction be kept?
- **People who were filed in the wrong year still take up its places** (the open question in
  NOTES.md). A run for 3,000 people was filed in 2023, moved to 2022, and amended to zero. A real 2023
  run for 2,001 others then got `too_many_paid`, and there's no way to free the places.
- **A large year keeps slowing as it's amended.** With 5,000 people and 20 taxes, eight amendments of
  every line took the draft from 2 s to 8 s, and a release from 8 s to 20 s. Voids that were sent a
  second apart then waited 5 s each. Nothing was refused, but a write that waits 10 s gets 503.

### What I tried
- A separate model in Python, compared with the drafts, filed lines, totals, reconciliations and
  reviewers' list, page by page. It ran about 34,000 random requests on two copies of the server, most
  of them eight at a time: taxes, rates, runs, voids, corrected dates within and between years,
  filings, amendments and releases. Everything matched, and no request got a 5xx.
- The edges of amounts, rates, dates, ids and paging, odd text, and repeated or unknown fields.
- Strangers, another employer's ids under either path, and repeats under an `Idempotency-Key`.
- A year of 5,000 people, 20 taxes and 265,000 checks: 600 voids, moving a whole run, and moves that
  would pass 5,000 people. I didn't run a million checks.
- Killing the server during an amendment of 160,300 lines. Nothing was saved, and two retries filed
  it once.
- Correcting a tax that 3,000 employers had filed. All were recalculated within 3 s.
- Changing, deleting and truncating filed rows, checks, payees and first dates in plain SQL. The
  database refused each. It does let plain SQL add a check to an old run, which README.md doesn't
  rule out.
