# Reviews

## 2027-01-07, at 15133c3
I found one minor bug, in the advice that a refusal gives. I found no miscalculated figure, lost data,
panic, or leak between employers.

### Bug: the refusal to remove a tax gives advice that leaves its wages on file
**Input.** 2023 has `futa`, and a tax `oops` (0.01, ceiling 7,000) that was entered by mistake. Acme
pays Ann 3,000 on 30 March, and files four quarters. A specialist sends
`DELETE /years/2023/taxes/oops`, and does what the refusal says. A reviewer then releases statements.

**The right answer.** A 409 whose advice takes the tax to zero, since nobody ever owed it. NOTES.md
has those steps: make it `assigned`, delete its rates and amend. They gave Ann 0 / 0 / 0 in wages,
taxable wages and tax.

**What it did.** The 409 says "that tax is on file, so set its rate and ceiling to 0 and amend". After
that, the first quarter and Ann's released statement have 3,000 / 0 / 0 for `oops`, and she `agrees`.
Putting that right took another amendment and a second statement.

### For the owner to decide
NOTES.md or README.md already gives each of these, and I tried them.
- **A second correction to a date erases the record of the one before.** Acme moved a run from
  30 March to 2 April, and that was amended. A specialist then moved it to 3 April. No route now shows
  that it was Acme who moved it to another quarter, or Acme's reason. Should every correction be kept?
- **People who were filed in the wrong year still take up its places** (the open question in
  NOTES.md). A run for 3,000 people was filed in 2023, moved to 2022, and amended to zero. A real 2023
  run for 2,001 others then got `too_many_paid`, and there's no way to free the places.
- **A large year keeps slowing as it's amended.** With 5,000 people and 20 taxes, eight amendments of
  every line took the draft from 2 s to 8 s, and a release from 8 s to 20 s. Voids that were sent a
  second apart then waited 5 s each. Nothing was refused, but a write that waits 10 s gets 503.

### What I tried
- A separate model in Python, compared with the drafts, filed lines, totals, reconciliations and
  reviewers' list, page by page. It ran about 34,000 random requests on two copies of the server, most
  of them eight at a time: taxes, rates, runs, voids, corrected dates within and between years,
  filings, amendments and releases. Everything matched, and no request got a 5xx.
- The edges of amounts, rates, dates, ids and paging, odd text, and repeated or unknown fields.
- Strangers, another employer's ids under either path, and repeats under an `Idempotency-Key`.
- A year of 5,000 people, 20 taxes and 265,000 checks: 600 voids, moving a whole run, and moves that
  would pass 5,000 people. I didn't run a million checks.
- Killing the server during an amendment of 160,300 lines. Nothing was saved, and two retries filed
  it once.
- Correcting a tax that 3,000 employers had filed. All were recalculated within 3 s.
- Changing, deleting and truncating filed rows, checks, payees and first dates in plain SQL. The
  database refused each. It does let plain SQL add a check to an old run, which README.md doesn't
  rule out.
