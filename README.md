# Payroll filing corrections

An HTTP service on Postgres that matches pay runs to quarterly filings and annual statements. After
a late bonus, a voided check, or a correction to a pay run's date, a tax or an employer's own rates,
it recalculates the year and drafts an amendment for every filed quarter that changes, including
later ones where a wage ceiling now comes sooner. Filed figures are worked out here, from the pay
runs. The service sends nothing to an agency, and can't import a filing that was made elsewhere.

## Running it
Postgres 14 or later has to be installed.

    export ADMIN_TOKEN=$(openssl rand -hex 16)
    stet run        # serves http://127.0.0.1:8080, on a development database
    stet release    # builds it into out/, to run on the Postgres that DATABASE_URL names

`HOST` and `PORT` say where it listens, and `HOSTS` which names it answers to. Several copies can
share a database. Stop the old copies before an upgrade, since one that kept running could file
figures by the old rules. If the old build has no `applies_to`, the new one's first start reads every
filed line once. A build that can't correct dates won't start again once a later one has.

Each copy has 16 connections to the database, and lets a caller have six requests open at once. So
three busy callers together can still take all of the connections, and make everyone else wait,
even the admin.

## A year, from start to finish
Run this on an empty database, in a shell that has the same `ADMIN_TOKEN`.

```sh
call() { curl -s -w '\n' -H "Authorization: Bearer $1" -X "$2" "127.0.0.1:8080$3" ${4:+--json "$4"}; }
field() { sed -E "s/.*\"$1\":\"?([^\",}]*).*/\1/"; }
account() {
  id=$(call "$ADMIN_TOKEN" POST /accounts "$1" | field id)
  call "$ADMIN_TOKEN" POST "/accounts/$id/token" | field token
}

call "$ADMIN_TOKEN" POST /employers '{"name":"Acme"}'
acme=$(account '{"name":"Al","role":"employer","employer_id":1}')
specialist=$(account '{"name":"Sam","role":"specialist"}')
reviewer=$(account '{"name":"Rita","role":"reviewer"}')
year=/employers/1/years/2026

# Ann earns 3,000 a quarter, so she reaches the ceiling of 7,000 in the third.
call "$specialist" PUT /years/2026/taxes/futa '{"name":"FUTA","rate":0.006,"ceiling":7000}'
call "$acme" POST /employers/1/employees '{"reference":"E1","name":"Ann"}'
for month in 03 06 09 12; do
  call "$acme" POST /employers/1/pay-runs '{"reference":"'$month'","kind":"regular",
    "paid_on":"2026-'$month'-30","checks":[{"employee_id":1,"gross":3000}]}'
done
for quarter in 1 2 3 4; do call "$specialist" POST $year/filings '{"quarter":'$quarter'}'; done

# A February bonus turns up. The draft amends the first and third quarters, and her statement waits.
call "$acme" POST /employers/1/pay-runs '{"reference":"late","kind":"bonus",
  "paid_on":"2026-02-14","checks":[{"employee_id":1,"gross":500}]}'
call "$specialist" GET $year/draft
call "$reviewer" GET /differences
call "$reviewer" POST $year/statements

# Once the amendments are filed, the statement is released and everything agrees.
fingerprint=$(call "$specialist" GET $year/draft | field fingerprint)
call "$specialist" POST $year/amendments '{"fingerprint":"'$fingerprint'","reason":"Late bonus"}'
call "$reviewer" POST $year/statements
call "$reviewer" GET $year/reconciliation
```

Quarters are filed in order from the first, and an employer has to owe a tax in each. So for a client
that joins in July, don't exempt the first two quarters from everything. Leave it liable for a tax
from January, and file those two empty, which uses up no ceiling.

## Routes
`E` stands for `/employers/:employer_id`, and `Y` for `E/years/:year`. Staff (the admin, specialists
and reviewers) can read everything under `E`, and an employer can read its own.

| Route | Who | What it takes or gives |
|-|-|-|
| `POST /employers` | admin | `name`. Staff can `GET` the list |
| `GET, POST /accounts` | admin | `name`, `role`, and for an employer `employer_id` |
| `POST, DELETE /accounts/:id/token` | admin | Replaces or revokes its token, without waiting for requests that are under way |
| `GET /years/:year/taxes` | any account | Each tax, with its `applies_to` and the `id` that figures refer to |
| `PUT, DELETE /years/:year/taxes/:code` | specialist | `name`, `rate` (6.2% is `0.062`) and `ceiling`, which may be null. `applies_to` is `all` or `assigned`, and may be left out |
| `PUT, DELETE Y/taxes/:code` | specialist | `rates`, with one for each quarter: a rate, `"standard"` or `"exempt"`. With none, an `all` tax is standard and an `assigned` one exempt |
| `GET Y/taxes` | | The employer's taxes, and any other for which it has rates. Each has its `id`, `code`, `name`, `ceiling` and `rates` |
| `POST E/employees` | employer, specialist | `reference` and `name`. An employer can have 50,000 |
| `POST E/pay-runs` | employer, specialist | `reference`, `kind` (`regular` or `bonus`), `paid_on` and `checks`. Up to 5,000 people can be paid in a year |
| `POST E/pay-runs/:id/date` | employer, specialist | `paid_on` and `reason`. Corrects the run's date, even to another year if it fits that year's limits. The run then also shows `first_paid_on`, `date_changed_by`, `date_changed_at` and `date_change_reason` |
| `POST E/checks/:id/void` | employer, specialist | `reason` |
| `GET E/employees`, `E/pay-runs`, `E/checks` | | Checks can be filtered by `employee_id` or `pay_run_id` |
| `GET Y/quarters` | | The totals for each of the employer's taxes, as `due` from the pay runs and as `filed`, even if nobody was paid |
| `POST Y/filings` | specialist | `quarter`. Files it as number 0 |
| `GET Y/draft` | | The amendments that are needed, and their `fingerprint` |
| `POST Y/amendments` | specialist | `fingerprint` and `reason`. Files the whole draft |
| `GET Y/filings`, `E/filings/:id/lines` | | What was filed. A line has one employee's figures for one tax, `before` and `after` |
| `POST Y/statements` | reviewer | Releases all that it can, and lists the employees `released` and `held` |
| `GET Y/statements`, `Y/reconciliation` | | The second says whether each employee `agrees`. Both take `employee_id` |
| `GET /differences` | staff | Each employer's year that has `draft_lines`, `unfiled_quarters`, `outdated_statements` or `unreleased_statements`. It takes `year` |

Amounts are exact JSON numbers with two places. A list takes `limit`, and its `next` is the next
page's `after`. A write that's repeated within a day with the same `Idempotency-Key` header gets the
first reply, except that a token is always new.
A refusal is `{"error": …}`, with a `code` if a client might act on it. NOTES.md has the finer rules.

## What's proved, and what's only tested
The numbers in brackets are the rules in NOTES.md.

**Proved of the calculation, for any pay, rates and ceilings.**
- A quarter's rate is the employer's own, the tax's, or exempt, as its rates say. With none set, it's
  the tax's for an `all` tax, and an `assigned` one comes to nothing. A year is only worked out with
  taxes that the employer owes or has on file. (2)
- An exempt quarter's figures are zero, and its pay changes no other's. Any other quarter reports all
  of its pay, and its tax is right to the nearest cent at that quarter's rate. (2)
- By the end of each quarter, the wages reported so far have been taxed up to the ceiling and never
  past it. Pay never changes an earlier quarter. (2)
- A draft has one line for each employee and tax whose figures in a filed quarter have changed, and
  no other. An unchanged quarter gets no amendment. (3)
- A quarter is cleared for filing just when it's next, it has ended, and the earlier ones need no
  amendment. Filing it keeps each employee within the ceiling. (2)
- Someone who needs a statement is cleared for one just when four quarters are filed and none of
  theirs differs. It equals their amended total to the cent. (4)
- A statement is `current` just when it equals the pay runs, with a missing entry taken as zeros. An
  employee `agrees` just when four quarters are filed, none of theirs differs, and their latest
  statement is the total, or they have neither pay nor a statement. Nobody is cleared for the same
  figures twice in a row.
- A recalculated year's `draft_lines` is zero just when no filed figure differs, even one that changes
  no tax. Its `outdated_statements` is zero just when there are none. Above zero, those two numbers
  are only tested. (6)
- Its `unreleased_statements` is 0 until four quarters are filed, and then it's everyone who has pay
  and no statement. From then on, those three counts are all zero just when everyone `agrees`. (6)

These take the year as it was read. That it was read rightly, with everyone in it and all of each
person's taxes together, is only tested.

**Proved of every route, including any that's added later.**
- Nothing is filed or released without first locking that year's taxes and that employer's year, and
  then reading the year. A filing is exactly its quarter's differences, and a statement is that
  employee's four amended quarters. (3, 4)
- No check is added or voided without locking an employer's year and, if the quarter is filed,
  telling the reviewers' list. That it's the check's own year and quarter is only tested. (6)
- No date is corrected without locking the run and both years. The list is told of the quarter that
  the run leaves and the one that it enters, if they're filed. (6)
- No request locks an employer's year after a later year, so corrections that cross take their turns
  in the same order. That they're then prompt is only tested (test/crossing_dates.py).
- No tax changes without locking that year's taxes and telling the list, and no rates are set or
  deleted without doing so for that employer's year. Only setting or removing a tax sends every
  employer to be recalculated. (6)
- Only submitting a run or voiding a check can write to a check, so correcting a date can't. (10)
- When a route asks whether a quarter is cleared for filing, it goes by today's date in UTC.

**Proved of today's routes.**
- Filing a draft leaves out no changed quarter. (3)
- A quarter is only filed if the employer owes a tax in it, and filing the fourth tells the reviewers'
  list. (6, 9)
- A void locks a run's date before it tells the list which quarter has changed. (6)
- Correcting a date to another year calls the check of that year's limits. That a run which doesn't
  fit is refused is only tested.
- A year's totals list just the taxes that were found to be the employer's, even if nobody was paid.
  Their figures are only tested. (12)
- In the table of roles, an employer can only submit pay, and no role can both file and release.

**The proofs stop at the SQL.** They know which functions are called, and not what a statement reads,
writes or locks. Nor do they show that a route, even one of today's, asks whether a quarter is cleared
before filing it, or leaves pay alone between reading a year and filing it. A later route could also
file part of a draft.

**Checked at run time.** The database refuses any write, from any program, that would break these:
- Filings and statements are never changed or deleted, and a check can only be voided. (1, 5)
- Only a pay run's date can change, and the one that it was submitted with is kept. (10)
- Quarters are filed in order. Amendments and statements are numbered without gaps, and no amendment
  is empty. Each line starts from what was on file. (1)
- No filing leaves anyone over a ceiling, or with more tax than taxable wages, or more of those than
  wages. A tax stays in its year. (2)
- A new statement equals the amended quarters. (4)
- An employer owes a tax in every filed quarter. That a change which would break that gets
  `year_has_filings`, even if it races a filing or another change, is only tested. (9)
- A tax that's in an employer's filing or statement is recorded as on file for it, for good.
- An employer uses a pay run's reference once, and a run has at most one check for an employee. (5)
- Whoever has a check in a year is recorded as its payee, for as long as they have one there or are
  in its filings or statements. The reconciliation lists those.
- An employer has at most 5,000 payees in a year. That a pay run or a correction which would pass
  that gets `too_many_paid`, even if it races another, is only tested. (8)

The server also answers 500 for a year that has figures on file for a tax or an employee that the
year doesn't have.

**Only tested.**
- Reading and saving a year, with voided checks left out (5), the reviewers' list itself (6),
  and the totals. So are finding an employer's rates and leaving out none of its taxes (2, 7), and
  that a release gives statements to just those who are cleared. src/model.tests compares these with
  a plain model of two employers, two years and three taxes, and src/states.tests has worked examples.
- That a corrected run's wages count on its new date, in its own year or another, what it then shows,
  and that a refused correction saves nothing (10). Those are in src/dates.tests, and the model moves
  runs too.
- The limits on taxes, even for changes that race (src/tax_limits.tests), and on a year's checks and wages
  (src/pay_runs.tests and dates.tests).
- That years which an older build filed come to have their unreleased and outdated statements counted
  afresh (src/differences.tests), and that its taxes apply to all (src/taxes.tests).
- That a quarter which isn't cleared is refused, and that the reviewers' list counts one as unfiled
  from the second that it ends, and no sooner (src/filings.tests).
- That a draft which has changed since it was read is refused.
- That a mistake which is taken back before it's filed leaves nothing to do, and that a filed tax
  comes to zero if the refusal to remove it is followed (src/mistakes.tests).
- That one year never shows in another (src/years.tests).
- That the locks make a request wait (src/locks.tests), and requests that race or crash.
- That a change to a tax which is waiting doesn't hold up small employers for 6 s, and gets through
  among them (test/waiting_tax.py).
- That a token can be revoked or replaced in the middle of any of its writes, and is refused from then
  on (11). That's in src/revoking.tests, and test/busy_token.py times it among large pay runs.
- That one caller's requests can't take all of the database's connections (src/locks.tests).
- Which role may use each route, and keeping employers apart (7). src/privacy.tests compares all
  that an employer is sent under two different payrolls for another, and with and without another's
  rates. It doesn't compare timing, and both payrolls have as many employees and checks, since ids
  give those numbers away (see NOTES.md).

**At its largest,** a year pays 5,000 of 50,000 employees, and has 20 of 200 taxes and a million
checks. On four cores, a pay run took under 1 s, correcting its date up to 2 s, the draft 2 to 3 s,
filing a quarter 7 to 11 s, and amending all 400,000 lines 25 to 60 s. slow/largest_year.sh runs
that. It slows as amendments pile up: after three or four such, the draft and the next one took
about twice as long. test/new_year.py and cached_plans.py time a large year when Postgres has little
to plan by, and scattered_year.py compares it with one whose employer has only 5,000 employees.
moved_runs.py corrects a run from year to year. Adding or removing a tax, or changing whom it
applies to, is checked against every employer, which took about 1 s for 20,000 that had filed
(many_employers.py). Those five need `psql`.

## The code
src/calculation.stet, liability.stet, book.stet, statement_rules.stet and outstanding.stet have the
rules, and use no database. loader.stet loads a year, access.stet says who may reach which rows,
locks.stet how writers take turns, tax_limits.stet when a change to a tax or to rates is refused, and
database.stet has the tables. summary.stet and summary_job.stet keep the reviewers' list up to date.
main.stet has the claims about every route. Most other modules have the routes that they're named for.
