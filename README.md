# Payroll filing corrections

A payroll provider reports each employee's wages and taxes every quarter, and gives them a statement
for the year. This HTTP service works those figures out from the pay runs, and keeps all three in
agreement when something is corrected later. That may be a late bonus, a voided check, or a change to
a pay run's date, a tax or an employer's own rates.

The hard part is the *wage ceiling*. Many taxes apply only to the first part of what an employee earns
in a year, such as the first 7,000. So a forgotten February bonus changes the first quarter, and also
the later quarter in which the ceiling is now reached sooner. The service recalculates the year, and
drafts an amendment for every filed quarter that changes.

Employers submit pay. The provider's specialists enter the taxes, and file quarters and amendments.
Its reviewers see who has something left to do, and release the statements. An admin adds employers
and accounts. The service sends nothing to an agency, and can't import a filing that was made elsewhere.

## Correcting a year
You need Postgres 14 or later installed, and curl. This starts the server in the background, on a
development database of its own. Wait until it says that it's listening.

    export ADMIN_TOKEN=$(openssl rand -hex 16)
    stet run &

Run the rest in the same shell. It needs that database to be empty, as it is the first time. Lines
that begin with `#>` are the replies, with `…` for what's left out.

First add an employer and three accounts, and enter a tax of 0.6% with a ceiling of 7,000. Ann earns
3,000 a quarter, so she reaches the ceiling in the third. All four quarters are then filed.

```sh
call() { curl -s -w '\n' -H "Authorization: Bearer $1" -X "$2" "127.0.0.1:8080$3" ${4:+--json "$4"}; }
field() { sed -E "s/.*\"$1\":\"?([^\",}]*).*/\1/"; }
account() {
  id=$(call "$ADMIN_TOKEN" POST /accounts "$1" | field id)
  call "$ADMIN_TOKEN" POST "/accounts/$id/token" | field token
}

call "$ADMIN_TOKEN" POST /employers '{"name":"Acme"}'
#> {"id":1,"name":"Acme"}
acme=$(account '{"name":"Al","role":"employer","employer_id":1}')
specialist=$(account '{"name":"Sam","role":"specialist"}')
reviewer=$(account '{"name":"Rita","role":"reviewer"}')
year=/employers/1/years/2026

call "$specialist" PUT /years/2026/taxes/futa '{"name":"FUTA","rate":0.006,"ceiling":7000}'
#> {"id":1,"year":2026,"code":"futa",…}
call "$acme" POST /employers/1/employees '{"reference":"E1","name":"Ann"}'
#> {"id":1,"reference":"E1","name":"Ann"}
for month in 03 06 09 12; do
  call "$acme" POST /employers/1/pay-runs '{"reference":"'$month'","kind":"regular",
    "paid_on":"2026-'$month'-30","checks":[{"employee_id":1,"gross":3000}]}'
done > /dev/null
for quarter in 1 2 3 4; do call "$specialist" POST $year/filings '{"quarter":'$quarter'}'; done > /dev/null
```

A February bonus of 500 turns up. The draft adds it to the first quarter, and takes 500 of taxable
wages out of the third. The second and the fourth need no amendment.

```sh
call "$acme" POST /employers/1/pay-runs '{"reference":"late","kind":"bonus",
  "paid_on":"2026-02-14","checks":[{"employee_id":1,"gross":500}]}' > /dev/null
call "$specialist" GET $year/draft
#> {"fingerprint":"…","amendments":[
#>   {"quarter":1,"number":1,…,"lines":[{"employee_id":1,"tax_id":1,
#>     "before":{"wages":3000.00,"taxable":3000.00,"tax":18.00},
#>     "after":{"wages":3500.00,"taxable":3500.00,"tax":21.00}}]},
#>   {"quarter":3,"number":1,…,"lines":[{"employee_id":1,"tax_id":1,
#>     "before":{"wages":3000.00,"taxable":1000.00,"tax":6.00},
#>     "after":{"wages":3000.00,"taxable":500.00,"tax":3.00}}]}]}
```

Acme is on the reviewers' list at once. The year is recalculated in the background, and until that's
done its last three counts are null. It usually takes under a second, and `differences` waits for it.
Ann's statement is held while her quarters differ.

```sh
differences() {
  while call "$reviewer" GET /differences | grep -q null; do sleep 1; done
  call "$reviewer" GET /differences
}

differences
#> {"items":[{"employer_id":1,"name":"Acme","year":2026,"unfiled_quarters":0,
#>   "draft_lines":2,"outdated_statements":0,"unreleased_statements":1}]}
call "$reviewer" POST $year/statements
#> {"released":[],"held":[1]}
```

The specialist files the draft by its fingerprint, so that what's filed is what they read. The
statement can then be released. Ann's pay, quarters and statement agree, and the list is empty.

```sh
fingerprint=$(call "$specialist" GET $year/draft | field fingerprint)
call "$specialist" POST $year/amendments '{"fingerprint":"'$fingerprint'","reason":"Late bonus"}'
#> {"items":[{"id":5,"quarter":1,"number":1,…},{"id":6,"quarter":3,"number":1,…}]}
call "$reviewer" POST $year/statements
#> {"released":[1],"held":[]}
call "$reviewer" GET $year/reconciliation
#> {"items":[{"employee":{"id":1,"reference":"E1","name":"Ann"},"agrees":true,…,
#>   "statement":{"number":1,"entries":[{"tax_id":1,
#>     "figures":{"wages":12500.00,"taxable":7000.00,"tax":42.00}}]}}]}
differences
#> {"items":[]}
```

Quarters are filed in order from the first, even those with no pay, and an employer has to owe a tax
in each. So for a client that joins in July, don't exempt the first two quarters from everything.
Leave it liable for a tax from January, and file those two empty, which uses up no ceiling.

## Routes
`E` stands for `/employers/:employer_id`, and `Y` for `E/years/:year`. Staff (the admin, specialists
and reviewers) can read everything under `E`, and an employer can read its own.

| Route | Who | What it takes or gives |
|-|-|-|
| `POST /employers` | admin | `name`. Staff can `GET` the list |
| `GET, POST /accounts` | admin | `name`, `role`, and for an employer `employer_id` |
| `POST, DELETE /accounts/:id/token` | admin | Replaces or revokes its token, without waiting for requests that are under way |
| `GET /years/:year/taxes` | any account | Each tax, with its `applies_to` and the `id` that figures refer to |
| `PUT, DELETE /years/:year/taxes/:code` | specialist | `name`, `rate` (6.2% is `0.062`) and `ceiling`, which may be null. `applies_to` is `all` or `assigned`, and may be left out |
| `PUT, DELETE Y/taxes/:code` | specialist | `rates`, with one for each quarter: a rate, `"standard"` or `"exempt"`. With none, an `all` tax is standard and an `assigned` one exempt |
| `GET Y/taxes` | | The employer's taxes, and any other for which it has rates. Each has its `id`, `code`, `name`, `ceiling` and `rates` |
| `POST E/employees` | employer, specialist | `reference` and `name`. An employer can have 50,000 |
| `POST E/pay-runs` | employer, specialist | `reference`, `kind` (`regular` or `bonus`), `paid_on` and `checks`. Up to 5,000 people can be paid in a year |
| `POST E/pay-runs/:id/date` | employer, specialist | `paid_on` and `reason`. Corrects the run's date, even to another year if it fits that year's limits. The run keeps its other fields, and also shows `first_paid_on`, `date_changed_by`, `date_changed_at` and `date_change_reason` |
| `POST E/checks/:id/void` | employer, specialist | `reason` |
| `GET E/employees`, `E/pay-runs`, `E/checks` | | Checks can be filtered by `employee_id` or `pay_run_id` |
| `GET Y/quarters` | | The totals for each of the employer's taxes, as `due` from the pay runs and as `filed`, even if nobody was paid |
| `POST Y/filings` | specialist | `quarter`. Files it as number 0 |
| `GET Y/draft` | | The amendments that are needed, and their `fingerprint` |
| `POST Y/amendments` | specialist | `fingerprint` and `reason`. Files the whole draft, and is refused if that has changed since it was read |
| `GET Y/filings`, `E/filings/:id/lines` | | What was filed. A line has one employee's figures for one tax, `before` and `after` |
| `POST Y/statements` | reviewer | Releases all that it can, and lists the employees `released` and `held` |
| `GET Y/statements`, `Y/reconciliation` | | The second says whether each employee `agrees`. Both take `employee_id` |
| `GET /differences` | staff | Each employer's year that has `draft_lines`, `unfiled_quarters`, `outdated_statements` or `unreleased_statements`. It takes `year` |

Amounts are exact JSON numbers with two places. A list takes `limit`, and its `next` is the next
page's `after`. A write that's repeated within a day with the same `Idempotency-Key` header gets the
first reply, except that a token is always new. A refusal is `{"error": …}`, with a `code` if a client
might act on it. NOTES.md has the finer rules, and the limits.

## What's proved, and what's only tested
What's *proved* holds for every input. What the *database refuses* is checked on every write, from
any program. The rest is *only tested*. The numbers in brackets are the rules in NOTES.md.

**The proofs stop at the SQL.** They know which functions are called, and not what a statement
reads, writes or locks. So it's only tested that a year is read and saved rightly, with everyone in
it, the employer's own rates, and no voided check (5). src/model.tests compares all of that with a
plain model, and the server answers 500 for a year with filed figures that it can't place. That
locks make a request wait, and that races and crashes do no harm, is only tested too.

**The figures are right (2, 12).** It's proved that each quarter is taxed at the employer's rate, to
the nearest cent, that an exempt quarter has nothing, and that wages are taxed up to the ceiling and
never past it. The database also refuses a filing that leaves anyone over a ceiling. A year's totals
are proved to list each of the employer's taxes, but their sums are only tested.

**A correction gets just the amendments that it needs (1, 3).** It's proved that a draft has a line
for each employee and tax whose filed figures have changed, and no other, and that filing it leaves
out no quarter. It's also proved that any route which files first locks the year and reads it, and
files exactly a quarter's differences. A later route could still file just part of a draft, or
change pay after reading it. The database refuses to change or delete a filing, or to skip a number.
That a draft which has changed is refused is only tested.

**Quarters are filed in turn (9).** It's proved that a quarter is cleared for filing just when it's
next, it has ended, the employer owes a tax in it, and the earlier ones need no amendment. That the
route refuses one which isn't cleared is only tested. The database refuses a quarter that's out of
order, and any change that leaves a filed one with no tax.

**A statement equals the amended quarters (4).** That's proved of whatever any route releases, and
the database checks it again and refuses any later change. It's also proved that an employee
`agrees` just when all four quarters are filed as the pay runs have them, and their latest statement
is the total or they need none. That a release reaches everyone who's due a statement is only
tested.

**Reviewers miss nothing (6).** It's proved that no route changes a tax, rates, or the pay in a
filed quarter without locking that year and telling the list. That a new run or a void names its own
year and quarter is only tested. A recalculated year's `draft_lines` is proved to be zero just when
no filed figure differs. Once four quarters are filed, its last three counts are proved to be all
zero just when everyone in it agrees. The list's own query, with `unfiled_quarters`, is only tested.

**Pay isn't lost or altered (5, 8, 10).** It's proved that correcting a date writes to no check. The
database refuses any change to a check but a void, and any to a run but its date, whose first value
it keeps. It also refuses a repeated reference, and a 5,001st person in a year. The other limits are
only tested, as is that a corrected run counts on its new date, and that a refused one saves nothing.

**Employers are kept apart (7, 11).** It's proved of the table of roles that an employer can only
submit pay, and that no role can both file and release. Who may use each route, and revoking a token,
are only tested. So is privacy: src/privacy.tests compares all that an employer is sent under two
different payrolls for another. It doesn't compare timing, or what the gaps in ids give away.

**Writers take turns.** It's proved that every route locks an employer's years in order, so two
corrections can't each wait for the other's year. The times in NOTES.md are only tested.

## In production
`stet release` builds the server into out/, to run on the Postgres that `DATABASE_URL` names. It needs
`ADMIN_TOKEN` too. `HOST` and `PORT` say where it listens, and `HOSTS` which names it answers to.

Several copies can share a database. Stop the old copies before an upgrade, since one that kept
running could file figures by the old rules. If the old build has no `applies_to`, the new one's first
start reads every filed line once. A build that can't correct dates won't start again once a later one
has.

Each copy has 16 connections to the database, and lets a caller have six requests open at once. So
three busy callers together can still take all of the connections, and make everyone else wait, even
the admin.

The largest year pays 5,000 of 50,000 employees, and has 20 of 200 taxes and a million checks. On four
cores, a pay run usually takes under 1 s, but while a new database is filling, one can take 5 to 8 s.
Correcting its date takes up to 2 s, the draft 2 to 3 s, filing a quarter 7 to 11 s, and amending all
400,000 lines 25 to 60 s. After three or four such amendments, the draft and the next one take about
twice as long. Adding or removing a tax, or changing whom it applies to, takes about 1 s once 20,000
employers have filed.

## The code
The rules are in src/calculation.stet, liability.stet, book.stet, statement_rules.stet and
outstanding.stet, which use no database. loader.stet reads an employer's year into a `Book`.
access.stet says who may reach which rows, locks.stet how writers take turns, and tax_limits.stet when
a change to a tax or to rates is refused. summary.stet and summary_job.stet keep the reviewers' list up
to date. database.stet has the tables, and main.stet the claims about every route. Most other modules
have the routes that they're named for, and scene.tests has the tests' shared helpers.

`stet prove` checks the proofs, and `stet test --scripts` runs the tests. The scripts in test/ run the
built program, and need Python, `psql` and curl. slow/largest_year.sh runs the largest year.
