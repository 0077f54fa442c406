# Payroll filing corrections

An HTTP service on Postgres that matches pay runs to quarterly filings and annual statements. After
a late bonus, a voided check or a corrected tax, it recalculates the year and drafts an amendment for
every filed quarter that changes, including later ones where a wage ceiling now comes sooner.

## Running it
Postgres 14 or later has to be installed.

    export ADMIN_TOKEN=$(openssl rand -hex 16)
    stet run        # serves http://127.0.0.1:8080, on a development database
    stet release    # builds it into out/, to run on the Postgres that DATABASE_URL names

`HOST` and `PORT` say where it listens, and `HOSTS` which names it answers to. Several copies can
share a database.

## A year, from start to finish
Run this on an empty database, in a shell that has the same `ADMIN_TOKEN`.

```sh
call() { curl -s -w '\n' -H "Authorization: Bearer $1" -X "$2" "127.0.0.1:8080$3" ${4:+--json "$4"}; }
field() { sed -E "s/.*\"$1\":\"?([^\",}]*).*/\1/"; }
account() {
  id=$(call "$ADMIN_TOKEN" POST /accounts "$1" | field id)
  call "$ADMIN_TOKEN" POST "/accounts/$id/token" | field token
}

call "$ADMIN_TOKEN" POST /employers '{"name":"Acme"}'
acme=$(account '{"name":"Al","role":"employer","employer_id":1}')
specialist=$(account '{"name":"Sam","role":"specialist"}')
reviewer=$(account '{"name":"Rita","role":"reviewer"}')
year=/employers/1/years/2026

# Ann earns 3,000 a quarter, so she reaches the ceiling of 7,000 in the third.
call "$specialist" PUT /years/2026/taxes/futa '{"name":"FUTA","rate":0.006,"ceiling":7000}'
call "$acme" POST /employers/1/employees '{"reference":"E1","name":"Ann"}'
for month in 03 06 09 12; do
  call "$acme" POST /employers/1/pay-runs '{"reference":"'$month'","kind":"regular",
    "paid_on":"2026-'$month'-30","checks":[{"employee_id":1,"gross":3000}]}'
done
for quarter in 1 2 3 4; do call "$specialist" POST $year/filings '{"quarter":'$quarter'}'; done

# A February bonus turns up. The draft amends the first and third quarters, and her statement waits.
call "$acme" POST /employers/1/pay-runs '{"reference":"late","kind":"bonus",
  "paid_on":"2026-02-14","checks":[{"employee_id":1,"gross":500}]}'
call "$specialist" GET $year/draft
call "$reviewer" GET /differences
call "$reviewer" POST $year/statements

# Once the amendments are filed, the statement is released and everything agrees.
fingerprint=$(call "$specialist" GET $year/draft | field fingerprint)
call "$specialist" POST $year/amendments '{"fingerprint":"'$fingerprint'","reason":"Late bonus"}'
call "$reviewer" POST $year/statements
call "$reviewer" GET $year/reconciliation
```

## Routes
`E` stands for `/employers/:employer_id`, and `Y` for `E/years/:year`. Staff (the admin, specialists
and reviewers) can read everything under `E`, and an employer can read its own.

| Route | Who | What it takes or gives |
|-|-|-|
| `POST /employers` | admin | `name`. Staff can `GET` the list |
| `GET, POST /accounts` | admin | `name`, `role`, and for an employer `employer_id` |
| `POST, DELETE /accounts/:id/token` | admin | Replaces or revokes its token |
| `GET /years/:year/taxes` | any account | Each tax, with the `id` that figures refer to |
| `PUT, DELETE /years/:year/taxes/:code` | specialist | `name`, `rate` (6.2% is `0.062`) and `ceiling`, which may be null |
| `POST E/employees` | employer, specialist | `reference` and `name` |
| `POST E/pay-runs` | employer, specialist | `reference`, `kind` (`regular` or `bonus`), `paid_on` and `checks` |
| `POST E/checks/:id/void` | employer, specialist | `reason` |
| `GET E/employees`, `E/pay-runs`, `E/checks` | | Checks can be filtered by `employee_id` or `pay_run_id` |
| `GET Y/quarters` | | Each tax's totals, as `due` from the pay runs and as `filed` |
| `POST Y/filings` | specialist | `quarter`. Files it as number 0 |
| `GET Y/draft` | | The amendments that are needed, and their `fingerprint` |
| `POST Y/amendments` | specialist | `fingerprint` and `reason`. Files the whole draft |
| `GET Y/filings`, `E/filings/:id/lines` | | What was filed. A line has one employee's figures for one tax, `before` and `after` |
| `POST Y/statements` | reviewer | Releases all that it can, and lists the employees `released` and `held` |
| `GET Y/statements`, `Y/reconciliation` | | The second says whether each employee `agrees`. Both take `employee_id` |
| `GET /differences` | staff | Each employer's year that has `draft_lines`, `unfiled_quarters` or `outdated_statements`. It takes `year` |

Amounts are exact JSON numbers with two places. A list takes `limit`, and its `next` is the next
page's `after`. A write that's repeated with the same `Idempotency-Key` header gets the first reply.
A refusal is `{"error": …}`, with a `code` if a client might act on it. NOTES.md has the finer rules.

## What's proved, and what's only tested
**Proved, for any pay, rates and ceilings.** These are about the calculation. Reading a year from the
database and saving the result are only tested.
- By the end of each quarter, the year's wages so far have been taxed up to the ceiling and never
  past it. Each quarter's tax is right to the nearest cent. Pay never changes an earlier quarter.
- A draft has one line for each employee and tax whose figures in a filed quarter have changed, and
  no other. An unchanged quarter gets no amendment.
- A quarter can be filed just when it's next, it has ended, and the earlier ones need no amendment.
  Filing it keeps each employee within the ceiling.
- A statement is only cleared for release if four quarters are filed and it equals their amended
  total to the cent. It's only held if a quarter is unfiled, or that employee has a difference.

**Checked by the database on every write.** Filings and statements are never changed, and a check
can only be voided. Amendments are numbered without gaps, and none is empty. No filing leaves anyone
over a ceiling. A new statement equals the amended quarters. A pay run's reference is used once.

**Only tested.** That voided checks are left out, the reviewers' list, the reconciliation's totals,
roles, keeping employers apart, and requests that race or crash. Generated years are compared with a
plain model.

**At its largest,** a year has 5,000 employees, 20 taxes and a million checks. On four cores, its
draft took under 2 s, filing a quarter 6 s, and amending all 400,000 lines about 20 s.
slow/largest_year.sh runs that.

## The code
src/tax.stet, book.stet and statement.stet have the rules, and use no database. books.stet loads a
year, access.stet says who may reach which rows, locks.stet how writers take turns, and database.stet
has the tables. Most other modules have the routes that they're named for.
