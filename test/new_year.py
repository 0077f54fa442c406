#!/usr/bin/env python3
"""Works on a large employer's new year, which Postgres's statistics don't know of yet.

They're only refreshed once a tenth of a table has changed. So for a provider with a long history,
Postgres plans for months as if the year had one pay run.
"""
from harness import ADMIN, add_account, call, server, slowest, sql, wait_until
from planning import INSERT_CHECKS, INSERT_RUNS, ONE_TAX, freeze_statistics, pay

EMPLOYEES = 5000
TABLES = ["tax", "pay_run", "pay_check", "filing", "filing_line", "statement", "statement_entry",
          "summary"]

# Acme and 299 small employers paid weekly in 2024.
LAST_YEAR = f"""
  insert into employer (name) select n from generate_series(2, 300) n;
  insert into employee (employer_id, reference, name)
  select id, n, 'Ann' from employer, generate_series(1, case id when 1 then {EMPLOYEES} else 10 end) n
  order by id;
  {INSERT_RUNS} select id, n, 'regular', '2024-01-01', 2024, 1, 10, 1
  from employer, generate_series(1, 52) n order by n;
  analyze employee, pay_run;
  {INSERT_CHECKS} select employer_id, pay_run.id, employee.id, 1
  from pay_run join employee using (employer_id) order by pay_run.id;
  analyze pay_check
"""

SINGLE_BONUSES = f"""
  with added as (
    {INSERT_RUNS} select 1, 'b' || n, 'bonus', '2025-01-01', 2025, 1, 1, 1
    from generate_series(1, 10000) n returning id)
  {INSERT_CHECKS} select 1, id, id % {EMPLOYEES} + 1, 1 from added
"""


def work_through(tax_year, specialist, reviewer):
    acme, year = "/employers/1", f"/employers/1/years/{tax_year}"
    call(specialist, "PUT", f"/years/{tax_year}/taxes/a", {**ONE_TAX, "ceiling": 250})
    for quarter in range(1, 5):
        day = f"{tax_year}-{3 * quarter:02}-15"
        run_id = pay(specialist, 1, range(1, EMPLOYEES + 1), day, "regular")
        assert call(reviewer, "GET", f"/differences?year={tax_year}")["items"]
        filed = call(specialist, "POST", f"{year}/filings", {"quarter": quarter})
        assert filed["line_count"] == EMPLOYEES

    check = call(specialist, "GET", f"{acme}/checks?pay_run_id={run_id}")["items"][0]
    call(specialist, "POST", f"{acme}/checks/{check['id']}/void", {"reason": "never cashed"})
    fingerprint = call(specialist, "GET", f"{year}/draft")["fingerprint"]
    call(specialist, "POST", f"{year}/amendments", {"fingerprint": fingerprint, "reason": "a void"})
    assert len(call(reviewer, "POST", f"{year}/statements")["released"]) == EMPLOYEES
    shown = call(reviewer, "GET", f"{year}/reconciliation?limit=100")["items"]
    assert [each["agrees"] for each in shown] == [True] * 100
    assert call(reviewer, "GET", f"{year}/quarters")["filed_quarters"] == 4
    assert call(reviewer, "GET", f"{year}/statements")["items"]
    wait_until(lambda: not call(reviewer, "GET", "/differences")["items"])


with server():
    call(ADMIN, "POST", "/employers", {"name": "Acme"})
    staff = add_account("specialist"), add_account("reviewer")
    sql(LAST_YEAR)
    work_through(2024, *staff)
    freeze_statistics(TABLES)
    sql(SINGLE_BONUSES)
    work_through(2025, *staff)

    # Each takes about a second. Routes that work on a whole year would only time out in minutes.
    assert max(slowest.values()) < 20
