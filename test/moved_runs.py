#!/usr/bin/env python3
"""Times a run for 5,000 people as its date is corrected from year to year.

That's done before and after Postgres's statistics know of the employer, and with both kinds of plan.
PAY_RUNS sets the size of its two full years, and 200 is the limit.
Each move takes a second or so, where a bad plan would take minutes.
"""
import os

from harness import add_account, call, server, slowest, sql, time_of
from planning import (INSERT_CHECKS, INSERT_EMPLOYEES, INSERT_RUNS, ONE_TAX, add_small_employers,
                      before_and_after_analyzing, freeze_statistics, pay)

PAY_RUNS = int(os.environ.get("PAY_RUNS", 12))
PEOPLE = range(10, 50001, 10)

TABLES = ["employee", "pay_run", "pay_check", "payee", "filing", "filing_line"]

# 2024 and 2025 each have room for one more run. In 2023, one person had 10,000 bonuses.
LARGE_EMPLOYER = f"""
  {INSERT_EMPLOYEES} select n, 1, n, 'Ann' from generate_series(1, 50000) n;
  {INSERT_RUNS} select 1, y || '-' || n, 'regular', make_date(y, 1, 1), y, 1, 5000, 1
  from generate_series(2024, 2025) y, generate_series(2, {PAY_RUNS}) n order by y;
  {INSERT_RUNS} select 1, n, 'bonus', '2023-01-01', 2023, 1, 1, 1 from generate_series(1, 10000) n;
  {INSERT_CHECKS} select 1, id, 10 * n, 1 from pay_run, generate_series(1, check_count) n
  where employer_id = 1 order by 2, 3
"""

# Each move has its new date, and how many people the old year is left with.
MOVES = {
    "within a filed year": ("2025-04-15", 5000),
    "between full years": ("2024-01-15", 5000),
    "to an empty year": ("2006-01-15", 5000),
    "leaving a year empty": ("2023-01-15", 0),
    "leaving one person's bonuses": ("2025-01-15", 1),
}


def correct(paid_on):
    call(specialist, "POST", f"/employers/1/pay-runs/{run_id}/date", {"paid_on": paid_on, "reason": "typo"})


def people_in(year):
    return len(call(specialist, "GET", f"/employers/1/years/{year}/reconciliation?limit=100")["items"])


def time_moves(conditions):
    old_year = "2025"
    for name, (paid_on, left) in MOVES.items():
        seconds = time_of(correct, paid_on)
        print(f"{seconds:6.2f} s  {name} ({conditions})")
        assert seconds < 10, name
        assert people_in(old_year) == min(left, 100) and people_in(paid_on[:4]) == 100, name
        old_year = paid_on[:4]
    slowest.clear()


with server():
    specialist = add_account("specialist")
    add_small_employers(2022, large_ones=1)
    freeze_statistics(TABLES)
    sql(LARGE_EMPLOYER)

    run_id = pay(specialist, 1, PEOPLE)
    call(specialist, "PUT", "/years/2025/taxes/a", ONE_TAX)
    call(specialist, "POST", "/employers/1/years/2025/filings", {"quarter": 1})

before_and_after_analyzing(TABLES, time_moves)
