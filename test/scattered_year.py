#!/usr/bin/env python3
"""Times a year whose 5,000 people are scattered among 50,000, beside an employer that has only 5,000.

That's done before and after Postgres's statistics know of the two, and with both kinds of plan.
PAY_RUNS sets the size of the year, and OLD_RUNS that of each earlier one.
"""
import os

from harness import add_account, call, server, slowest, sql, time_of
from planning import (INSERT_CHECKS, INSERT_EMPLOYEES, INSERT_RUNS, ONE_TAX, add_small_employers,
                      before_and_after_analyzing, freeze_statistics, pay)

PAY_RUNS = int(os.environ.get("PAY_RUNS", 20))
OLD_RUNS = int(os.environ.get("OLD_RUNS", 4))
COMPACT, SCATTERED = 1, 2
PAID = {COMPACT: range(50001, 55001), SCATTERED: range(10, 50001, 10)}

TABLES = ["employee", "pay_run", "pay_check", "payee"]

# In each of ten years, the scattered employer has paid a different tenth of its employees.
LARGE_EMPLOYERS = f"""
  {INSERT_EMPLOYEES} select n, case when n > 50000 then {COMPACT} else {SCATTERED} end, n, 'Ann'
  from generate_series(1, 55000) n;
  {INSERT_RUNS} select {SCATTERED}, y || '-' || n, 'regular', make_date(y, 1, 1), y, 1, 5000, 1
  from generate_series(2016, 2024) y, generate_series(1, {OLD_RUNS}) n order by y;
  {INSERT_RUNS} select id, n, 'regular', '2025-01-01', 2025, 1, 5000, 1
  from generate_series(1, 2) id, generate_series(1, {PAY_RUNS}) n;
  {INSERT_CHECKS} select employer_id, id,
    case employer_id when {COMPACT} then 50000 + n else 10 * n + year - 2025 end, 1
  from pay_run, generate_series(1, 5000) n where employer_id <= 2 order by 2, 3
"""

REQUESTS = {
    "paying everyone": lambda employer: pay(specialist, employer, PAID[employer]),
    "paying one": lambda employer: pay(specialist, employer, [PAID[employer][2500]]),
    "paying the first and the last": lambda employer: pay(specialist, employer, PAID[employer][::4999]),
    **{
        page: lambda employer, page=page: call(specialist, "GET", f"/employers/{employer}/{page}")
        for page in ["years/2025/reconciliation?limit=100", "years/2026/reconciliation", "years/2025/draft"]
    },
}


def compare(conditions):
    for name, request in REQUESTS.items():
        # They take turns, so that a busy machine slows both.
        rounds = [(time_of(request, COMPACT), time_of(request, SCATTERED)) for _ in range(3)]
        compact, scattered = map(min, zip(*rounds))
        print(f"{compact:6.2f} s {scattered:6.2f} s  {name} ({conditions})")
        assert scattered < 0.3 + 2 * compact, name
    slowest.clear()


with server():
    specialist = add_account("specialist")
    call(specialist, "PUT", "/years/2025/taxes/a", ONE_TAX)

add_small_employers(2024, large_ones=2)
freeze_statistics(TABLES)
sql(LARGE_EMPLOYERS)
before_and_after_analyzing(TABLES, compare)
