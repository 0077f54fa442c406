#!/usr/bin/env python3
"""Times a year whose 5,000 people are scattered among 50,000, beside an employer that has only 5,000.

That's done before and after Postgres's statistics know of the two, and with both kinds of plan.
PAY_RUNS sets the size of the year, and OLD_RUNS that of each earlier one.
"""
import os
import time

from harness import add_account, call, force_plans, server, slowest, sql, time_of

PAY_RUNS = int(os.environ.get("PAY_RUNS", 20))
OLD_RUNS = int(os.environ.get("OLD_RUNS", 4))
COMPACT, SCATTERED = 1, 2
PAID = {COMPACT: range(50001, 55001), SCATTERED: range(10, 50001, 10)}

TABLES = ["employee", "pay_run", "pay_check", "payee"]
EMPLOYEES = "insert into employee (id, employer_id, reference, name)"
RUNS = """insert into pay_run
  (employer_id, reference, kind, paid_on, year, quarter, check_count, submitted_by)"""
CHECKS = "insert into pay_check (employer_id, pay_run_id, employee_id, gross)"

SMALL_EMPLOYERS = f"""
  insert into employer (name) select n from generate_series(1, 300) n;
  {EMPLOYEES} select 100000 + 10 * id + n, id, n, 'Ann' from employer, generate_series(0, 9) n
  where id > 2;
  {RUNS} select id, n, 'regular', '2024-01-01', 2024, 1, 10, 1 from employer, generate_series(1, 12) n
  where id > 2;
  {CHECKS} select employer_id, pay_run.id, employee.id, 1 from pay_run join employee using (employer_id)
"""

# In each of ten years, the scattered employer has paid a different tenth of its employees.
LARGE_EMPLOYERS = f"""
  {EMPLOYEES} select n, case when n > 50000 then {COMPACT} else {SCATTERED} end, n, 'Ann'
  from generate_series(1, 55000) n;
  {RUNS} select {SCATTERED}, y || '-' || n, 'regular', make_date(y, 1, 1), y, 1, 5000, 1
  from generate_series(2016, 2024) y, generate_series(1, {OLD_RUNS}) n order by y;
  {RUNS} select id, n, 'regular', '2025-01-01', 2025, 1, 5000, 1
  from generate_series(1, 2) id, generate_series(1, {PAY_RUNS}) n;
  {CHECKS} select employer_id, id,
    case employer_id when {COMPACT} then 50000 + n else 10 * n + year - 2025 end, 1
  from pay_run, generate_series(1, 5000) n where employer_id <= 2 order by 2, 3
"""


def pay(employer, employee_ids):
    checks = [{"employee_id": each, "gross": 100} for each in employee_ids]
    run = {"reference": str(time.time_ns()), "kind": "bonus", "paid_on": "2025-01-15", "checks": checks}
    call(specialist, "POST", f"/employers/{employer}/pay-runs", run)


REQUESTS = {
    "paying everyone": lambda employer: pay(employer, PAID[employer]),
    "paying one": lambda employer: pay(employer, [PAID[employer][2500]]),
    "paying the first and the last": lambda employer: pay(employer, PAID[employer][::4999]),
    **{
        page: lambda employer, page=page: call(specialist, "GET", f"/employers/{employer}/{page}")
        for page in ["years/2025/reconciliation?limit=100", "years/2026/reconciliation", "years/2025/draft"]
    },
}


def compare(statistics):
    for plans in ["custom", "generic"]:
        force_plans(plans)
        with server():
            for name, request in REQUESTS.items():
                # They take turns, so that a busy machine slows both.
                rounds = [(time_of(request, COMPACT), time_of(request, SCATTERED)) for _ in range(3)]
                compact, scattered = map(min, zip(*rounds))
                print(f"{compact:6.2f} s {scattered:6.2f} s  {name} ({statistics}, {plans})")
                assert scattered < 0.3 + 2 * compact, name
            slowest.clear()


with server():
    specialist = add_account("specialist")
    call(specialist, "PUT", "/years/2025/taxes/a", {"name": "A", "rate": 0.1, "ceiling": None})

sql(SMALL_EMPLOYERS)
for table in TABLES:
    sql(f"alter table {table} set (autovacuum_enabled = off); analyze {table}")
sql(LARGE_EMPLOYERS)
compare("unknown")
sql(f"vacuum analyze {', '.join(TABLES)}")
compare("known")
