#!/usr/bin/env python3
"""Times a run for 5,000 people as its date is corrected from year to year.

That's done before and after Postgres's statistics know of the employer, and with both kinds of plan.
PAY_RUNS sets the size of its two full years, and 200 is the limit.
Each move takes a second or so, where a bad plan would take minutes.
"""
import os

from harness import add_account, call, force_plans, server, slowest, sql, time_of

PAY_RUNS = int(os.environ.get("PAY_RUNS", 12))
PEOPLE = range(10, 50001, 10)

TABLES = ["employee", "pay_run", "pay_check", "payee", "filing", "filing_line"]
EMPLOYEES = "insert into employee (id, employer_id, reference, name)"
RUNS = """insert into pay_run
  (employer_id, reference, kind, paid_on, year, quarter, check_count, submitted_by)"""
CHECKS = "insert into pay_check (employer_id, pay_run_id, employee_id, gross)"

SMALL_EMPLOYERS = f"""
  insert into employer (name) select n from generate_series(1, 300) n;
  {EMPLOYEES} select 100000 + 10 * id + n, id, n, 'Ann' from employer, generate_series(0, 9) n
  where id > 1;
  {RUNS} select id, n, 'regular', '2022-01-01', 2022, 1, 10, 1 from employer, generate_series(1, 12) n
  where id > 1;
  {CHECKS} select employer_id, pay_run.id, employee.id, 1 from pay_run join employee using (employer_id)
"""

# 2024 and 2025 each have room for one more run. In 2023, one person had 10,000 bonuses.
LARGE_EMPLOYER = f"""
  {EMPLOYEES} select n, 1, n, 'Ann' from generate_series(1, 50000) n;
  {RUNS} select 1, y || '-' || n, 'regular', make_date(y, 1, 1), y, 1, 5000, 1
  from generate_series(2024, 2025) y, generate_series(2, {PAY_RUNS}) n order by y;
  {RUNS} select 1, n, 'bonus', '2023-01-01', 2023, 1, 1, 1 from generate_series(1, 10000) n;
  {CHECKS} select 1, id, 10 * n, 1 from pay_run, generate_series(1, check_count) n
  where employer_id = 1 order by 2, 3
"""

# Each move has its new date, and how many people the old year is left with.
MOVES = {
    "within a filed year": ("2025-04-15", 5000),
    "between full years": ("2024-01-15", 5000),
    "to an empty year": ("2006-01-15", 5000),
    "leaving a year empty": ("2023-01-15", 0),
    "leaving one person's bonuses": ("2025-01-15", 1),
}


def correct(paid_on):
    call(specialist, "POST", f"/employers/1/pay-runs/{run_id}/date", {"paid_on": paid_on, "reason": "typo"})


def people_in(year):
    return len(call(specialist, "GET", f"/employers/1/years/{year}/reconciliation?limit=100")["items"])


def time_moves(statistics):
    for plans in ["custom", "generic"]:
        force_plans(plans)
        with server():
            old_year = "2025"
            for name, (paid_on, left) in MOVES.items():
                seconds = time_of(correct, paid_on)
                print(f"{seconds:6.2f} s  {name} ({statistics}, {plans})")
                assert seconds < 10, name
                assert people_in(old_year) == min(left, 100) and people_in(paid_on[:4]) == 100, name
                old_year = paid_on[:4]
            slowest.clear()


with server():
    specialist = add_account("specialist")
    sql(SMALL_EMPLOYERS)
    for table in TABLES:
        sql(f"alter table {table} set (autovacuum_enabled = off); analyze {table}")
    sql(LARGE_EMPLOYER)

    checks = [{"employee_id": each, "gross": 100} for each in PEOPLE]
    run = {"reference": "moved", "kind": "bonus", "paid_on": "2025-01-15", "checks": checks}
    run_id = call(specialist, "POST", "/employers/1/pay-runs", run)["id"]
    call(specialist, "PUT", "/years/2025/taxes/a", {"name": "A", "rate": 0.1, "ceiling": None})
    call(specialist, "POST", "/employers/1/years/2025/filings", {"quarter": 1})

time_moves("unknown")
sql(f"vacuum analyze {', '.join(TABLES)}")
time_moves("known")
