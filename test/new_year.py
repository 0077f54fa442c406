#!/usr/bin/env python3
"""Works on a large employer's new year, which Postgres's statistics don't know of yet.

They're only refreshed once a tenth of a table has changed. So for a provider with a long history,
Postgres plans for months as if the year had one pay run.
"""
import os
import subprocess

from harness import ADMIN, add_account, call, server

EMPLOYEES = 5000
RUNS = """insert into pay_run
  (employer_id, reference, kind, paid_on, year, quarter, check_count, submitted_by)"""
CHECKS = "insert into pay_check (employer_id, pay_run_id, employee_id, gross)"

# Acme and 299 small employers paid weekly in 2024. In 2025, Acme has paid 10,000 single bonuses.
HISTORY = f"""
  alter table pay_run set (autovacuum_enabled = off);
  alter table pay_check set (autovacuum_enabled = off);
  insert into employer (name) select n from generate_series(2, 300) n;
  insert into employee (employer_id, reference, name)
  select id, n, 'Ann' from employer, generate_series(1, case id when 1 then {EMPLOYEES} else 10 end) n
  order by id;
  {RUNS} select id, n, 'regular', '2024-01-01', 2024, 1, 10, 1 from employer, generate_series(1, 52) n
  order by n;
  analyze employee, pay_run;
  {CHECKS} select employer_id, pay_run.id, employee.id, 1
  from pay_run join employee using (employer_id) order by pay_run.id;
  analyze pay_check;
  with added as (
    {RUNS} select 1, 'b' || n, 'bonus', '2025-01-01', 2025, 1, 1, 1 from generate_series(1, 10000) n
    returning id)
  {CHECKS} select 1, id, id % {EMPLOYEES} + 1, 1 from added
"""

with server():
    acme = f"/employers/{call(ADMIN, 'POST', '/employers', {'name': 'Acme'})['id']}"
    specialist = add_account("specialist")
    subprocess.run(["psql", "-Xq", os.environ["DATABASE_URL"], "-c", HISTORY], check=True)

    checks = [{"employee_id": n + 1, "gross": 100} for n in range(EMPLOYEES)]
    run = {"reference": "r", "kind": "regular", "paid_on": "2025-01-15", "checks": checks}
    call(specialist, "POST", f"{acme}/pay-runs", run)
