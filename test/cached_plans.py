#!/usr/bin/env python3
"""Times a large year under the plans that Postgres makes without seeing a statement's values.

It may switch to one of those on a statement's sixth use, and they mustn't be much slower.
"""
import os
import time

from harness import ADMIN, add_account, call, force_plans, server, sql, time_of

YEAR_SO_FAR = """
  alter table pay_run set (autovacuum_enabled = off);
  alter table pay_check set (autovacuum_enabled = off);
  insert into employee (employer_id, reference, name)
  select 1, n, 'Ann' from generate_series(1, 5000) n;
  analyze employee;
  insert into pay_run (employer_id, reference, kind, paid_on, year, quarter, check_count, submitted_by)
  select 1, n, 'regular', '2025-01-01', 2025, 1, 5000, 1 from generate_series(1, 100) n;
  insert into pay_check (employer_id, pay_run_id, employee_id, gross)
  select 1, pay_run.id, employee.id, 1 from pay_run, employee order by 2, 3
"""


def pay(token, employee_ids):
    checks = [{"employee_id": each, "gross": 100} for each in employee_ids]
    run = {"reference": str(time.time_ns()), "kind": "bonus", "paid_on": "2025-01-15", "checks": checks}
    call(token, "POST", "/employers/1/pay-runs", run)


REQUESTS = {
    "paying everyone": lambda token: pay(token, range(1, 5001)),
    "paying one": lambda token: pay(token, [2500]),
    "paying the first and the last": lambda token: pay(token, [1, 5000]),
    **{
        page: lambda token, page=page: call(token, "GET", f"/employers/1/{page}")
        for page in ["years/2025/reconciliation?limit=100", "years/2025/draft", "checks?employee_id=9"]
    },
    "the reviewers' list": lambda token: call(token, "GET", "/differences"),
}


def best_time(request, token):
    return min(time_of(request, token) for _ in range(3))


def times_with(plans, token):
    force_plans(plans)
    with server():
        return {name: best_time(request, token) for name, request in REQUESTS.items()}


with server():
    call(ADMIN, "POST", "/employers", {"name": "Acme"})
    specialist = add_account("specialist")
    call(specialist, "PUT", "/years/2025/taxes/a", {"name": "A", "rate": 0.1, "ceiling": None})

sql(YEAR_SO_FAR)
usual, cached = times_with("custom", specialist), times_with("generic", specialist)
for name in REQUESTS:
    assert cached[name] < 2 + 5 * usual[name], (name, usual[name], cached[name])
