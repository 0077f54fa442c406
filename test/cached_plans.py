#!/usr/bin/env python3
"""Times a large year under the plans that Postgres makes without seeing a statement's values.

It may switch to one of those on a statement's sixth use, and they mustn't be much slower.
"""
from harness import ADMIN, add_account, call, server, sql, time_of
from planning import INSERT_CHECKS, INSERT_RUNS, ONE_TAX, freeze_statistics, pay, with_each_plan

YEAR_SO_FAR = f"""
  insert into employee (employer_id, reference, name)
  select 1, n, 'Ann' from generate_series(1, 5000) n;
  analyze employee;
  {INSERT_RUNS} select 1, n, 'regular', '2025-01-01', 2025, 1, 5000, 1 from generate_series(1, 100) n;
  {INSERT_CHECKS} select 1, pay_run.id, employee.id, 1 from pay_run, employee order by 2, 3
"""

REQUESTS = {
    "paying everyone": lambda token: pay(token, 1, range(1, 5001)),
    "paying one": lambda token: pay(token, 1, [2500]),
    "paying the first and the last": lambda token: pay(token, 1, [1, 5000]),
    **{
        page: lambda token, page=page: call(token, "GET", f"/employers/1/{page}")
        for page in ["years/2025/reconciliation?limit=100", "years/2025/draft", "checks?employee_id=9"]
    },
    "the reviewers' list": lambda token: call(token, "GET", "/differences"),
}


def best_time(request, token):
    return min(time_of(request, token) for _ in range(3))


def best_times(_plans):
    return {name: best_time(request, specialist) for name, request in REQUESTS.items()}


with server():
    call(ADMIN, "POST", "/employers", {"name": "Acme"})
    specialist = add_account("specialist")
    call(specialist, "PUT", "/years/2025/taxes/a", ONE_TAX)

freeze_statistics(["pay_run", "pay_check"], analyze=False)
sql(YEAR_SO_FAR)
usual, cached = with_each_plan(best_times)
for name in REQUESTS:
    assert cached[name] < 2 + 5 * usual[name], (name, usual[name], cached[name])
