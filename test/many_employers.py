#!/usr/bin/env python3
"""Times changes to a year's 200 taxes, and to rates, once many employers have filed it.

A change to who owes a tax is checked against them all. That's done before and after Postgres's
statistics know of the year, and with both kinds of plan. EMPLOYERS says how many there are.
"""
import os

from harness import add_account, call, server, slowest, sql
from planning import before_and_after_analyzing, freeze_statistics

EMPLOYERS = int(os.environ.get("EMPLOYERS", 2000))
TABLES = ["tax", "employer_rate", "tax_on_file", "filing"]


def filed_year(year, employers):
    """18 taxes apply to all. Every other employer is assigned one more, and is exempt from one."""
    taxes = f"(select * from tax where year = {year}) tax"
    some = f"(select * from employer where id <= {employers}) employer"
    return f"""
      insert into tax (year, code, name, rate, applies_to)
      select {year}, 't' || n, 'A tax', 0.01, case when n <= 18 then 'all' else 'assigned' end
      from generate_series(1, 199) n;
      insert into employer_rate
      select employer.id, year, tax.id, case applies_to
        when 'all' then '["exempt", "exempt", "exempt", "exempt"]'::jsonb
        else '["exempt", 0.02, 0.02, "standard"]' end
      from {some} join {taxes} on code in ('t1', 't' || (19 + employer.id % 181))
      where employer.id % 2 = 0;
      insert into tax_on_file select employer.id, year, tax.id from {some}, {taxes}
      where applies_to = 'all';
      insert into filing (employer_id, year, quarter, number, line_count, filed_by)
      select id, {year}, quarter, 0, 0, 1 from {some}, generate_series(1, 4) quarter
    """


def time_changes(_conditions):
    tax, rates = "/years/2025/taxes/new", "/employers/2/years/2025/taxes/new"
    for applies_to in ["assigned", "all"]:
        terms = {"name": "New", "rate": 0.01, "ceiling": None, "applies_to": applies_to}
        call(specialist, "PUT", tax, terms)
    for method, body in [("PUT", {"rates": [0] * 4}), ("DELETE", None)]:
        call(specialist, method, rates, body)
    assert len(call(specialist, "GET", "/employers/2/years/2025/taxes")["items"]) == 20
    call(specialist, "DELETE", tax)

    # Each takes well under a second. One that compared every employer with every other wouldn't.
    assert max(slowest.values()) < 5


with server():
    specialist = add_account("specialist")

sql(f"insert into employer (name) select n from generate_series(1, {EMPLOYERS}) n")
sql(filed_year(2024, 300))
freeze_statistics(TABLES)
sql(filed_year(2025, EMPLOYERS))
before_and_after_analyzing(TABLES, time_changes)
