#!/usr/bin/env python3
"""Corrects two runs into each other's year at the same moment, and back, 50 times in all.

If they deadlocked, both would still succeed, but only after Postgres had waited a second to see it.
"""
import threading
from concurrent.futures import ThreadPoolExecutor

from harness import ADMIN, add_account, call, server, time_of

DATES = ["2025-03-30", "2026-03-30"]
together = threading.Barrier(len(DATES))


def correct(run_id, paid_on):
    together.wait()
    new_date = {"paid_on": paid_on, "reason": "typo"}
    return time_of(call, owner, "POST", f"{acme}/pay-runs/{run_id}/date", new_date)


with server(), ThreadPoolExecutor(len(DATES)) as pool:
    employer_id = call(ADMIN, "POST", "/employers", {"name": "Acme"})["id"]
    acme, owner = f"/employers/{employer_id}", add_account("employer", employer_id=employer_id)
    ann = call(owner, "POST", f"{acme}/employees", {"reference": "ann", "name": "Ann"})["id"]
    run = {"kind": "regular", "checks": [{"employee_id": ann, "gross": 3000}]}
    run_ids = [
        call(owner, "POST", f"{acme}/pay-runs", {**run, "reference": day, "paid_on": day})["id"]
        for day in DATES
    ]

    for dates in [DATES[::-1], DATES] * 25:
        seconds = max(pool.map(correct, run_ids, dates))
        assert seconds < 0.9, seconds
    assert [run["paid_on"] for run in call(owner, "GET", f"{acme}/pay-runs")["items"]] == DATES
