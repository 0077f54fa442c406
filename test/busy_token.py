#!/usr/bin/env python3
"""Revokes and replaces an employer's token while six clients use it to pay everyone, back to back.

Each client has a year of its own, so that their pay runs overlap. EMPLOYEES says how many are paid.
"""
import itertools
import os
import threading
import time
from concurrent.futures import ThreadPoolExecutor

from harness import ADMIN, call, send, server, sql, wait_until

EMPLOYEES = int(os.environ.get("EMPLOYEES", 5000))
YEARS = range(2021, 2027)


def keep_paying(token, acme, checks, year, saved, replied):
    """Adds each saved run's id to `saved`, and stops after one that's sent once `replied` is set."""
    for n in itertools.count():
        is_too_late = replied.is_set()
        run = {"reference": f"{year}-{n}", "kind": "regular", "paid_on": f"{year}-03-01"}
        status, reply = send(token, "POST", f"{acme}/pay-runs", {**run, "checks": checks})
        if status == 401:
            return
        assert not is_too_late, (status, reply)

        # Six is the limit, and a client's last request can count for an instant after its reply.
        if status != 429:
            assert status == 201, (status, reply)
            saved.append(reply["id"])


def listed(path):
    return call(ADMIN, "GET", f"{path}?limit=200")["items"]


def end_busy_token(method):
    employer_id = call(ADMIN, "POST", "/employers", {"name": "Acme"})["id"]
    acme = f"/employers/{employer_id}"
    account = {"name": "Al", "role": "employer", "employer_id": employer_id}
    account_id = call(ADMIN, "POST", "/accounts", account)["id"]
    token = call(ADMIN, "POST", f"/accounts/{account_id}/token")["token"]
    ids = range(employer_id * EMPLOYEES, (employer_id + 1) * EMPLOYEES)
    sql(f"insert into employee select n, {employer_id}, n, 'Ann' from generate_series({ids[0]}, {ids[-1]}) n")
    checks = [{"employee_id": each, "gross": 1} for each in ids]
    first = {"reference": "2020", "kind": "regular", "paid_on": "2020-03-01", "checks": checks[:1]}
    first_id = call(token, "POST", f"{acme}/pay-runs", first)["id"]
    void = f"{acme}/checks/{listed(f'{acme}/checks')[0]['id']}/void"

    saved, replied = [], threading.Event()
    with ThreadPoolExecutor(len(YEARS)) as pool:
        clients = [pool.submit(keep_paying, token, acme, checks, year, saved, replied) for year in YEARS]
        try:
            wait_until(lambda: len(saved) >= len(YEARS))
            began = time.monotonic()
            reply = call(ADMIN, method, f"/accounts/{account_id}/token")
            assert time.monotonic() - began < 2
        finally:
            replied.set()
        assert send(token, "POST", void, {"reason": "theft"})[0] == 401
    for client in clients:
        client.result()

    runs = [run for run in listed(f"{acme}/pay-runs") if run["id"] != first_id]
    assert [run["id"] for run in runs] == sorted(saved)
    assert all(run["submitted_by"] == account_id for run in runs)
    sql(f"""do $$ begin
      assert (select count(*) from pay_check where employer_id = {employer_id}) = {len(runs) * EMPLOYEES + 1};
    end $$""")
    if method == "POST":
        call(reply["token"], "POST", void, {"reason": "never cashed"})


with server():
    end_busy_token("DELETE")
    end_busy_token("POST")
