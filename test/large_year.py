#!/usr/bin/env python3
"""Takes one large employer's year through the built program, while a small one keeps amending.

EMPLOYEES, TAXES and PAY_RUNS set the size, and one in SPREAD of those who are hired is paid.
slow/largest_year.sh sets them to the limits. The year has 200 taxes, and half of the employer's are
assigned to it.
"""
import os
import threading
import time
from concurrent.futures import ThreadPoolExecutor
from contextlib import contextmanager
from decimal import ROUND_HALF_UP, Decimal

from harness import ADMIN, add_account, call, server, wait_until

EMPLOYEES = int(os.environ.get("EMPLOYEES", 500))
TAXES = int(os.environ.get("TAXES", 20))
PAY_RUNS = int(os.environ.get("PAY_RUNS", 12))  # a multiple of four
SPREAD = int(os.environ.get("SPREAD", 2))
GROSS = Decimal("1234.57")


def keep_correcting(stop, specialist, reviewer):
    """Another employer files the same year and amends it over and over, and is never refused."""
    employer_id = call(ADMIN, "POST", "/employers", {"name": "Bolt"})["id"]
    bolt, year = f"/employers/{employer_id}", f"/employers/{employer_id}/years/2025"
    bo = call(specialist, "POST", f"{bolt}/employees", {"reference": "bo", "name": "Bo"})["id"]
    for quarter in range(1, 5):
        call(specialist, "POST", f"{year}/filings", {"quarter": quarter})

    run = {"kind": "bonus", "paid_on": "2025-01-15", "checks": [{"employee_id": bo, "gross": 1}]}
    while not stop.wait(0.2):
        call(specialist, "PUT", f"{year}/taxes/t0", {"rates": ["standard", 0.01, 0.01, "standard"]})
        call(specialist, "POST", f"{bolt}/pay-runs", {**run, "reference": str(time.monotonic_ns())})
        fingerprint = call(specialist, "GET", f"{year}/draft")["fingerprint"]
        call(specialist, "POST", f"{year}/amendments", {"fingerprint": fingerprint, "reason": "late"})
    call(reviewer, "POST", f"{year}/statements")


@contextmanager
def busy_neighbor(specialist, reviewer):
    stop = threading.Event()
    with ThreadPoolExecutor() as pool:
        neighbor = pool.submit(keep_correcting, stop, specialist, reviewer)
        try:
            yield
        finally:
            stop.set()
        neighbor.result()


def run_year():
    employer_id = call(ADMIN, "POST", "/employers", {"name": "Acme"})["id"]
    acme, year = f"/employers/{employer_id}", f"/employers/{employer_id}/years/2025"
    owner = add_account("employer", employer_id=employer_id)
    specialist, reviewer = add_account("specialist"), add_account("reviewer")

    # The ceiling is reached in the fourth quarter.
    ceiling = int(GROSS * PAY_RUNS) - 100

    def set_taxes(rate, count=TAXES):
        for n in range(count):
            applies_to = "all" if n < TAXES / 2 else "assigned"
            tax = {"name": "A tax", "rate": rate, "ceiling": ceiling, "applies_to": applies_to}
            call(specialist, "PUT", f"/years/2025/taxes/t{n}", tax)

    def differences():
        return call(reviewer, "GET", "/differences")["items"]

    # It's exempt from all of the others by its own rates, so it has as many of those as it can.
    set_taxes(0.06, count=200)
    for n in range(200):
        rates = ["standard" if n < TAXES else "exempt"] * 4
        call(specialist, "PUT", f"{year}/taxes/t{n}", {"rates": rates})
    ids = [
        call(owner, "POST", f"{acme}/employees", {"reference": f"e{n}", "name": "Ann"})["id"]
        for n in range(EMPLOYEES * SPREAD)
    ][::SPREAD]
    checks = [{"employee_id": each, "gross": float(GROSS)} for each in ids]
    for n in range(PAY_RUNS):
        day = f"2025-{n % 4 * 3 + 1:02}-15"
        run = {"reference": f"r{n}", "kind": "regular", "paid_on": day, "checks": checks}
        run_id = call(owner, "POST", f"{acme}/pay-runs", run)["id"]

    for quarter in range(1, 5):
        filed = call(specialist, "POST", f"{year}/filings", {"quarter": quarter})
        assert filed["line_count"] == EMPLOYEES * TAXES
    wait_until(lambda: differences()[0]["unreleased_statements"] is not None)
    assert differences()[0]["unreleased_statements"] == EMPLOYEES
    assert len(call(reviewer, "POST", f"{year}/statements")["released"]) == EMPLOYEES

    # A new rate changes every line of every quarter.
    set_taxes(0.062)
    call(specialist, "PUT", f"{year}/taxes/t0", {"rates": [0.062] * 4})
    check = call(owner, "GET", f"{acme}/checks?employee_id={ids[0]}")["items"][0]
    call(owner, "POST", f"{acme}/checks/{check['id']}/void", {"reason": "never cashed"})
    wait_until(lambda: differences()[0]["draft_lines"] is not None)
    assert differences()[0]["draft_lines"] == 4 * EMPLOYEES * TAXES
    draft = call(specialist, "GET", f"{year}/draft?limit=10000")
    approval = {"fingerprint": draft["fingerprint"], "reason": "the rate was wrong"}
    with busy_neighbor(specialist, reviewer):
        assert len(call(specialist, "POST", f"{year}/amendments", approval)["items"]) == 4
        assert len(call(reviewer, "POST", f"{year}/statements")["released"]) == EMPLOYEES
    wait_until(lambda: not differences())

    # The last run is corrected to another year, and back.
    for paid_on, years in [("2024-10-15", [2024, 2025]), (day, [])]:
        call(owner, "POST", f"{acme}/pay-runs/{run_id}/date", {"paid_on": paid_on, "reason": "typo"})
        wait_until(lambda: all(each["draft_lines"] is not None for each in differences()))
        assert [each["year"] for each in differences()] == years

    totals = call(reviewer, "GET", f"{year}/quarters")["taxes"]
    assert len(totals) == TAXES and all(tax["year"]["due"] == tax["year"]["filed"] for tax in totals)
    assert all(each["agrees"] for each in call(owner, "GET", f"{year}/reconciliation")["items"])
    for path in [f"{acme}/employees", f"{acme}/pay-runs", f"{acme}/checks", f"{year}/filings",
                 f"{year}/statements", f"{year}/taxes", f"{acme}/filings/{filed['id']}/lines"]:
        assert call(owner, "GET", path)["items"]

    quarter = GROSS * PAY_RUNS / 4
    taxable = [quarter] * 3 + [ceiling - 3 * quarter]
    tax = sum((each * Decimal("0.062")).quantize(Decimal("0.01"), ROUND_HALF_UP) for each in taxable)
    statement = call(owner, "GET", f"{year}/statements?employee_id={ids[-1]}")["items"][1]
    assert statement["entries"][0]["figures"] == {"wages": 4 * quarter, "taxable": ceiling, "tax": tax}


with server():
    run_year()
