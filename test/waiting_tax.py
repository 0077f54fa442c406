#!/usr/bin/env python3
"""Times small employers while a change to a tax waits for a large one's amendment.

A trigger makes Acme's amendment take 25 s. These are waits in Postgres, which a scene's clock doesn't
govern, so they need the built program.
"""
import itertools
import threading
import time
from concurrent.futures import ThreadPoolExecutor

from harness import ADMIN, add_account, call, send, server, sql, time_of, wait_until

FUTA = {"name": "FUTA", "rate": 0.006, "ceiling": 7000}
ASSIGNED = {"name": "A state's", "rate": 0.01, "ceiling": None, "applies_to": "assigned"}
serial = itertools.count(1)


class Payroll:
    """A year of an employer with one employee, whose four quarters are filed."""

    def __init__(self, year):
        self.id = call(ADMIN, "POST", "/employers", {"name": "An employer"})["id"]
        self.specialist = add_account("specialist")
        self.tax_year, self.year = year, f"years/{year}"
        self.employee_id = self.call("POST", "employees", {"reference": "ann", "name": "Ann"})["id"]
        for quarter in range(1, 5):
            self.call("POST", f"{self.year}/filings", {"quarter": quarter})

    def call(self, method, path, body=None):
        return call(self.specialist, method, f"/employers/{self.id}/{path}", body)

    def pay(self, year):
        run = {"reference": str(next(serial)), "kind": "bonus", "paid_on": f"{year}-01-15"}
        checks = [{"employee_id": self.employee_id, "gross": 1}]
        return self.call("POST", "pay-runs", {**run, "checks": checks})["id"]

    def amend(self):
        self.pay(self.tax_year)
        fingerprint = self.call("GET", f"{self.year}/draft")["fingerprint"]
        self.call("POST", f"{self.year}/amendments", {"fingerprint": fingerprint, "reason": "late"})

    def set_rates(self):
        self.call("PUT", f"{self.year}/taxes/futa", {"rates": [next(serial) % 100 / 1000] * 4})


def slow_down_filings(payroll):
    sql(f"""
      create function take_long() returns trigger language plpgsql
        as 'begin perform pg_sleep(25); return null; end';
      create trigger take_long after insert on filing
        for each row when (new.employer_id = {payroll.id}) execute function take_long()
    """)


def resend(token, method, path, body=None):
    """Sends it again each time that it gets 503, and returns any other status."""
    while (status := send(token, method, path, body)[0]) == 503:
        pass
    return status


def behind_a_large_amendment():
    acme, beta, gamma = Payroll(2026), Payroll(2026), Payroll(2026)
    slow_down_filings(acme)
    with ThreadPoolExecutor(20) as pool:
        amendment = pool.submit(acme.amend)
        time.sleep(1)
        tax = pool.submit(resend, specialist, "PUT", "/years/2026/taxes/ny", ASSIGNED)
        time.sleep(0.5)
        for waited in pool.map(time_of, [beta.amend, gamma.set_rates]):
            assert waited < 6, waited
        assert not amendment.done() and not tax.done()
        amendment.result()
        assert tax.result() == 200


def among_small_changes():
    """Six specialists set rates back to back, and a change to the tax gets through at its first try."""
    stop, counts = threading.Event(), [0] * 6

    def keep_setting_rates(n, payroll):
        while not stop.is_set():
            payroll.set_rates()
            counts[n] += 1

    payrolls = [Payroll(2024) for _ in counts]
    with ThreadPoolExecutor(len(payrolls)) as pool:
        setters = [pool.submit(keep_setting_rates, *each) for each in enumerate(payrolls)]
        try:
            wait_until(lambda: all(counts))
            for rate in [0.007, 0.008, 0.009]:
                call(specialist, "PUT", "/years/2024/taxes/futa", {**FUTA, "rate": rate})
                time.sleep(0.2)
        finally:
            stop.set()
    for setter in setters:
        setter.result()


with server():
    specialist = add_account("specialist")
    for year in range(2024, 2027):
        call(specialist, "PUT", f"/years/{year}/taxes/futa", FUTA)
    among_small_changes()
    behind_a_large_amendment()
