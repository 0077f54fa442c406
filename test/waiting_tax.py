#!/usr/bin/env python3
"""Times small employers while a change to a tax waits for a large one's amendment.

A trigger makes that amendment slow. The limits on these waits are Postgres's, which a scene's clock
doesn't govern, so they need the built program.
"""
import itertools
import threading
import time
from concurrent.futures import ThreadPoolExecutor

from harness import ADMIN, add_account, call, send, server, sql, time_of, wait_until

FUTA = {"name": "FUTA", "rate": 0.006, "ceiling": 7000}
ASSIGNED = {"name": "A state's", "rate": 0.01, "ceiling": None, "applies_to": "assigned"}
serial = itertools.count(1)


class Payroll:
    """A year of an employer with one employee, whose four quarters are filed."""

    def __init__(self, year):
        self.id = call(ADMIN, "POST", "/employers", {"name": "An employer"})["id"]
        self.specialist = add_account("specialist")
        self.tax_year, self.year = year, f"years/{year}"
        self.longest_wait = 0
        self.employee_id = self.call("POST", "employees", {"reference": "ann", "name": "Ann"})["id"]
        for quarter in range(1, 5):
            self.call("POST", f"{self.year}/filings", {"quarter": quarter})

    def call(self, method, path, body=None, token=None):
        began = time.monotonic()
        reply = call(token or self.specialist, method, f"/employers/{self.id}/{path}", body)
        self.longest_wait = max(self.longest_wait, time.monotonic() - began)
        return reply

    def pay(self, year):
        run = {"reference": str(next(serial)), "kind": "bonus", "paid_on": f"{year}-01-15"}
        checks = [{"employee_id": self.employee_id, "gross": 1}]
        return self.call("POST", "pay-runs", {**run, "checks": checks})["id"]

    def amend(self):
        self.pay(self.tax_year)
        fingerprint = self.call("GET", f"{self.year}/draft")["fingerprint"]
        self.call("POST", f"{self.year}/amendments", {"fingerprint": fingerprint, "reason": "late"})

    def set_rates(self):
        self.call("PUT", f"{self.year}/taxes/futa", {"rates": [next(serial) % 100 / 1000] * 4})

    def remove_rates(self):
        self.call("DELETE", f"{self.year}/taxes/futa")

    def release(self):
        self.call("POST", f"{self.year}/statements", token=reviewer)


def slow_down_filings(payroll, seconds):
    sql(f"""
      create or replace function take_long() returns trigger language plpgsql
        as 'begin perform pg_sleep({seconds}); return null; end';
      create or replace trigger take_long after insert on filing
        for each row when (new.employer_id = {payroll.id}) execute function take_long()
    """)


def resend(token, method, path, body=None):
    """Sends it again each time that it gets 503, and returns any other status."""
    while (status := send(token, method, path, body)[0]) == 503:
        pass
    return status


def behind_a_large_amendment():
    acme, beta, gamma = Payroll(2026), Payroll(2026), Payroll(2026)
    slow_down_filings(acme, seconds=25)
    with ThreadPoolExecutor(20) as pool:
        amendment = pool.submit(acme.amend)
        time.sleep(1)
        tax = pool.submit(resend, specialist, "PUT", "/years/2026/taxes/ny", ASSIGNED)
        time.sleep(0.5)
        for waited in pool.map(time_of, [beta.amend, gamma.set_rates]):
            assert waited < 6, waited
        assert not amendment.done() and not tax.done()
        amendment.result()
        assert tax.result() == 200


def whatever_is_waiting():
    """Each kind of change to a tax waits at once, while small employers do each kind of work.

    In 2023 they wait for Acme's amendment. In 2022 they wait for a correction to a date, which has
    taken its turn in that year, and is waiting for the amendment.
    """
    acme, years = Payroll(2023), [2022, 2023]
    correction = f"/employers/{acme.id}/pay-runs/{acme.pay(2022)}/date"
    for year in years:
        call(specialist, "PUT", f"/years/{year}/taxes/typo", ASSIGNED)
    small = [(Payroll(year), add_account("specialist")) for year in years]
    slow_down_filings(acme, seconds=12)

    def keep_working(payroll):
        while not amendment.done():
            payroll.set_rates()
            payroll.remove_rates()
            payroll.amend()
            payroll.release()
        return payroll.longest_wait

    def keep_filing(year):
        waits = []
        while not amendment.done():
            waits.append(Payroll(year).longest_wait)
        return max(waits)

    with ThreadPoolExecutor(20) as pool:
        amendment = pool.submit(acme.amend)
        time.sleep(1)
        new_date = {"paid_on": "2023-01-15", "reason": "typo"}
        moved = pool.submit(resend, specialist, "POST", correction, new_date)
        workers, changes = [], []
        for payroll, token in small:
            workers += [pool.submit(keep_working, payroll), pool.submit(keep_filing, payroll.tax_year)]
            for method, code, body in [("PUT", "ny", ASSIGNED), ("PUT", "futa", FUTA), ("DELETE", "typo", None)]:
                time.sleep(0.3)
                changes.append(pool.submit(resend, token, method, f"/{payroll.year}/taxes/{code}", body))

    amendment.result()
    waits = [worker.result() for worker in workers]
    assert max(waits) < 6, waits
    assert moved.result() == 200 and [change.result() for change in changes] == [200, 200, 204] * 2


def among_small_changes():
    """Six specialists set rates back to back, and a change to the tax gets through at its first try."""
    stop, counts = threading.Event(), [0] * 6

    def keep_setting_rates(n, payroll):
        while not stop.is_set():
            payroll.set_rates()
            counts[n] += 1

    payrolls = [Payroll(2024) for _ in counts]
    with ThreadPoolExecutor(len(payrolls)) as pool:
        setters = [pool.submit(keep_setting_rates, *each) for each in enumerate(payrolls)]
        try:
            wait_until(lambda: all(counts))
            for rate in [0.007, 0.008, 0.009]:
                call(specialist, "PUT", "/years/2024/taxes/futa", {**FUTA, "rate": rate})
                time.sleep(0.2)
        finally:
            stop.set()
    for setter in setters:
        setter.result()


with server():
    specialist, reviewer = add_account("specialist"), add_account("reviewer")
    for year in range(2022, 2027):
        call(specialist, "PUT", f"/years/{year}/taxes/futa", FUTA)
    among_small_changes()
    whatever_is_waiting()
    behind_a_large_amendment()
