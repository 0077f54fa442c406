"""Runs the built program for the scripts beside this, and times each route."""
import http.client
import json
import os
import re
import subprocess
import threading
import time
from contextlib import contextmanager
from decimal import Decimal

ADMIN = "an-admin-token-for-this-script"
slowest = {}


def send(token, method, path, body=None):
    """Returns the reply's status and its JSON, even if it's a refusal."""
    connection = http.client.HTTPConnection("127.0.0.1", int(os.environ["PORT"]), timeout=300)
    headers = {"authorization": f"Bearer {token}", "content-type": "application/json"}
    connection.request(method, path, json.dumps(body) if body else None, headers)
    reply = connection.getresponse()
    text = reply.read()
    connection.close()
    return reply.status, json.loads(text, parse_float=Decimal) if text else None


def call(token, method, path, body=None):
    began = time.monotonic()
    status, reply = send(token, method, path, body)
    assert status in ((204,) if method == "DELETE" else (200, 201)), (method, path, status, reply)
    route = method + " " + re.sub(r"\d+", "N", path.split("?")[0])
    if threading.current_thread() is not threading.main_thread():
        route += " (in the background)"
    slowest[route] = max(slowest.get(route, 0), time.monotonic() - began)
    return reply


def sql(statements):
    subprocess.run(["psql", "-Xq", os.environ["DATABASE_URL"], "-c", statements], check=True)


def time_of(request, *arguments):
    began = time.monotonic()
    request(*arguments)
    return time.monotonic() - began


def wait_until(condition):
    deadline = time.monotonic() + 120
    while not condition():
        assert time.monotonic() < deadline, "it took too long"
        time.sleep(0.1)


def is_up():
    try:
        return call(ADMIN, "GET", "/employers")
    except ConnectionError:
        return False


def add_account(role, **fields):
    account = call(ADMIN, "POST", "/accounts", {"name": role, "role": role, **fields})
    return call(ADMIN, "POST", f"/accounts/{account['id']}/token")["token"]


@contextmanager
def server():
    with open("server.log", "w") as log:
        settings = {**os.environ, "ADMIN_TOKEN": ADMIN}
        program = subprocess.Popen([os.environ["PROGRAM"]], env=settings, stdout=log, stderr=log)
    try:
        wait_until(is_up)
        yield
    finally:
        program.terminate()
        program.wait()
        for route, seconds in slowest.items():
            print(f"{seconds:6.2f} s  {route}")
