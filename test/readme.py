#!/usr/bin/env python3
"""Runs README.md's example, and compares what it prints with the replies that are shown there."""
import os
import re
import subprocess
from pathlib import Path

from harness import ADMIN, server

readme = (Path(__file__).resolve().parent.parent / "README.md").read_text(encoding="utf-8")
example = "".join(re.findall(r"```sh\n(.*?)```", readme, re.DOTALL))

# A reply is one line, which the page may wrap and shorten.
replies = [re.sub(r"#> *|\n", "", shown) for shown in re.findall(r"(?m)(?:^#>.*\n)+", example)]
assert replies

with server():
    printed = subprocess.run(
        ["sh", "-ec", example.replace(":8080", f":{os.environ['PORT']}")],
        env={**os.environ, "ADMIN_TOKEN": ADMIN}, stdout=subprocess.PIPE, text=True, check=True, timeout=120,
    ).stdout.splitlines()

assert len(printed) == len(replies), printed
for line, reply in zip(printed, replies):
    assert re.fullmatch(".*".join(map(re.escape, reply.split("…"))), line), (reply, line)
