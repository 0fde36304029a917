#!/usr/bin/env python3
"""Runs each command of the built program, $PROGRAM, on two centuries of entries."""

import json
import os
import subprocess
import time
from datetime import date, timedelta

FIRST_DAY = date(1830, 1, 1)
SALES = 20_000
GENERATIONS = 500


def on(offset):
    return (FIRST_DAY + timedelta(days=offset)).isoformat()


def falaj(arguments, exit_code=0):
    began = time.monotonic()
    result = subprocess.run([os.environ["PROGRAM"], *arguments.split()], capture_output=True, text=True)
    print(f"{time.monotonic() - began:.2f}s {arguments}")
    assert result.returncode == exit_code, result.stderr
    return result.stdout + result.stderr


# Salim sells off slivers from the end of his share, while a seventh of a seventh is handed down.
entries = [
    {"kind": "sale", "stretch": f"{SALES - n - 1}/101..{SALES - n}/101", "seller": "Salim", "buyer": f"Buyer{n}", "date": on(3 * n + 1)}
    for n in range(SALES)
] + [
    {"kind": "inheritance", "deceased": f"Heir{n}", "heirs": [f"Heir{n + 1}=1/7", f"Cousin{n}=6/7"], "date": on(140 * n)}
    for n in range(GENERATIONS)
]
with open("falaj.json", "w") as file:
    json.dump({"opening": {"founders": ["Salim=383", "Heir0=1"], "first_day": on(0)}, "entries": entries}, file)

end = on(72_000)
sliver = f"383..383+1/{7**GENERATIONS}"
assert sliver in falaj(f"turns --on {end}")
assert falaj(f"trace 383..384 --on {end}").count("founding share") == GENERATIONS + 1
assert f"held by Buyer{SALES - 1}" in falaj(f"who --on {end} --at 06:00")
assert f"Entry {SALES}," in falaj(f"sell 0..1/200 --from Salim --to Amal --on {on(0)}", exit_code=1)
falaj(f"lease 300..301 --from Salim --to Amal --on {on(0)} --through {on(90)}")
falaj(f"inherit --from Salim Amal=1/3 Badr=2/3 --on {end}")
assert falaj("history").count("Entry") == SALES + GENERATIONS + 2
