#!/usr/bin/env python3
"""Runs each command of the built program, $PROGRAM, on two centuries of entries."""

import sys
from datetime import date, timedelta

sys.dont_write_bytecode = True

from harness import falaj, inheritance, register, sale, save

FIRST_DAY = date(1830, 1, 1)
SALES = 20_000
GENERATIONS = 500


def on(offset):
    return (FIRST_DAY + timedelta(days=offset)).isoformat()


# Salim sells off slivers from the end of his share, while a seventh of a seventh is handed down.
sales = [sale(f"{SALES - n - 1}/101..{SALES - n}/101", "Salim", f"Buyer{n}", on(3 * n + 1)) for n in range(SALES)]
deaths = [inheritance(f"Heir{n}", [f"Heir{n + 1}=1/7", f"Cousin{n}=6/7"], on(140 * n)) for n in range(GENERATIONS)]
save(register(["Salim=383", "Heir0=1"], on(0), sales + deaths))

end = on(72_000)
sliver = f"383..383+1/{7**GENERATIONS}"
assert sliver in falaj(f"turns --on {end}").stdout
assert falaj(f"trace 383..384 --on {end}").stdout.count("founding share") == GENERATIONS + 1
assert f"held by Buyer{SALES - 1}" in falaj(f"who --on {end} --at 06:00").stdout
assert f"Entry {SALES}," in falaj(f"sell 0..1/200 --from Salim --to Amal --on {on(0)}", exit_code=1).stderr
falaj(f"lease 300..301 --from Salim --to Amal --on {on(0)} --through {on(90)}")
falaj(f"inherit --from Salim Amal=1/3 Badr=2/3 --on {end}")
assert falaj("history").stdout.count("Entry") == SALES + GENERATIONS + 2
