#!/usr/bin/env python3
"""Has the built program, $PROGRAM, report on many generations of heirs and many dead tenants."""

import json
import os
import subprocess

GENERATIONS = 500
LEASES = 10_000


def falaj(arguments):
    return subprocess.run([os.environ["PROGRAM"], *arguments.split()], stdout=subprocess.PIPE, text=True, check=True).stdout


# Heir0 rents much of Salim's water, and then his own is halved in each generation.
entries = [
    {"kind": "lease", "stretch": f"{n}/101..{n + 1}/101", "owner": "Salim", "tenant": "Heir0", "date": "2027-01-01", "last_day": "2027-12-31"}
    for n in range(LEASES)
] + [
    {"kind": "inheritance", "deceased": f"Heir{n}", "heirs": [f"Heir{n + 1}=1/2", f"Cousin{n}=1/2"], "date": "2027-02-01"}
    for n in range(GENERATIONS)
]
with open("falaj.json", "w") as file:
    json.dump({"opening": {"founders": ["Salim=380", "Heir0=4"], "first_day": "2027-01-01"}, "entries": entries}, file)

assert falaj("turns --on 2027-02-01").count(f"the tenant has died (entry {LEASES + 1})") == LEASES

# The estate shrinks from 4 athars to 3, which moves the boundary in every generation.
moves = falaj("sell 383..384 --from Heir0 --to Salim --on 2027-01-09").splitlines()[1:]
assert len(moves) == GENERATIONS
assert moves[-1] == (
    f"  In entry {LEASES + GENERATIONS}, athars 380+3/{2**GENERATIONS}..380+1/{2 ** (GENERATIONS - 2)}"
    f" now pass to Cousin{GENERATIONS - 1}, not to Heir{GENERATIONS}."
)
