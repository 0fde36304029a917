#!/usr/bin/env python3
"""Has the built program, $PROGRAM, report on many generations of heirs and many dead tenants."""

import sys

sys.dont_write_bytecode = True

from harness import falaj, save
from villages import halvings, sliver_leases, two_founders

GENERATIONS = 500
LEASES = 10_000

# Heir0 rents much of Salim's water, and then his own is halved in each generation.
save(two_founders(sliver_leases(["Heir0"] * LEASES) + halvings(GENERATIONS)))

assert falaj("turns --on 2027-02-01").stdout.count(f"the tenant has died (entry {LEASES + 1})") == LEASES

# The estate shrinks from 4 athars to 3, which moves the boundary in every generation.
moves = falaj("sell 383..384 --from Heir0 --to Salim --on 2027-01-09").stdout.splitlines()[1:]
assert len(moves) == GENERATIONS
assert moves[-1] == (
    f"  In entry {LEASES + GENERATIONS}, athars 380+3/{2**GENERATIONS}..380+1/{2 ** (GENERATIONS - 2)}"
    f" now pass to Cousin{GENERATIONS - 1}, not to Heir{GENERATIONS}."
)
