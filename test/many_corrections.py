#!/usr/bin/env python3
"""Has the built program, $PROGRAM, correct the first of many generations, and respell and strike many leases."""

import sys

sys.dont_write_bytecode = True

from harness import falaj, save
from villages import halvings, sliver_leases, two_founders

GENERATIONS = 500
LEASES = 20_000

save(two_founders(halvings(GENERATIONS) + sliver_leases(f"Tenant{n}" for n in range(LEASES))))

before = falaj("journal").stdout
corrected = falaj("inherit --from Heir0 Heir1=3/4 Cousin0=1/4 --on 2027-01-09 --corrects 1 --why quarters").stdout
assert corrected.count("now pass to") == GENERATIONS

respelled = falaj("respell Salim Salem --why deed").stdout
assert respelled == "Correction 2 (deed):\n  Respelled: Salim is now Salem.\n"
assert falaj("history").stdout.count("(correction 2)") == 1 + LEASES

# As one man, the two founders leave all 384 athars, and Heir1's three quarters end at 288.
joined = falaj("respell Salem Heir0 --join --why same").stdout
assert joined.splitlines()[2:] == ["  In entry 1, athars 380..383 now pass to Cousin0, not to Heir1."]

leases = " ".join(str(GENERATIONS + LEASES - n) for n in range(LEASES))
struck = falaj(f"strike {leases} --why unsigned").stdout
assert struck.count("Struck:") == LEASES

assert falaj("history").stdout.count("Entry") == GENERATIONS
assert falaj("journal").stdout == before + corrected + respelled + joined + struck
