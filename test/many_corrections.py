#!/usr/bin/env python3
"""Has the built program, $PROGRAM, correct the first of many generations, and respell and strike many leases."""

import json
import os
import subprocess
import time

GENERATIONS = 500
LEASES = 20_000


def falaj(arguments):
    began = time.monotonic()
    result = subprocess.run([os.environ["PROGRAM"], *arguments.split()], stdout=subprocess.PIPE, text=True, check=True)
    print(f"{time.monotonic() - began:.2f}s {arguments[:60]}")
    return result.stdout


entries = [
    {"kind": "inheritance", "deceased": f"Heir{n}", "heirs": [f"Heir{n + 1}=1/2", f"Cousin{n}=1/2"], "date": "2027-02-01"}
    for n in range(GENERATIONS)
] + [
    {"kind": "lease", "stretch": f"{n}/101..{n + 1}/101", "owner": "Salim", "tenant": f"Tenant{n}", "date": "2027-01-01", "last_day": "2027-12-31"}
    for n in range(LEASES)
]
with open("falaj.json", "w") as file:
    json.dump({"opening": {"founders": ["Salim=380", "Heir0=4"], "first_day": "2027-01-01"}, "entries": entries}, file)

before = falaj("journal")
corrected = falaj("inherit --from Heir0 Heir1=3/4 Cousin0=1/4 --on 2027-01-09 --corrects 1 --why quarters")
assert corrected.count("now pass to") == GENERATIONS

respelled = falaj("respell Salim Salem --why deed")
assert respelled == "Correction 2 (deed):\n  Respelled: Salim is now Salem.\n"
assert falaj("history").count("(correction 2)") == 1 + LEASES

# As one man, the two founders leave all 384 athars, and Heir1's three quarters end at 288.
joined = falaj("respell Salem Heir0 --join --why same")
assert joined.splitlines()[2:] == ["  In entry 1, athars 380..383 now pass to Cousin0, not to Heir1."]

leases = " ".join(str(GENERATIONS + LEASES - n) for n in range(LEASES))
struck = falaj(f"strike {leases} --why unsigned")
assert struck.count("Struck:") == LEASES

assert falaj("history").count("Entry") == GENERATIONS
assert falaj("journal") == before + corrected + respelled + joined + struck
