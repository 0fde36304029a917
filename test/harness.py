"""Writes registers for the scripts, and runs the built program, $PROGRAM, on them."""

import json
import os
import resource
import subprocess
from typing import NamedTuple


def sale(stretch, seller, buyer, date):
    return {"kind": "sale", "stretch": stretch, "seller": seller, "buyer": buyer, "date": date}


def lease(stretch, owner, tenant, date, last_day):
    return {"kind": "lease", "stretch": stretch, "owner": owner, "tenant": tenant, "date": date, "last_day": last_day}


def inheritance(deceased, heirs, date):
    return {"kind": "inheritance", "deceased": deceased, "heirs": heirs, "date": date}


def register(founders, first_day, entries):
    return {"opening": {"founders": founders, "first_day": first_day}, "entries": entries}


def save(village):
    with open("falaj.json", "w") as file:
        json.dump(village, file)


class Result(NamedTuple):
    stdout: str
    stderr: str
    seconds: float  # the processor's time, which other work on the machine affects least


def falaj(arguments, exit_code=0):
    """Runs a command on the register that was last saved, and checks its exit code."""
    before = resource.getrusage(resource.RUSAGE_CHILDREN)
    result = subprocess.run([os.environ["PROGRAM"], *arguments.split()], capture_output=True, text=True)
    after = resource.getrusage(resource.RUSAGE_CHILDREN)
    seconds = after.ru_utime + after.ru_stime - before.ru_utime - before.ru_stime
    print(f"{seconds:.2f}s {arguments[:60]}")
    assert result.returncode == exit_code, result.stderr
    return Result(result.stdout, result.stderr, seconds)
