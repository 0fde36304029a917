"""Builds old villages, and times the built program, $PROGRAM, on them."""

import json
import os
import resource
import subprocess
from fractions import Fraction


def register(founders, entries):
    shares = [f"{name}={Fraction(384, len(founders))}" for name in founders]
    return {"opening": {"founders": shares, "first_day": "1900-01-01"}, "entries": entries}


def death(deceased, heirs, year):
    return {"kind": "inheritance", "deceased": deceased, "heirs": heirs, "date": f"{year}-06-01"}


def generations(count, founders=96, order=list):
    """Each man leaves an eighth to his widow and the rest to three sons, and she leaves hers to them."""
    men = first = [f"P{n}" for n in range(founders)]
    entries = []
    for year in range(1910, 1910 + 15 * count, 15):
        sons = {man: [f"{man}.{n}" for n in range(3)] for man in order(men)}
        for man in sons:
            entries.append(death(man, [f"W{man}=1/8"] + [f"{son}=7/24" for son in sons[man]], year))
            entries.append(death(f"W{man}", [f"{son}=1/3" for son in sons[man]], year + 5))
        men = [son for man in men for son in sons[man]]
    return register(first, entries)


def falaj(village, arguments):
    """Returns what's printed, and the processor's time, which other work on the machine affects least."""
    with open("falaj.json", "w") as file:
        json.dump(village, file)
    before = resource.getrusage(resource.RUSAGE_CHILDREN)
    result = subprocess.run([os.environ["PROGRAM"], *arguments.split()], stdout=subprocess.PIPE, text=True, check=True)
    after = resource.getrusage(resource.RUSAGE_CHILDREN)
    return result.stdout, after.ru_utime + after.ru_stime - before.ru_utime - before.ru_stime


def check_pace(small, large, growth, arguments):
    """`large` has `growth` times the turns. Each may cost a little more, as its past is longer."""
    _, short = falaj(small, arguments)
    printed, long = falaj(large, arguments)
    print(f"{short:.2f}s, and {long:.2f}s for {growth:.1f} times the turns: {arguments}")
    assert long < 2.5 * growth * short, "the time grows faster than the turns"
    return printed
