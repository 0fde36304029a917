#!/usr/bin/env python3
"""Checks that the time grows in step with the turns, however they came to be so many."""

import re
import sys
from fractions import Fraction

sys.dont_write_bytecode = True

from harness import falaj, save
from villages import generations, intermarried, shuffled, slivers, smallholders


def check_pace(small, large, growth, arguments):
    """`large` has `growth` times the turns. Each may cost a little more, as its past is longer."""
    save(small)
    short = falaj(arguments)
    save(large)
    long = falaj(arguments)
    assert long.seconds < 2.5 * growth * short.seconds, f"the time grows faster than {growth:.1f} times the turns"
    return long.stdout


def plain_turns(village):
    """Replays inheritances, and lists the turns of the rotation as (start, end, owner)."""
    estates, start = {}, 0
    for founder in village["opening"]["founders"]:
        name, athars = founder.split("=")
        estates[name] = [(start, start + Fraction(athars))]
        start += Fraction(athars)
    for entry in sorted(village["entries"], key=lambda entry: entry["date"]):
        holdings = []
        for start, end in sorted(estates.pop(entry["deceased"])):
            holdings.append((holdings.pop()[0] if holdings and holdings[-1][1] == start else start, end))
        for start, end in holdings:
            length = end - start
            for name, share in (heir.split("=") for heir in entry["heirs"]):
                estates.setdefault(name, []).append((start, start + length * Fraction(share)))
                start += length * Fraction(share)
    return {(start, end, name) for name, estate in estates.items() for start, end in estate}


def printed_turns(village):
    save(village)
    rows = re.findall(r"(\S+)\.\.(\S+) +(\S+)", falaj("turns --on 2027-01-07").stdout)
    return {(*(sum(map(Fraction, moment.split("+"))) for moment in row[:2]), row[2]) for row in rows}


three, four = generations(3), generations(4)
who = check_pace(three, four, 6, "who --on 2027-01-07 --at 07:00")
assert "Athars 1+41291/41472..2+2039/82944, held by P0.1.0.1.1 " in who
assert check_pace(three, four, 6, "history").count("Entry") == 96 * 2 * (1 + 3 + 9 + 27)

small, large = intermarried(150), intermarried(210)
turns = plain_turns(large)
assert printed_turns(large) == turns
check_pace(small, large, len(turns) / len(plain_turns(small)), "history")

# Respelling a founder replays both histories, to look for moves between heirs.
for small, large, growth in [
    (generations(3, order=shuffled), generations(4, order=shuffled), 6),
    (generations(5, founders=1), generations(6, founders=1), 6),
    (slivers(5_000), slivers(50_000), 10),
    (smallholders(3_000), smallholders(30_000), 10),
]:
    check_pace(small, large, growth, "respell P0 Salim --why deed")
