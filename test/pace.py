#!/usr/bin/env python3
"""Checks that the time grows in step with the turns, however they came to be so many."""

import random
import re
import sys
from fractions import Fraction

sys.dont_write_bytecode = True

from villages import check_pace, death, falaj, generations, register


def shuffled(items):
    return random.Random(1).sample(items, len(items))


def intermarried(count):
    """Three of each four heirs own water already."""
    draw = random.Random(1)
    founders = [f"P{n}" for n in range(96)]
    living, entries = list(founders), []
    for n in range(count):
        deceased = living.pop(draw.randrange(96))
        heirs = draw.sample(living, 3) + [f"P{96 + n}"]
        living.append(heirs[3])
        entries.append(death(deceased, [f"{heir}=1/4" for heir in heirs], 1940 + n // 3))
    return register(founders, entries)


def slivers(count):
    """One owner sells from the end of the rotation to its start."""
    sales = [
        {"kind": "sale", "stretch": f"{n}/401..{n + 1}/401", "seller": "P0", "buyer": f"B{n}", "date": "1910-01-01"}
        for n in reversed(range(1, count))
    ]
    return register(["P0"], sales)


def smallholders(count):
    founders = [f"P{n}" for n in range(count)]
    return register(founders, [death(name, [f"Heir{name}=1"], 1910) for name in shuffled(founders)])


def plain_turns(village):
    """Replays inheritances, and lists the turns of the rotation as (start, end, owner)."""
    estates, start = {}, 0
    for founder in village["opening"]["founders"]:
        name, athars = founder.split("=")
        estates[name] = [(start, start + Fraction(athars))]
        start += Fraction(athars)
    for entry in sorted(village["entries"], key=lambda entry: entry["date"]):
        holdings = []
        for start, end in sorted(estates.pop(entry["deceased"])):
            holdings.append((holdings.pop()[0] if holdings and holdings[-1][1] == start else start, end))
        for start, end in holdings:
            length = end - start
            for name, share in (heir.split("=") for heir in entry["heirs"]):
                estates.setdefault(name, []).append((start, start + length * Fraction(share)))
                start += length * Fraction(share)
    return {(start, end, name) for name, estate in estates.items() for start, end in estate}


def printed_turns(village):
    rows = re.findall(r"(\S+)\.\.(\S+) +(\S+)", falaj(village, "turns --on 2027-01-07")[0])
    return {(*(sum(map(Fraction, moment.split("+"))) for moment in row[:2]), row[2]) for row in rows}


small, large = intermarried(150), intermarried(210)
turns = plain_turns(large)
assert printed_turns(large) == turns
check_pace(small, large, len(turns) / len(plain_turns(small)), "history")

# Respelling a founder replays both histories, to look for moves between heirs.
for small, large, growth in [
    (generations(3, order=shuffled), generations(4, order=shuffled), 6),
    (generations(5, founders=1), generations(6, founders=1), 6),
    (slivers(5_000), slivers(50_000), 10),
    (smallholders(3_000), smallholders(30_000), 10),
]:
    check_pace(small, large, growth, "respell P0 Salim --why deed")
