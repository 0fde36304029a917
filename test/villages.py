"""The large histories that the scripts try."""

import random
from fractions import Fraction

from harness import inheritance, lease, register, sale


def two_founders(entries):
    return register(["Salim=380", "Heir0=4"], "2027-01-01", entries)


def halvings(count):
    """Heir0's water is halved in each generation."""
    return [inheritance(f"Heir{n}", [f"Heir{n + 1}=1/2", f"Cousin{n}=1/2"], "2027-02-01") for n in range(count)]


def sliver_leases(tenants):
    """Salim leases a sliver to each tenant for the year."""
    return [lease(f"{n}/101..{n + 1}/101", "Salim", tenant, "2027-01-01", "2027-12-31") for n, tenant in enumerate(tenants)]


def old_village(founders, entries):
    return register([f"{name}={Fraction(384, len(founders))}" for name in founders], "1900-01-01", entries)


def shuffled(items):
    return random.Random(1).sample(items, len(items))


def generations(count, founders=96, order=list):
    """Each man leaves an eighth to his widow and the rest to three sons, and she leaves hers to them."""
    men = first = [f"P{n}" for n in range(founders)]
    entries = []
    for year in range(1910, 1910 + 15 * count, 15):
        sons = {man: [f"{man}.{n}" for n in range(3)] for man in order(men)}
        for man in sons:
            entries.append(inheritance(man, [f"W{man}=1/8"] + [f"{son}=7/24" for son in sons[man]], f"{year}-06-01"))
            entries.append(inheritance(f"W{man}", [f"{son}=1/3" for son in sons[man]], f"{year + 5}-06-01"))
        men = [son for man in men for son in sons[man]]
    return old_village(first, entries)


def intermarried(count):
    """Three of each four heirs own water already."""
    draw = random.Random(1)
    founders = [f"P{n}" for n in range(96)]
    living, entries = list(founders), []
    for n in range(count):
        deceased = living.pop(draw.randrange(96))
        heirs = draw.sample(living, 3) + [f"P{96 + n}"]
        living.append(heirs[3])
        entries.append(inheritance(deceased, [f"{heir}=1/4" for heir in heirs], f"{1940 + n // 3}-06-01"))
    return old_village(founders, entries)


def slivers(count):
    """One owner sells from the end of the rotation to its start."""
    sales = [sale(f"{n}/401..{n + 1}/401", "P0", f"B{n}", "1910-01-01") for n in reversed(range(1, count))]
    return old_village(["P0"], sales)


def smallholders(count):
    founders = [f"P{n}" for n in range(count)]
    return old_village(founders, [inheritance(name, [f"Heir{name}=1"], "1910-06-01") for name in shuffled(founders)])
