"""The steward's old book: a rotation calendar, and a table of balances.

The register still gets each rotation's dates from Calendar. It has taken over from Book, which
overwrites its balances, so it can't say how anyone came by them, and which rounds to whole seconds.
Book is kept for the tests that compare the two.
"""

from dataclasses import dataclass, replace
from datetime import date, timedelta
from itertools import groupby

ROTATION_DAYS = 8
DAY_SECONDS = 24 * 60 * 60


class Calendar:
    """Rotations follow each other with no break. Number 1 begins on first_day."""

    def __init__(self, first_day):
        self.first_day = first_day

    def rotation_on(self, day):
        if day < self.first_day:
            raise ValueError(f"{day} is before the first rotation")
        return (day - self.first_day).days // ROTATION_DAYS + 1

    def dates(self, rotation):
        start = self.first_day + timedelta(days=(rotation - 1) * ROTATION_DAYS)
        return [start + timedelta(days=offset) for offset in range(ROTATION_DAYS)]


@dataclass
class Balance:
    owner: str
    seconds: int
    tenant: str | None = None
    lease_ends: date | None = None


class Book:
    """The balances, in the order that they get the water. Times are seconds into the rotation."""

    def __init__(self, calendar, shares):
        self.calendar = calendar
        self.balances = [Balance(owner, seconds) for owner, seconds in shares]
        if sum(row.seconds for row in self.balances) != ROTATION_DAYS * DAY_SECONDS:
            raise ValueError("the shares don't fill the rotation")

    def sell(self, seller, buyer, start, end):
        for row in self._held_rows(seller, start, end):
            row.owner = buyer

    def lease(self, owner, tenant, start, end, last_day):
        for row in self._held_rows(owner, start, end):
            row.tenant, row.lease_ends = tenant, last_day

    def end_leases(self, today):
        """Rubs out the leases that are over. The steward has to do this each morning."""
        for row in self.balances:
            if row.tenant and row.lease_ends < today:
                row.tenant = row.lease_ends = None

    def inherit(self, deceased, heirs):
        """Divides each stretch among (name, Fraction) pairs. The last heir gets the odd seconds."""
        estate = [run for run in self._runs(lambda row: row.owner) if run[0] == deceased]
        if not estate:
            raise ValueError(f"{deceased} owns no water")
        for _, start, end in estate:
            lengths = [int((end - start) * share) for _, share in heirs]
            lengths[-1] += end - start - sum(lengths)
            for (heir, _), length in zip(heirs, lengths):
                for row in self._rows(start, start + length):
                    row.owner = heir
                start += length

    def turns(self, day):
        """Lists (holder, start, end) for a day, in seconds into that day, as the table stands now."""
        dates = self.calendar.dates(self.calendar.rotation_on(day))
        dawn = dates.index(day) * DAY_SECONDS
        return [
            (holder, max(start - dawn, 0), min(end - dawn, DAY_SECONDS))
            for holder, start, end in self._runs(lambda row: row.tenant or row.owner)
            if start < dawn + DAY_SECONDS and end > dawn
        ]

    def _runs(self, name_of):
        start = 0
        for name, rows in groupby(self.balances, name_of):
            end = start + sum(row.seconds for row in rows)
            yield name, start, end
            start = end

    def _held_rows(self, owner, start, end):
        rows = self._rows(start, end)
        if any(row.owner != owner or row.tenant for row in rows):
            raise ValueError(f"{owner} doesn't hold that time")
        return rows

    def _rows(self, start, end):
        first = self._split(start)
        return self.balances[first : self._split(end)]

    def _split(self, second):
        """Returns the index of the row that begins at this second, splitting a row if need be."""
        for index, row in enumerate(self.balances):
            if second == 0:
                return index
            if second < row.seconds:
                self.balances.insert(index + 1, replace(row, seconds=row.seconds - second))
                row.seconds = second
                return index + 1
            second -= row.seconds
        return len(self.balances)
