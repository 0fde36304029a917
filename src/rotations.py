"""The Python side of rotations.stet."""

from falaj_book import Calendar
from stet import Rotation


def rotation_on(first_day, day):
    calendar = Calendar(first_day)
    number = calendar.rotation_on(day)
    try:
        return Rotation(number, calendar.dates(number))
    except OverflowError:
        return None
