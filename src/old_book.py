"""The Python side of old_book.stet."""

import json
from datetime import date, timedelta
from fractions import Fraction

from falaj_book import Book, Calendar
from stet import OldTurn, Refused


def number(text):
    return sum(map(Fraction, text.split("+")))


def seconds(athars):
    exact = number(athars) * 1800
    assert exact.denominator == 1, "the old book only has whole seconds"
    return int(exact)


def shares(texts, read_amount):
    return [(name, read_amount(amount)) for name, amount in (text.split("=") for text in texts)]


def write(book, entry):
    if entry["kind"] == "inheritance":
        return book.inherit(entry["deceased"], shares(entry["heirs"], number))
    start, end = map(seconds, entry["stretch"].split(".."))
    if entry["kind"] == "sale":
        return book.sell(entry["seller"], entry["buyer"], start, end)
    return book.lease(entry["owner"], entry["tenant"], start, end, date.fromisoformat(entry["last_day"]))


def turns(first_day, founders, entries, days):
    book = Book(Calendar(first_day), shares(json.loads(founders), seconds))
    entries = json.loads(entries)
    daily = []
    for offset in range(days):
        today = first_day + timedelta(days=offset)
        book.end_leases(today)
        for entry in entries:
            if entry["date"] == today.isoformat():
                try:
                    write(book, entry)
                except ValueError:
                    raise Refused()
        daily.append([OldTurn(*turn) for turn in book.turns(today)])
    return daily
