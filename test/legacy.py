#!/usr/bin/env python3
"""Tests the old Python module by itself."""

import sys
import unittest
from datetime import date
from fractions import Fraction
from pathlib import Path

sys.dont_write_bytecode = True
sys.path.insert(0, str(Path(__file__).resolve().parent.parent / "legacy"))

from falaj_book import DAY_SECONDS, Book, Calendar

FIRST_DAY = date(2028, 2, 17)


def new_book():
    return Book(Calendar(FIRST_DAY), [("Salim", 100), ("Aisha", 8 * DAY_SECONDS - 100)])


class OldModule(unittest.TestCase):
    def test_a_rotation_runs_over_a_leap_day(self):
        calendar = Calendar(FIRST_DAY)
        self.assertEqual(calendar.dates(2)[::7], [date(2028, 2, 25), date(2028, 3, 3)])
        self.assertEqual([calendar.rotation_on(date(2028, 3, day)) for day in (3, 4)], [2, 3])
        self.assertRaises(ValueError, calendar.rotation_on, date(2028, 2, 16))

    def test_a_sale_overwrites_the_owner(self):
        book = new_book()
        book.sell("Salim", "Aisha", 40, 100)
        self.assertEqual(book.turns(FIRST_DAY), [("Salim", 0, 40), ("Aisha", 40, DAY_SECONDS)])
        self.assertRaises(ValueError, book.sell, "Salim", "Hamad", 30, 50)

    def test_a_lease_is_rubbed_out_after_its_last_day(self):
        book = new_book()
        book.lease("Salim", "Hamad", 0, 100, date(2028, 2, 25))
        for day, holder in [(date(2028, 2, 25), "Hamad"), (date(2028, 3, 4), "Salim")]:
            book.end_leases(day)
            self.assertEqual(book.turns(day)[0], (holder, 0, 100))

    def test_the_last_heir_gets_the_odd_seconds(self):
        book = new_book()
        book.inherit("Salim", [("Zahra", Fraction(1, 3)), ("Hamad", Fraction(2, 3))])
        self.assertEqual(book.turns(FIRST_DAY)[:2], [("Zahra", 0, 33), ("Hamad", 33, 100)])


unittest.main()
