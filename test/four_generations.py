#!/usr/bin/env python3
"""Checks that a fourth generation, with six times the turns, takes about six times as long."""

import sys

sys.dont_write_bytecode = True

from villages import check_pace, generations

three, four = generations(3), generations(4)
who = check_pace(three, four, 6, "who --on 2027-01-07 --at 07:00")
assert "Athars 1+41291/41472..2+2039/82944, held by P0.1.0.1.1 " in who
assert check_pace(three, four, 6, "history").count("Entry") == 96 * 2 * (1 + 3 + 9 + 27)
