# Falaj Water Share Register

Records the sales, leases and inheritances of water time on an Omani canal, and tells the steward
whose turn it is and why. It stores only the history, and replays all of it in exact fractions.

A rotation lasts 8 days, each from 06:00 to 06:00. Its time is counted in *athars* of half an hour,
from 0 to 384, so the stretch `48..50+1/2` is 06:00 to 07:15 on the second day of every rotation.

## Running it

Build with `stet build`, which needs Python 3.11 or later and a C compiler. That writes tmp/main,
which needs the folder main.foreign beside it. The register is falaj.json, or `--register FILE`.

    $ tmp/main open --on 2027-01-01 Salim=40 Aisha=200 Khalfan=144
    Opened 2027-01-01, with these athars: Salim (40), Aisha (200), Khalfan (144).
    $ tmp/main sell 0..4 --from Salim --to Hamad --on 2027-01-09
    Entry 1, 2027-01-09: Salim sells athars 0..4 to Hamad.
    $ tmp/main lease 30..40 --from Salim --to Nasser --on 2027-01-10 --through 2027-04-30
    Entry 2, 2027-01-10: Salim leases athars 30..40 to Nasser through 2027-04-30.
    $ tmp/main inherit --from Salim Zahra=1/8 Badr=7/8 --on 2027-01-20
    Entry 3, 2027-01-20: the water of Salim passes to Zahra (1/8), Badr (7/8).
    $ tmp/main turns --on 2027-02-02 --days 1
    2027-02-02: rotation 5, day 1
    From     Until    Athars     Holder  Why
    06:00    08:00    0..4       Hamad   bought from Salim on 2027-01-09 (entry 1)
    08:00    10:15    4..8+1/2   Zahra   inherited from Salim on 2027-01-20 (entry 3)
    10:15    21:00    8+1/2..30  Badr    inherited from Salim on 2027-01-20 (entry 3)
    21:00    02:00+1  30..40     Nasser  leased through 2027-04-30, then back to Badr (entry 2)
    02:00+1  06:00+1  40..48     Aisha   founding share
    $ tmp/main trace 30..40 --on 2027-02-02
    Athars 30..40, held by Nasser on 2027-02-02:
      Nasser  leased through 2027-04-30, then back to Badr (entry 2)
      Badr    inherited from Salim on 2027-01-20 (entry 3)
      Salim   founding share
    $ tmp/main sell 3..9 --from Salim --to Aisha --on 2027-01-05
    falaj: refused: it would undermine a later entry.
      Entry 1, 2027-01-09: Salim sells athars 0..4 to Hamad.
      But with the new entry, on 2027-01-09 athars 3..4 belong to Aisha (the new entry), not to Salim.

`turns` alone prints the next 8 days, and `+1` marks a time after midnight. `who` prints and traces
the turn that's running now, or `who --on 2027-02-03 --at 01:30` another. `history` lists the entries.
The exit code is 1 for a refusal, and 2 for arguments or a file that can't be used.

## The old Python module

legacy/falaj_book.py has a rotation calendar, and a table of balances that it overwrites. The
register calls the calendar for each rotation's dates (src/rotations.stet). Only the tests call the
table (src/old_book.tests). They compare the two programs' turns on three years of an invented
village and on generated deals, and show where the old one rounds.

## What's proved

- The rotation is always cut into parcels with no gap or overlap, so each moment has exactly one
  holder, however fine the fractions get.
- A sale or a lease among the living goes through exactly when the giver owns all of that time and
  none of it is leased out. It changes just that time, and takes nothing from anyone else.
- A lease leaves the owner as it was, and an inheritance leaves every lease as it was. After a
  lease's last day, its water's holder is the owner, until it's leased again.

Those are proved of the rule for each kind of entry. That the replay hands every entry to its rule,
in order of date, is only tested.

**Checked on every run:** the whole history is replayed when it's read, and again with any new entry
before that's saved. Each rotation from Python has to have 8 dates, including the one asked for.

**Only tested:** the arithmetic of fractions, which time each heir gets, the chain of past owners,
the calendar, the printed turns and explanations, and that the file survives a crash, a power cut or
two commands at once.
