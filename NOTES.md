# Notes

## Rules that must always hold
1. Every moment of water has exactly one holder, however often a share is divided.
2. Nobody can sell or lease time they don't hold, and nobody loses time by someone else's deal.
3. A late entry or a correction that undermines another entry is refused, with the conflict explained.
4. Leased water always returns to its owner.
5. Heirs get exactly their shares, and nothing is lost to rounding.
6. Nothing recorded is ever lost: the journal only grows at its end. An entry or a correction that
   was refused changes nothing.
7. No water moves from one heir of an inheritance to another without the steward being told exactly
   which athars, and from whom to whom.
8. After any corrections and respellings, every turn and trace reads just as if the entries and names
   had been right from the start, and the struck entries never recorded.
9. A respelling changes nobody else's name, and two people never become one unless the steward asks
   for it.

## Other rules
These are the ones that neither SPEC.md nor README.md gives.

### Entries
- An entry takes effect at 06:00 on its date, even in the middle of a rotation, and a lease includes
  all of its last water day. Entries of one date take effect by number. None may be dated before the
  opening.
- The founders' shares add up to 384 athars, and a founder may have several.
- The heirs' shares are as the family agreed them, and add up to 1. Each unbroken stretch of the
  estate is divided by itself, in the order that the heirs are named. The rotation's end is a break.
- Nobody can give or receive water after their own inheritance, even as a tenant, so a namesake needs
  a fuller name.
- A move between heirs is water that one inheritance gave to one heir before a change, and gives to
  another after it, even on past days. So water that only leaves or joins an estate isn't one, and
  nor is that of an entry which is struck or changes its kind. An heir's new spelling is one if it
  comes by `--corrects`. Each move gets a line, and is as long as it can be. The lines go by
  inheritance, as `history` lists them afterwards, and then by athars.

### Corrections
- A corrected entry keeps its number, and no number is ever used again.
- A correction is refused if it changes nothing, or names an entry that's missing or struck, or an
  OLD that isn't known. A missing or needless `--join` is told ahead of any conflict.
- A conflict quotes the first entry that wouldn't hold, even if that's the corrected one. But an entry
  that has both spellings of a join is quoted ahead of any other, as it stands.
- Two people who are joined have one death. If both are founders, their shares stay apart in the
  opening.
- A reason can't have a line break of any kind, even at its end. It's printed as given, but control
  characters other than tabs are shown by their codes.

### Names
- A name is known while the opening or an entry, as they now stand, has it. A known name is always
  accepted, even if only an earlier version would have let it in, and a correction may keep it. Two
  known names stay two people until `respell` joins them.
- A new name is refused as a near match if it differs from another only in capitals, in spacing
  ("AbdulRahman", "Abdul Rahman"), in characters that can't be seen, or in the forms of its letters
  (as when Arabic is pasted from a PDF). A name that the same correction takes away doesn't count.
- A spelling that `respell` retired is refused for anyone in a deal, even the giver, and ahead of any
  other refusal. That lasts even if its new spelling is later respelled or struck, and the refusal
  still quotes what that correction said.
- A refusal shows a name's unseen characters by their codes, as in "Hamad<U+200B>". Marks of
  direction, such as U+200F, are among them, so they're refused with exit code 1. A name with a
  control character is a mistake in the arguments, with exit code 2.

### Dates and what's printed
- "Now" and "today" go by Oman's clock (UTC+4), whatever the computer's time zone.
- Printed clock times are rounded up to the second. The athars beside them are exact.
- A lease's "then back to" names the owner on the day that's printed, even if that owner's
  inheritance is recorded for a later day of the lease.
- When the calendar has no rotation for a day, the exit code is 2, and the complaint names the water
  day. So for `who` before 06:00, that's the date before the one that was typed.
- An opening in the year 0000 gets that complaint, and writes no file. A register that an earlier
  version opened in that year can still be used, apart from `turns` and `who`.

### Options and the file
- An option that takes a value is refused if it's given twice, so a sale to two buyers takes two
  entries.
- A file that can't be read, or whose history doesn't hold, is reported and never overwritten. So is
  one that has lost an entry without a correction in its journal. A respelling doesn't count for that.
