# Notes

## Open questions for the owner
None.

## Rules that must always hold
1. Every moment of water has exactly one holder, however often a share is divided.
2. Nobody can sell or lease time they don't hold, and nobody loses time by someone else's deal.
3. A late entry or a correction that undermines another entry is refused, with the conflict explained.
4. Leased water always returns to its owner.
5. Heirs get exactly their shares, and nothing is lost to rounding.
6. Nothing recorded is ever lost: the journal only grows at its end. An entry or a correction that
   was refused changes nothing.
7. No water moves from one heir of an inheritance to another without the steward being told exactly
   which athars, and from whom to whom.
8. After any corrections, every moment's holder and past owners are just as if the entries had been
   right from the start, and the struck ones never recorded.
9. After a respelling, every turn and trace reads just as if the name had been right from the start.
10. A respelling changes nobody else's name.
11. Two people never become one unless the steward asks for it.

## Other rules
- An entry takes effect at 06:00 on its date, even in the middle of a rotation. Entries of one date
  take effect by number, which a correction keeps. None may be dated before the opening.
- A correction replaces one entry with any deal, or strikes out several, all or none. It's refused if
  it changes nothing, or names an entry that's missing or struck. No number is ever used again.
- `respell` is a correction too. It's refused if the old name isn't known, or the new one is the same.
  A new name that isn't exactly a known one is checked against all the names but the old one.
- `respell --join` makes two people one, with one estate and one death. A missing or needless `--join`
  is told ahead of any conflict. A join is refused if any entry would then no longer hold. One that has
  both spellings, such as a sale from one to the other or an inheritance with both as heirs, never
  would, and is quoted as it stands, ahead of any other conflict. Two founders' shares stay apart in
  the opening.
- Otherwise a correction's refusal quotes the first entry that wouldn't hold, even if that's the
  corrected one.
- A reason is blank if nothing in it can be seen, and can't have a line break of any kind, even at its
  end. It's printed as given, but control characters other than tabs are shown by their codes.
- `history` leaves out struck entries, and ends each line that a correction changed, even the
  opening's, with the latest such correction's number.
- The journal keeps the very lines that were printed, so a respelling changes none of them, not even
  the opening's. An entry from before there was a journal has its own line there, but no moves.
- An opening in the year 0000 is refused with exit code 2, and writes no file. A register that an
  earlier version opened in that year can still be used, apart from `turns` and `who`.
- When the calendar has no rotation for a day, the complaint names the water day. So for `who` before
  06:00, that's the date before the one that was typed.
- A lease includes all of its last water day, until 06:00 the next morning.
- Time that's leased out can't be sold or sublet: one has to own it and have the use of it.
- Someone who owns no water has no inheritance, even if they're a tenant.
- A death that would undermine a deal recorded ahead is refused, even if the deceased was only its
  tenant. The inheritance has to be dated on or after the deal's first day.
- A lease runs to its last day in its tenant's name, even if they die. From the date of the tenant's
  inheritance, `turns`, `who` and `trace` add that entry to the lease's reason.
- The founders' shares add up to 384 athars, and a founder may have several.
- The heirs' shares are as the family agreed them, and add up to 1. Each unbroken stretch of the
  estate is divided by itself, in the order that the heirs are named. The rotation's end is a break.
  So every heir takes a part of each stretch, though that multiplies the turns.
- A late entry or a correction may move heirs' boundaries, even on past days. Each stretch that moves
  gets a line, and is as long as it can be for that inheritance and those two heirs. The lines go by
  inheritance, as `history` lists them afterwards, and then by athars. Water that only leaves or
  joins an estate gets none. An heir's new spelling counts as a move with `--corrects`, but not with
  `respell`. Moves that come of joining two spellings' estates are told.
- An entry's own water only gets such lines if it's an inheritance both before and after the
  correction. So one that's struck, or changes its kind, gets none.
- A lease's "then back to" names the owner on the day that's printed, even if that owner's
  inheritance is recorded for a later day of the lease.
- Nobody can give or receive water after their own inheritance, so a namesake needs a fuller name.
- A new name is refused as a slip if it differs from a known one only in capitals, in spacing
  ("AbdulRahman", "Abdul Rahman"), in characters that can't be seen, or in the forms of its letters
  (as when Arabic is pasted from a PDF). A register that an earlier version saved with such a pair
  can still be used, and they stay two people until `respell` joins them.
- A correction may keep a name that only an earlier version would have accepted, even if no other
  entry has it. `respell` may join another spelling to such a name.
- A name that's been respelled, or is only in struck entries or replaced wordings, is no longer known.
- A spelling that `respell` replaced is refused for anyone in a deal, even the giver, and ahead of any
  other refusal. That lasts even if its new spelling is later respelled or struck, and the refusal
  still quotes what that correction said.
- Names that differ by a hamza (أحمد, احمد), vowel marks, a tatweel, a Persian or an Arabic yeh, an
  accent or the shape of an apostrophe are separate people.
- When a name is refused, the characters in it that can't be seen are shown by their codes, as in
  "Hamad<U+200B>". Marks of direction, such as U+200F, are among them, so they're refused with exit
  code 1. A name with a control character is a mistake in the arguments, with exit code 2.
- "Now" and "today" go by Oman's clock (UTC+4), whatever the computer's time zone.
- Printed clock times are rounded up to the second. The athars beside them are exact.
- An option that's given twice is refused, so a sale to two buyers takes two entries.
- A file that can't be read, or whose history doesn't hold, is reported and never overwritten. So is
  one that has lost an entry without a correction in its journal. A respelling doesn't count for that.
