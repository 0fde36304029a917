# Notes

## Open questions for the owner
- **How is a mistaken entry put right?** That's left for a later ticket, so no command changes or
  removes an entry. A mistaken sale can be sold back on the same date. But an inheritance from the
  wrong person, or a lease through 2207 for 2027, can only be mended by editing the file.
- **Should there be a way to see again what an entry moved?** It's only said once, just after the
  save. If the command is killed or the disk fails at that instant, or neither output can be written,
  the entry may be kept and its lines lost.
- **Should an opening in the last week of 9999 be refused too?** The old calendar has no rotation
  that ends after 9999-12-31, so a register opened on 9999-12-25 or later can never print turns. It's
  accepted, since only the year 0000 was ruled out.

## Rules that must always hold
1. Every moment of water has exactly one holder, however often a share is divided.
2. Nobody can sell or lease time they don't hold, and nobody loses time by someone else's deal.
3. A late entry that undermines a later one is refused, with the conflict explained.
4. Leased water always returns to its owner.
5. Heirs get exactly their shares, and nothing is lost to rounding.
6. An entry that was accepted is never lost, and one that was refused changes nothing.
7. No water moves from one heir of an inheritance to another without the steward being told exactly
   which athars, and from whom to whom.

## Other rules
- An entry takes effect at 06:00 on its date, even in the middle of a rotation. Entries of one date
  take effect in the order that they were recorded. None may be dated before the opening.
- An opening in the year 0000 is refused with exit code 2, and writes no file. A register that an
  earlier version opened in that year can still be used, apart from `turns` and `who`.
- A lease includes all of its last water day, until 06:00 the next morning.
- Time that's leased out can't be sold or sublet: one has to own it and have the use of it.
- Someone who owns no water has no inheritance, even if they're a tenant.
- A death that would undermine a deal recorded ahead is refused, even if the deceased was only its
  tenant. The inheritance has to be dated on or after the deal's first day.
- A lease runs to its last day in its tenant's name, even if they die. From the date of the tenant's
  inheritance, `turns`, `who` and `trace` add that entry to the lease's reason.
- The founders' shares add up to 384 athars, and a founder may have several.
- The heirs' shares are as the family agreed them, and add up to 1. Each unbroken stretch of the
  estate is divided by itself, in the order that the heirs are named. The rotation's end is a break.
  So every heir takes a part of each stretch, though that multiplies the turns.
- A late entry may move heirs' boundaries, even on past days. Each stretch that moves gets a line,
  and is as long as it can be for that inheritance and those two heirs. The lines go by inheritance,
  as `history` lists them, and then by athars. Water that only leaves or joins an estate gets none.
- A lease's "then back to" names the owner on the day that's printed, even if that owner's
  inheritance is recorded for a later day of the lease.
- Nobody can give or receive water after their own inheritance, so a namesake needs a fuller name.
- A new name is refused as a slip if it differs from a known one only in capitals, in spacing
  ("AbdulRahman", "Abdul Rahman"), in characters that can't be seen, or in the forms of its letters
  (as when Arabic is pasted from a PDF). A register that an earlier version saved with such a pair
  can still be used, and they stay two people.
- Names that differ by a hamza (أحمد, احمد), vowel marks, a tatweel, a Persian or an Arabic yeh, an
  accent or the shape of an apostrophe are separate people.
- A new name can't have a character that can't be seen, apart from Persian's zero-width joiners
  among its letters. When a name is refused, such characters are shown by their codes, as in
  "Hamad<U+200B>".
- "Now" and "today" go by Oman's clock (UTC+4), whatever the computer's time zone.
- Printed clock times are rounded up to the second. The athars beside them are exact.
- An option that's given twice is refused, so a sale to two buyers takes two entries.
- A file that can't be read, or whose history doesn't hold, is reported and never overwritten.
