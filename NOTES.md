# Notes

## Open questions for the owner
- **May an owner sell time that's leased out, or a tenant sublet?** The spec says only that nobody
  sells or leases time they don't hold. Both are refused: one has to own the time and have the use
  of it on that date.
- **What happens to a lease when its tenant dies?** It stays in the tenant's name until its last
  day. An inheritance divides only what was owned.
- **How is a mistaken entry put right?** The spec has no corrections, so no command changes or
  removes an entry. A mistaken sale can be sold back on the same date.
- **What if someone dies before a deal that was recorded ahead takes effect?** The inheritance would
  undermine that deal, so it's refused unless it's dated on or after the deal's first day.

## Rules that must always hold
1. Every moment of water has exactly one holder, however often a share is divided.
2. Nobody can sell or lease time they don't hold, and nobody loses time by someone else's deal.
3. A late entry that undermines a later one is refused, with the conflict explained.
4. Leased water always returns to its owner.
5. Heirs get exactly their shares, and nothing is lost to rounding.
6. An entry that was accepted is never lost, and one that was refused changes nothing.

## Other rules
- An entry takes effect at 06:00 on its date, even in the middle of a rotation. Entries of one date
  take effect in the order that they were recorded. None may be dated before the opening.
- A lease includes all of its last water day, until 06:00 the next morning.
- The founders' shares add up to 384 athars, and a founder may have several.
- The heirs' shares are as the family agreed them, and add up to 1. Each unbroken stretch of the
  estate is divided by itself, in the order that the heirs are named. The rotation's end is a break.
- A late entry that changes an estate moves its heirs' boundaries. It's accepted if every later entry
  still holds.
- Nobody can give or receive water after their own inheritance, so a namesake needs a fuller name.
- A new name is refused as a slip if it differs from a known one only in capitals, in spacing
  ("AbdulRahman", "Abdul Rahman"), in characters that can't be seen, or in the forms of its letters
  (as when Arabic is pasted from a PDF). A register that an earlier version saved with such a pair
  can still be used, and they stay two people.
- A new name can't have a character that can't be seen, apart from Persian's zero-width joiners
  among its letters. When a name is refused, such characters are shown by their codes, as in
  "Hamad<U+200B>".
- "Now" and "today" go by Oman's clock (UTC+4), whatever the computer's time zone.
- Printed clock times are rounded up to the second. The athars beside them are exact.
- An option that's given twice is refused, so a sale to two buyers takes two entries.
- A file that can't be read, or whose history doesn't hold, is reported and never overwritten.
