# Notes

## Open questions for the owner
- **May an owner sell time that's leased out, or a tenant sublet?** The spec says only that nobody
  sells or leases time they don't hold. Both are refused: one has to own the time and have the use
  of it on that date.
- **What happens to a lease when its tenant dies?** It stays in the tenant's name until its last
  day. An inheritance divides only what was owned.
- **How is a mistaken entry put right?** The spec has no corrections, so no command changes or
  removes an entry. A mistaken sale can be sold back on the same date.

## Rules that must always hold
1. Every moment of water has exactly one holder, however often a share is divided.
2. Nobody can sell or lease time they don't hold, and nobody loses time by someone else's deal.
3. A late entry that undermines a later one is refused, with the conflict explained.
4. Leased water always returns to its owner.
5. Heirs get exactly their shares, and nothing is lost to rounding.
6. An entry that was accepted is never lost, and one that was refused changes nothing.
