part of estate

// A stretch of the person's is a holding if whatever comes before and after it is someone else's.
proof fn lies_between_others(parcels: Parcels, person: Name, stretch: Stretch, before: Stretch?) {
  require owns_all(parcels, person, stretch), not owns(parcels, person, stretch.end)
  require if before is some(earlier) {
    earlier.end == stretch.start and every moment: Fraction {
      if earlier.covers(moment) { not owns(parcels, person, moment) }
    }
  } else {
    stretch.start.is_zero()
  }

  claim is_holding(parcels, person, stretch)

  prove every other: Stretch {
    if owns_all(parcels, person, other) and other.overlaps(stretch) {
      not less(other.start, stretch.start) and not less(stretch.end, other.end)
    }
  } by {
    if before is some(earlier) {
      prove not other.covers(earlier.start) and not earlier.covers(other.start)
    }
  }
}

proof fn has_every_holding(parcels: Parcels, person: Name, owned: [Stretch]) {
  require every holding in owned { is_holding(parcels, person, holding) }
  require every moment: Fraction {
    if owns(parcels, person, moment) {
      any holding in owned { holding.covers(moment) }
    }
  }

  claim every stretch: Stretch {
    if is_holding(parcels, person, stretch) { owned.has(stretch) }
  } by {
    at = owned.find_where(holding => holding.covers(stretch.start)) else 0
    holdings_are_apart(parcels, person, owned[at], stretch)
  }
}

proof fn holdings_are_apart(parcels: Parcels, person: Name, a: Stretch, b: Stretch) {
  require is_holding(parcels, person, a), is_holding(parcels, person, b)

  claim a == b or not a.overlaps(b)

  fraction.equals_by_value(a.start, b.start)
  fraction.equals_by_value(a.end, b.end)
}

pub proof fn stays_shared_out(
  before: Parcels,
  after: Parcels,
  stretch: Stretch,
  heirs: [Share],
  entry: EntryNumber,
) {
  require is_shared_out(before, stretch, heirs, entry)
  require every moment: Fraction {
    if stretch.covers(moment) { after.title_at(moment) == before.title_at(moment) }
  }

  claim is_shared_out(after, stretch, heirs, entry)

  prove every pieces: List<Stretch> {
    if stretch.divides_into(pieces, heirs.map(heir => heir.amount))
        and have_pieces(before, pieces, heirs, entry) {
      have_pieces(after, pieces, heirs, entry)
    }
  } by {
    prove every moment: Fraction {
      every piece in pieces {
        if piece.covers(moment) { stretch.covers(moment) }
      }
    } by {
      stretch.one_piece_for_each_moment(pieces, moment)
    }
  }
}
