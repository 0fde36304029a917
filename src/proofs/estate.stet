part of estate

// If an estate is listed as stretches with gaps between them, those are just its holdings.
pub proof fn are_holdings(parcels: Parcels, person: Name, owned: [Stretch]) {
  require stretch.are_apart(owned)
  require every moment: Fraction {
    owns(parcels, person, moment) == any each in owned { each.covers(moment) }
  }

  claim every stretch: Stretch { owned.has(stretch) == is_holding(parcels, person, stretch) }
  claim every j in 0..owned.size {
    every i in 0..j { not less(owned[j].start, owned[i].end) }
  }

  prove every at, holding in owned { is_holding(parcels, person, holding) } by {
    lies_between_gaps(parcels, person, owned, at)
  }

  has_every_holding(parcels, person, owned)
}

// If all of an estate is in stretches with gaps between them, each of those is a holding.
proof fn lies_between_gaps(parcels: Parcels, person: Name, owned: [Stretch], at: Int) {
  require 0 <= at < owned.size, stretch.are_apart(owned)
  require every moment: Fraction {
    owns(parcels, person, moment) == any each in owned { each.covers(moment) }
  }

  claim is_holding(parcels, person, owned[at])

  prove every each in owned { not owns(parcels, person, each.end) }
  prove every other: Stretch {
    if owns_all(parcels, person, other) and other.overlaps(owned[at]) {
      not less(other.start, owned[at].start) and not less(owned[at].end, other.end)
    }
  } by {
    earlier = owned.find_where(each => each.covers(other.start)) else 0
    prove owned[earlier].covers(other.start) and not other.covers(owned[earlier].end)
    prove not less(owned[earlier].end, other.end)
    prove earlier == at
  }
}

proof fn has_every_holding(parcels: Parcels, person: Name, owned: [Stretch]) {
  require every holding in owned { is_holding(parcels, person, holding) }
  require every moment: Fraction {
    if owns(parcels, person, moment) {
      any holding in owned { holding.covers(moment) }
    }
  }

  claim every stretch: Stretch {
    if is_holding(parcels, person, stretch) { owned.has(stretch) }
  } by {
    at = owned.find_where(holding => holding.covers(stretch.start)) else 0
    holdings_are_apart(parcels, person, owned[at], stretch)
  }
}

proof fn holdings_are_apart(parcels: Parcels, person: Name, a: Stretch, b: Stretch) {
  require is_holding(parcels, person, a), is_holding(parcels, person, b)

  claim a == b or not a.overlaps(b)

  fraction.equals_by_value(a.start, b.start)
  fraction.equals_by_value(a.end, b.end)
}

pub proof fn stays_shared_out(
  before: Parcels,
  after: Parcels,
  stretch: Stretch,
  heirs: [Share],
  entry: EntryNumber,
) {
  require is_shared_out(before, stretch, heirs, entry)
  require every moment: Fraction {
    if stretch.covers(moment) { after.title_at(moment) == before.title_at(moment) }
  }

  claim is_shared_out(after, stretch, heirs, entry)

  prove every pieces: List<Stretch> {
    if stretch.divides_into(pieces, heirs.map(heir => heir.amount))
        and have_pieces(before, pieces, heirs, entry) {
      have_pieces(after, pieces, heirs, entry)
    }
  } by {
    prove every moment: Fraction {
      every piece in pieces {
        if piece.covers(moment) { stretch.covers(moment) }
      }
    } by {
      stretch.one_piece_for_each_moment(pieces, moment)
    }
  }
}
