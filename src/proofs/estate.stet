part of estate

proof fn has_every_holding(parcels: Parcels, person: Name, owned: [Stretch]) {
  require every holding in owned { is_holding(parcels, person, holding) }
  require every moment: Fraction {
    if owns(parcels, person, moment) {
      any holding in owned { holding.covers(moment) }
    }
  }

  claim every stretch: Stretch {
    if is_holding(parcels, person, stretch) { owned.has(stretch) }
  } by {
    at = owned.find_where(holding => holding.covers(stretch.start)) else 0
    holdings_are_apart(parcels, person, owned[at], stretch)
  }
}

proof fn holdings_are_apart(parcels: Parcels, person: Name, a: Stretch, b: Stretch) {
  require is_holding(parcels, person, a), is_holding(parcels, person, b)

  claim a == b or not a.overlaps(b)

  fraction.equals_by_value(a.start, b.start)
  fraction.equals_by_value(a.end, b.end)
}

pub proof fn stays_shared_out(
  before: Parcels,
  after: Parcels,
  stretch: Stretch,
  heirs: [Share],
  entry: EntryNumber,
) {
  require is_shared_out(before, stretch, heirs, entry)
  require every moment: Fraction {
    if stretch.covers(moment) { after.title_at(moment) == before.title_at(moment) }
  }

  claim is_shared_out(after, stretch, heirs, entry)

  prove every pieces: List<Stretch> {
    if stretch.divides_into(pieces, heirs.map(heir => heir.amount))
        and have_pieces(before, pieces, heirs, entry) {
      have_pieces(after, pieces, heirs, entry)
    }
  } by {
    prove every moment: Fraction {
      every piece in pieces {
        if piece.covers(moment) { stretch.covers(moment) }
      }
    } by {
      stretch.one_piece_for_each_moment(pieces, moment)
    }
  }
}
