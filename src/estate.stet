// What someone owns, and how it's divided among the heirs.
part proofs/estate

import ./fraction { Fraction, less }
import ./name { Name }
import ./parcels { Parcels }
import ./share { Share }
import ./stretch { Stretch, rotation_end }
import ./title { EntryNumber, Ownership }

pub spec fn owns(parcels: Parcels, person: Name, moment: Fraction) -> Bool {
  less(moment, rotation_end) and parcels.title_at(moment).ownership.owner == person
}

pub spec fn owns_any(parcels: Parcels, person: Name) -> Bool {
  any moment: Fraction { owns(parcels, person, moment) }
}

pub spec fn owns_all(parcels: Parcels, person: Name, stretch: Stretch) -> Bool {
  every moment: Fraction {
    if stretch.covers(moment) { owns(parcels, person, moment) }
  }
}

// The person owns all of this stretch, and of no longer one around it.
pub spec fn is_holding(parcels: Parcels, person: Name, stretch: Stretch) -> Bool {
  opaque
  owns_all(parcels, person, stretch) and every other: Stretch {
    if owns_all(parcels, person, other) and other.overlaps(stretch) {
      not less(other.start, stretch.start) and not less(stretch.end, other.end)
    }
  }
}

// The stretch is cut into a piece for each heir, in order, which is exactly their share of it.
pub spec fn is_shared_out(
  parcels: Parcels,
  stretch: Stretch,
  heirs: [Share],
  entry: EntryNumber,
) -> Bool {
  opaque
  any pieces: List<Stretch> {
    stretch.divides_into(pieces, heirs.map(heir => heir.amount))
      and have_pieces(parcels, pieces, heirs, entry)
  }
}

spec fn have_pieces(
  parcels: Parcels,
  pieces: [Stretch],
  heirs: [Share],
  entry: EntryNumber,
) -> Bool {
  pieces.size <= heirs.size and every at, piece in pieces {
    every moment: Fraction {
      if piece.covers(moment) {
        parcels.title_at(moment).ownership == Ownership { owner: heirs[at].name, entry }
      }
    }
  }
}

// Gives one holding to the heirs.
pub fn divide(edit parcels: Parcels, holding: Stretch, heirs: [Share], entry: EntryNumber) {
  claim is_shared_out(parcels, holding, heirs, entry)
  claim every moment: Fraction {
    if less(moment, rotation_end) {
      now = parcels.title_at(moment)
      was = (old parcels).title_at(moment)
      if holding.covers(moment) {
        now.latest_tenancy == was.latest_tenancy
          and any heir in heirs { now.ownership.owner == heir.name }
      } else {
        now == was
      }
    }
  }

  claim every moment: Fraction {
    if less(moment, rotation_end) {
      parcels.remembers(old parcels, moment, holding.covers(moment))
    }
  }

  pieces = holding.divided(heirs.map(heir => heir.amount))
  proof stretch.all_in_order(holding, pieces)
  for at, piece in pieces {
    invariant have_pieces(parcels, pieces[..at], heirs, entry)
    invariant every moment: Fraction {
      if less(moment, rotation_end) {
        now = parcels.title_at(moment)
        was = (old parcels).title_at(moment)
        now.latest_tenancy == was.latest_tenancy and (holding.covers(moment) or now == was)
      }
    }

    invariant every moment: Fraction {
      is_granted = any done in pieces[..at] { done.covers(moment) }
      if less(moment, rotation_end) {
        parcels.remembers(old parcels, moment, is_granted)
          and (is_granted or parcels.title_at(moment) == (old parcels).title_at(moment))
      }
    }

    prove every moment: Fraction {
      if piece.covers(moment) { holding.covers(moment) }
    } by {
      holding.one_piece_for_each_moment(pieces, moment)
    }

    parcels.grant(piece, :ownership(Ownership { owner: heirs[at].name, entry }))
  }

  prove have_pieces(parcels, pieces, heirs, entry)
  prove every moment: Fraction {
    holding.covers(moment) == any piece in pieces { piece.covers(moment) }
  } by {
    holding.one_piece_for_each_moment(pieces, moment)
  }

  prove every moment: Fraction {
    if holding.covers(moment) {
      any heir in heirs { parcels.title_at(moment).ownership.owner == heir.name }
    }
  } by {
    holding.one_piece_for_each_moment(pieces, moment)
  }
}
