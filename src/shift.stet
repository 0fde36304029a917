// A late entry or a correction can change an estate or its shares, and so move water between heirs.
part proofs/shift

import ./fraction { Fraction, less }
import ./name { Name, Respelling }
import ./parcels { Parcels, Run }
import ./register { Register, Replay }
import ./stretch { Stretch, rotation_end }
import ./title { EntryNumber, Title }

// Water that an inheritance gave to one heir, and now gives to another.
pub data Shift { inheritance: EntryNumber, stretch: Stretch, from: Name, to: Name }

// The entry gave this moment to one person before, and gives it to another after.
spec fn has_moved(entry: EntryNumber, moment: Fraction, before: Parcels, after: Parcels) -> Bool {
  was = before.title_at(moment).ownership
  now = after.title_at(moment).ownership
  less(moment, rotation_end)
    and was.entry == entry
    and now.entry == entry
    and was.owner != now.owner
}

spec fn Shift.is_true_of(self, before: Parcels, after: Parcels) -> Bool {
  opaque
  every moment: Fraction {
    if @stretch.covers(moment) {
      has_moved(@inheritance, moment, before, after)
        and @from == before.title_at(moment).ownership.owner
        and @to == after.title_at(moment).ownership.owner
    }
  }
}

spec fn tell_all(
  shifts: [Shift],
  inheritance: EntryNumber,
  before: Parcels,
  after: Parcels,
) -> Bool {
  opaque
  every moment: Fraction {
    if has_moved(inheritance, moment, before, after) {
      any shift in shifts {
        shift.inheritance == inheritance and shift.stretch.covers(moment)
      }
    }
  }
}

// If this entry was an inheritance and still is, the shifts cover all that has moved between its
// heirs.
spec fn account_for(shifts: [Shift], number: EntryNumber, was: Register, now: Register) -> Bool {
  opaque
  if was.standing(number) is some(:inheritance(_))
      and now.standing(number) is some(:inheritance(_))
      and was.parcels_after(number) is some(before)
      and now.parcels_after(number) is some(after) {
    tell_all(shifts, number, before, after)
  } else {
    true
  }
}

spec fn Shift.has_happened(self, was: Register, now: Register) -> Bool {
  opaque
  was.standing(@inheritance) is some(:inheritance(_))
    and now.standing(@inheritance) is some(:inheritance(_))
    and was.parcels_after(@inheritance) is some(before)
    and now.parcels_after(@inheritance) is some(after)
    and @is_true_of(before, after)
}

// The shifts are in the order that their inheritances now take effect, and then by athars.
pub fn between(was: Register, now: Register) -> List<Shift> {
  // No water moves from one heir to another untold, and nothing is told that didn't happen.
  claim if succeeds {
    every number in 1..=was.entries.size { account_for(result, number, was, now) }
  }

  claim if succeeds {
    every shift in result { shift.has_happened(was, now) }
  }

  var before = Replay(was), after = Replay(now), shifts = List<Shift>()
  var is_same_so_far = now.opening == was.opening
  old_order = was.numbers_by_date()
  order = now.numbers_by_date()
  for at, number in order {
    invariant every i in 0..at { account_for(shifts, order[i], was, now) }
    invariant before.register == was and after.register == now
    invariant if is_same_so_far { now.opening == was.opening and now.begins_like(was, at) }

    // All that's been found so far is true.
    invariant every shift in shifts { shift.has_happened(was, now) }

    // Nothing moves until the two histories part, so most new entries need no replay here.
    is_same_so_far =
      is_same_so_far and old_order.get(at) == number and was.entry(number) == now.entry(number)
    if not is_same_so_far and is_inheritance(was, number) and is_inheritance(now, number) {
      before.stop_after(number)
      after.stop_after(number)
      moved = within(number, before.ledger.parcels, after.ledger.parcels)
      proof both_still_tell(shifts, moved, was, now)
      shifts.append(moved)
    }

    proof if is_same_so_far { register.alike_until_they_part(was, now, at) }
  }

  shifts
}

// Water that `respell` passes from an heir's old spelling to the new one hasn't changed hands.
pub fn of_respelling(respelling: Respelling, was: Register, now: Register) -> List<Shift> {
  claim if succeeds {
    every shift: Shift {
      is_only_respelled = shift.from == respelling.from and shift.to == respelling.to
      result.has(shift) == (between(was, now).has(shift) and not is_only_respelled)
    }
  }

  between(was, now).filter(shift => shift.from != respelling.from or shift.to != respelling.to)
}

fn is_inheritance(history: Register, number: EntryNumber) -> Bool {
  history.entries.get(number - 1) is some(some(:inheritance(_)))
}

// Both sets of parcels are as they stand just after the inheritance.
fn within(inheritance: EntryNumber, before: Parcels, after: Parcels) -> List<Shift> {
  claim tell_all(result, inheritance, before, after)
  claim every shift in result {
    shift.inheritance == inheritance and shift.is_true_of(before, after)
  }

  portions = portions_of(inheritance, before)
  var shifts = List<Shift>()
  for at, portion in portions {
    invariant every shift in shifts {
      shift.inheritance == inheritance and shift.is_true_of(before, after)
    }

    invariant every i in 0..at {
      every moment: Fraction {
        if portions[i].stretch.covers(moment) and has_moved(inheritance, moment, before, after) {
          any shift in shifts { shift.stretch.covers(moment) }
        }
      }
    }

    if portion.seen is some(from) {
      shifts.append(lost_by(from, portion.stretch, inheritance, after))
    }
  }

  shifts
}

// Cuts all that the inheritance gave into stretches that each went to one heir.
fn portions_of(inheritance: EntryNumber, parcels: Parcels) -> List<Run<Name?>> {
  claim every portion in result { is_portion(portion, inheritance, parcels) }
  claim every moment: Fraction {
    if less(moment, rotation_end) and parcels.title_at(moment).ownership.entry == inheritance {
      any portion in result { portion.stretch.covers(moment) }
    }
  }

  pieces = parcels.granted_by(inheritance)
  var portions = List<Run<Name?>>()
  for at, piece in pieces {
    invariant every i in 0..at {
      every moment: Fraction {
        if pieces[i].covers(moment) {
          any portion in portions { portion.stretch.covers(moment) }
        }
      }
    }

    runs = parcels.runs(piece, parcel => heir(parcel.title, inheritance))
    prove every moment: Fraction {
      if piece.covers(moment) {
        any run in runs { run.stretch.covers(moment) }
      }
    } by {
      piece.one_piece_for_each_moment(runs.map(run => run.stretch), moment)
    }

    portions.append(runs)
  }

  portions
}

spec fn is_portion(portion: Run<Name?>, inheritance: EntryNumber, parcels: Parcels) -> Bool {
  every moment: Fraction {
    if portion.stretch.covers(moment) {
      heir(parcels.title_at(moment), inheritance) == portion.seen
    }
  }
}

// Returns the parts of an heir's former portion that the inheritance now gives to others.
fn lost_by(from: Name, portion: Stretch, inheritance: EntryNumber, after: Parcels) -> List<Shift> {
  claim every shift in result {
    shift.inheritance == inheritance
      and shift.from == from
      and shift.to != from
      and every moment: Fraction {
        if shift.stretch.covers(moment) {
          portion.covers(moment) and heir(after.title_at(moment), inheritance) == shift.to
        }
      }
  }

  claim every moment: Fraction {
    if portion.covers(moment)
        and heir(after.title_at(moment), inheritance) is some(to)
        and to != from {
      any shift in result { shift.stretch.covers(moment) }
    }
  }

  runs = after.runs(portion, parcel => heir(parcel.title, inheritance))
  prove every moment: Fraction {
    portion.covers(moment) == any run in runs { run.stretch.covers(moment) }
  } by {
    portion.one_piece_for_each_moment(runs.map(run => run.stretch), moment)
  }

  runs.filter_map(run => {
    to = try run.seen
    if to == from { none } else { Shift { inheritance, stretch: run.stretch, from, to } }
  })
}

fn heir(title: Title, inheritance: EntryNumber) -> Name? {
  if title.ownership.entry == inheritance { title.owner() } else { none }
}
