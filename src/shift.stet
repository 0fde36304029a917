// A late entry can change an estate, and so move the boundaries between its heirs.
import ./fraction { Fraction }
import ./name { Name }
import ./parcels { Parcels }
import ./register { Register, Replay }
import ./stretch { Stretch, rotation_end }
import ./title { EntryNumber, Title }

// Water that an inheritance gave to one heir, and now gives to another.
pub data Shift { inheritance: EntryNumber, stretch: Stretch, from: Name, to: Name }

// `now` is `was` with one more entry. The shifts are in the order that their inheritances take
// effect, and then by athars.
pub fn between(was: Register, now: Register) -> List<Shift> {
  date = now.entry(now.entries.size).date()
  var before = Replay(was), after = Replay(now), shifts = List<Shift>()
  for number in was.numbers_by_date() {
    // The others take effect before the new entry, so most entries need no replay here.
    if was.entry(number) is :inheritance(inheritance) and inheritance.date.is_after(date) {
      before.advance_through(number)
      after.advance_through(number)
      shifts.append(within(number, before.ledger.parcels, after.ledger.parcels))
    }
  }

  shifts
}

// Both sets of parcels are as they stand just after the inheritance.
fn within(inheritance: EntryNumber, before: Parcels, after: Parcels) -> List<Shift> {
  rotation = Stretch(Fraction.whole(0), rotation_end)
  var shifts = List<Shift>()
  for given in before.runs(rotation, parcel => heir(parcel.title, inheritance)) {
    from = given.seen else continue
    for run in after.runs(given.stretch, parcel => heir(parcel.title, inheritance)) {
      if run.seen is some(to) and to != from {
        shifts.push(Shift { inheritance, stretch: run.stretch, from, to })
      }
    }
  }

  shifts
}

fn heir(title: Title, inheritance: EntryNumber) -> Name? {
  if title.ownership.entry == inheritance { title.owner() } else { none }
}
