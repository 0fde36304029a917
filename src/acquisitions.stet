// An index of every stretch that was ever acquired, so that nothing has to search the whole
// rotation. A stretch stays in it after it has changed hands again.
import ./fraction { Fraction }
import ./name { Name }
import ./stretch { Stretch }
import ./title { EntryNumber, Ownership }

pub type Acquisitions {
  by_owner: Map<Name, List<Stretch>>,
  by_entry: Map<EntryNumber, List<Stretch>>,
}

pub fn Acquisitions.new() -> Acquisitions { Acquisitions { by_owner: Map(), by_entry: Map() } }

pub fn Acquisitions.of_owner(self, person: Name) -> [Stretch] {
  if @by_owner.get(person) is some(stretches) { stretches } else { [] }
}

// They're in the order that they were added.
pub fn Acquisitions.of_entry(self, number: EntryNumber) -> [Stretch] {
  if @by_entry.get(number) is some(stretches) { stretches } else { [] }
}

// The moment can be found by this owner, and by this entry.
pub spec fn Acquisitions.have(self, ownership: Ownership, moment: Fraction) -> Bool {
  opaque
  (any stretch in @of_owner(ownership.owner) { stretch.covers(moment) })
    and if ownership.entry is some(number) {
      any stretch in @of_entry(number) { stretch.covers(moment) }
    } else {
      true
    }
}

pub fn Acquisitions.add(edit self, ownership: Ownership, stretch: Stretch) {
  claim every moment: Fraction {
    if stretch.covers(moment) { @have(ownership, moment) }
  }

  claim every other: Ownership {
    every moment: Fraction {
      if (old self).have(other, moment) { @have(other, moment) }
    }
  }

  @by_owner.get_or_insert(ownership.owner, []).push(stretch)
  if ownership.entry is some(number) { @by_entry.get_or_insert(number, []).push(stretch) }
}
