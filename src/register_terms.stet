// The terms that the register's claims are written in. None of this runs.
part of register

// The entry as it now reads. It's none if it's struck, or no entry has this number.
pub spec fn Register.standing(self, number: Int) -> Entry? {
  if 1 <= number <= @entries.size { @entries[number - 1] } else { none }
}

spec fn Register.day_of(self, number: Int) -> Int {
  if @standing(number) is some(entry) { entry.date().day_number() } else { 0 }
}

// Entries take effect by date, and then by number.
spec fn Register.precedes(self, first: Int, second: Int) -> Bool {
  @day_of(first) < @day_of(second) or (@day_of(first) == @day_of(second) and first < second)
}

// The list has each standing entry's number once, in the order that they take effect.
spec fn Register.is_in_order(self, numbers: [EntryNumber]) -> Bool {
  (every number in numbers { @standing(number) is not none })
    and (every number in 1..=@entries.size {
      @standing(number) is none or any listed in numbers { listed == number }
    })
    and every j in 0..numbers.size {
      every i in 0..j { @precedes(numbers[i], numbers[j]) }
    }
}

// How things stand after the founding and then these entries. It's none if one of them is refused.
spec fn Register.ledger_after(self, numbers: [EntryNumber]) -> Ledger? {
  last = numbers.last() else return Ledger.founded(@opening.founders)
  before = try @ledger_after(numbers[..numbers.size - 1])
  before.after(try @standing(last), last)
}

// On its day, the entry at this position was allowed, and had just the effect that it should.
spec fn Register.holds_at(self, numbers: [EntryNumber], at: Int) -> Bool {
  opaque
  0 <= at < numbers.size
    and @standing(numbers[at]) is some(entry)
    and @opening.first_day.day_number() <= entry.date().day_number()
    and @ledger_after(numbers[..at]) is some(before)
    and before.allows(entry)
    and @ledger_after(numbers[..at + 1]) is some(after)
    and after.follows(before, entry, numbers[at])
}

// Every entry, taken by date and then by number, held on its day.
pub spec fn Register.holds(self) -> Bool {
  every at in 0..@numbers_by_date().size { @holds_at(@numbers_by_date(), at) }
}

// The conflict names the first entry that doesn't hold, and what's in that entry's way on its day.
spec fn Register.first_breaks_at(self, conflict: Conflict) -> Bool {
  order = @numbers_by_date()
  any at, number in order {
    number == conflict.number
      and @standing(number) == conflict.entry
      and (every earlier in 0..at { @holds_at(order, earlier) })
      and @ledger_after(order[..at]) is some(before)
      and not before.allows(conflict.entry)
      and before.is_stopped_by(conflict.entry, conflict.obstacle)
  }
}

pub spec fn Register.names(self, person: Name) -> Bool {
  (any founder in @opening.founders { founder.name == person })
    or any each in @entries { each is some(entry) and entry.names(person) }
}

// What the refusal says is true of this history.
spec fn Register.deserves(self, refusal: HistoryRefusal) -> Bool {
  match refusal {
    :before_opening(first_day) => first_day == @opening.first_day and any each in @entries {
      each is some(entry) and entry.date().day_number() < first_day.day_number()
    }
    :near_match(given, known) => given != known and @names(given) and @names(known)
    :unseen_char(given) => @names(given) and given.has_unseen_char()
    :conflict(conflict) => @first_breaks_at(conflict)
  }
}

// A name is only refused if it's new to this history, or is a near match that no version allowed.
spec fn Register.spares_known_names(self, refusal: HistoryRefusal) -> Bool {
  match refusal {
    :unseen_char(given) => not @names(given)
    :near_match(given, known) =>
      (given.key() == known.key() and not @names(given)) or given.saved_key() == known.saved_key()
    :before_opening(_) | :conflict(_) => true
  }
}

// The refusal is true of the history that a correction proposes in this one's place.
spec fn Register.cannot_become(self, proposed: Register, refusal: HistoryRefusal) -> Bool {
  proposed.deserves(refusal)
    and @spares_known_names(refusal)
    and if refusal is :conflict(conflict) { conflict.cause is :correction } else { true }
}

// This is the ledger after all the entries that are dated on or before this day, and no others.
pub spec fn Register.stands_as(self, standing: Ledger, date: Date) -> Bool {
  due = @numbers_by_date().filter(number => @day_of(number) <= date.day_number())
  @ledger_after(due) is some(ledger) and identical(ledger, standing)
}

// These are the parcels just after the entry, before even a later one of the same date.
pub spec fn Register.parcels_after(self, number: EntryNumber) -> Parcels? {
  opaque
  order = @numbers_by_date()
  at = try order.find(number)
  @ledger_after(order[..at + 1])?.parcels
}

// The first `count` entries to take effect are the same in both histories.
pub spec fn Register.begins_like(self, other: Register, count: Int) -> Bool {
  order = @numbers_by_date()
  other_order = other.numbers_by_date()
  count <= order.size and count <= other_order.size and every at in 0..count {
    order[at] == other_order[at] and @standing(order[at]) == other.standing(order[at])
  }
}

// This is `was` with just the correction's entries replaced or struck. Every number is kept.
pub spec fn Register.is_corrected(self, was: Register, correction: Correction) -> Bool {
  @opening == was.opening and @entries.size == was.entries.size and every at, each in @entries {
    match correction {
      :replace(number, entry) => each
        == if number == at + 1 { some(entry) } else { was.entries[at] }
      :strike(numbers) => if any number in numbers { number == at + 1 } {
        each is none
      } else {
        each == was.entries[at]
      }
    }
  }
}

// This is `was` with just the one name respelled. Every number is kept.
pub spec fn Register.is_respelled(self, was: Register, respelling: Respelling) -> Bool {
  @opening.first_day == was.opening.first_day
    and share.are_respelled(@opening.founders, was.opening.founders, respelling)
    and @entries.size == was.entries.size
    and every at, each in @entries {
      if was.entries[at] is some(entry) {
        each is some(now) and now.is_respelled(entry, respelling)
      } else {
        each is none
      }
    }
}
