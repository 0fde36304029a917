part of register

proof fn due_are_first(register: Register, order: [EntryNumber], count: Int, day: Int) {
  require 0 <= count <= order.size
  require every at, number in order { (at < count) == (register.day_of(number) <= day) }
  decreases order.size

  claim order.filter(number => register.day_of(number) <= day) == order[..count]

  if order.size > 0 {
    due_are_first(register, order[..order.size - 1], min(count, order.size - 1), day)
  }
}

// Up to the new entry's place, both histories are replayed alike, so the first break is no earlier.
proof fn blames_no_earlier_entry(was: Register, now: Register, entry: Entry, conflict: Conflict) {
  require now.opening == was.opening, now.entries == was.entries + [some(entry)]
  require was.is_in_order(was.numbers_by_date()), now.is_in_order(now.numbers_by_date())
  require was.holds(), now.first_breaks_at(conflict)

  claim conflict.number == now.entries.size or conflict.entry.date().is_after(entry.date())

  old_order = was.numbers_by_date()
  order = now.numbers_by_date()
  prove every at, number in order {
    if now.precedes(number, now.entries.size) {
      now.ledger_after(order[..at]) is some(before) and before.allows(now.entry(number))
    }
  } by {
    same_start(was, now, entry, old_order, order, at + 1)
    same_ledger(was, now, old_order[..at])
  }
}

// Two histories that begin with the same entries have the same parcels after the last of those.
pub proof fn alike_until_they_part(was: Register, now: Register, at: Int) {
  require now.opening == was.opening, at >= 0, now.begins_like(was, at + 1)
  require was.is_in_order(was.numbers_by_date()), now.is_in_order(now.numbers_by_date())

  spec number = now.numbers_by_date()[at]
  claim identical(now.parcels_after(number), was.parcels_after(number))

  old_order = was.numbers_by_date()
  order = now.numbers_by_date()
  prove order.find(order[at]) == at
  prove old_order.find(order[at]) == at
  same_ledger(was, now, order[..at + 1])
}

proof fn same_start(
  was: Register,
  now: Register,
  entry: Entry,
  old_order: [EntryNumber],
  order: [EntryNumber],
  count: Int,
) {
  require now.entries == was.entries + [some(entry)],
    was.is_in_order(old_order),
    now.is_in_order(order)
  require 0 <= count <= order.size, every i in 0..count { order[i] != now.entries.size }
  decreases count

  claim count <= old_order.size and every i in 0..count { order[i] == old_order[i] }

  if count > 0 {
    at = count - 1
    same_start(was, now, entry, old_order, order, at)

    // Each order has the other's next entry, so neither of the two can precede the other.
    prove any listed in old_order { listed == order[at] }
    prove any listed in order { listed == old_order[at] }  // This is the other direction.
  }
}

proof fn same_ledger(was: Register, now: Register, numbers: [EntryNumber]) {
  require now.opening == was.opening
  require every number in numbers { now.standing(number) == was.standing(number) }
  decreases numbers.size

  claim identical(now.ledger_after(numbers), was.ledger_after(numbers))

  if numbers.size > 0 { same_ledger(was, now, numbers[..numbers.size - 1]) }
}

proof fn keeps_other_names(was: Register, now: Register, respelling: Respelling) {
  require now.is_respelled(was, respelling)

  claim every person: Name {
    person == respelling.from or person == respelling.to or now.names(person) == was.names(person)
  } by {
    prove every at, each in was.entries {
      if each is some(entry) and now.entries[at] is some(respelled) {
        person == respelling.from
          or person == respelling.to
          or respelled.names(person) == entry.names(person)
      }
    }
  }
}
