// The whole history. No balance is ever stored: who holds what is found by replaying the entries.
part register_corrections, register_names, register_respellings, register_terms, proofs/register

import cli
import json { Json }
import time { Date }
import ./entry { Entry }
import ./ledger { Ledger, Obstacle }
import ./name { Name, Respelling }
import ./parcels { Parcels }
import ./share { Share }
import ./stretch { rotation_end }
import ./title { EntryNumber }

// How things stood when rotation 1 began.
pub data Opening { founders: List<Share>, first_day: Date }
  where share.total(founders) == rotation_end, "the founders' shares have to add up to 384 athars"

pub Opening is cli.Cli { founders as "NAME=ATHARS", first_day as "--on DATE" }

// The entries are in the order that they were recorded, which needn't be that of their dates. One
// that's struck out leaves a none, so that the others keep their numbers.
pub type Register { pub readonly opening: Opening, pub readonly entries: List<Entry?> }

pub Register is Json

// What's wrong with a history, whatever change would lead to it. A correction and a respelling each
// have refusals of their own too.
pub type HistoryRefusal =
  | before_opening(first_day: Date)
  | near_match(given: Name, known: Name)
  | unseen_char(Name)
  | conflict(Conflict)

// An entry that doesn't hold.
pub data Conflict {
  number: EntryNumber,
  entry: Entry,
  obstacle: Obstacle,
  cause: Cause = :as_saved,
}

// The change that brings a conflict about, unless the history was saved with it.
pub type Cause = as_saved | new_entry(EntryNumber) | correction

pub fn Register.open(take opening: Opening) -> Register {
  claim if succeeds {
    result.opening == opening and result.entries.is_empty() and result.holds()
  }

  register = Register { opening, entries: [] }
  register.check_new_names(settled: Set())
  register.verify()
  register
}

// Adds an entry of any date, provided that the whole history still holds with it.
pub fn Register.record(edit self, entry: Entry) -> EntryNumber {
  claim if succeeds {
    @entries == old @entries + [some(entry)] and result == @entries.size
  }

  claim if succeeds { @verify() succeeds }
  claim if succeeds { @opening == old @opening and @holds() }
  claim if fails { self == old self }

  // A refusal tells the truth about the history as it would have been.
  claim if fails refusal {
    @extended(entry).deserves(refusal) and @spares_known_names(refusal)
  }

  // It blames the new entry or one of a later date, and never one that held before it.
  claim if fails :conflict(conflict) {
    conflict.cause is :new_entry(number)
      and number == @entries.size + 1
      and if @holds() {
        conflict.number == @entries.size + 1 or conflict.entry.date().is_after(entry.date())
      } else {
        true
      }
  }

  proposed = @extended(entry)
  proposed.check_new_names(settled: Set.of(@people()))
  proposed.verify() catch :conflict(conflict) {
    proof if @holds() { blames_no_earlier_entry(self, proposed, entry, conflict) }
    fail HistoryRefusal.conflict(Conflict { ..conflict, cause: :new_entry(proposed.entries.size) })
  }

  self = proposed
  @entries.size
}

fn Register.extended(self, entry: Entry) -> Register {
  claim result.opening == @opening and result.entries == @entries + [some(entry)]

  Register { opening: @opening, entries: @entries + [some(entry)] }
}

// Replays the whole history, and fails at the first entry that doesn't hold.
pub fn Register.verify(self) {
  claim if succeeds { @holds() }
  claim if fails refusal { refusal is not :unseen_char(_) and @deserves(refusal) }
  claim if fails :near_match(given, known) { given.saved_key() == known.saved_key() }

  @check_saved_names()
  var replay = Replay(self)
  if replay.order.last() is some(latest) { replay.advance_to(@entry(latest).date()) }
}

pub fn Register.people(self) -> List<Name> {
  claim every person: Name { result.has(person) == @names(person) }

  @opening.founders.map(founder => founder.name) + @entries.flat_map(each => each?.people() else [])
}

pub fn Register.entries_naming(self, person: Name) -> List<EntryNumber> {
  claim every number: EntryNumber {
    result.has(number) == (@standing(number) is some(entry) and entry.names(person))
  }

  var numbers = List<EntryNumber>()
  for at, each in @entries {
    if each is some(entry) and entry.people().has(person) { numbers.push(at + 1) }
  }

  numbers
}

// Lists the entries that stand, in the order that they take effect: by date, and then by number.
pub fn Register.numbers_by_date(self) -> List<EntryNumber> {
  claim @is_in_order(result)

  var dated = List<(Int, EntryNumber)>()
  for at, each in @entries {
    invariant every pair in dated {
      pair.1 <= at and @standing(pair.1) is not none and pair.0 == @day_of(pair.1)
    }

    invariant every j in 0..dated.size {
      every i in 0..j { dated[i].1 < dated[j].1 }
    }

    invariant every number in 1..=at {
      @standing(number) is none or any pair in dated { pair.1 == number }
    }

    if each is some(entry) { dated.push((entry.date().day_number(), at + 1)) }
  }

  dated.sort_by_int(pair => pair.0)
  dated.map(pair => pair.1)
}

pub fn Register.entry(self, number: EntryNumber) -> read Entry {
  @entries[number - 1] else panic("nothing refers to a struck entry")
}

// Entries take effect in the order of their ranks.
fn Register.rank(self, number: EntryNumber) -> (Int, Int) {
  (@entry(number).date().day_number(), number)
}

pub fn Register.ledger_on(self, date: Date) -> Ledger {
  claim if succeeds { @stands_as(result, date) }

  var replay = Replay(self)
  replay.advance_to(date)
  replay.ledger
}

// Walks forward through a register's history.
pub type Replay {
  pub readonly register: read Register,
  order: List<EntryNumber>,
  applied: Size,
  pub readonly ledger: Ledger,
}
  claim @order == @register.numbers_by_date() and @register.is_in_order(@order)
  claim @applied <= @order.size
  claim every at in 0..@applied { @register.holds_at(@order, at) }
  claim @register.ledger_after(@order[..@applied]) is some(replayed)
    and identical(replayed, @ledger)

pub spec fn Replay.has_passed(self, date: Date) -> Bool {
  any number in @order[..@applied] { @register.day_of(number) > date.day_number() }
}

pub fn Replay.new(register: Register) -> Replay {
  claim result.register == register and result.applied == 0

  ledger = Ledger.founded(register.opening.founders) else panic("an Opening fills the rotation")
  Replay { register, order: register.numbers_by_date(), applied: 0, ledger }
}

// Applies the remaining entries that are dated on or before this day.
pub fn Replay.advance_to(edit self, date: Date) {
  proved require not @has_passed(date)

  claim @register == old @register
  claim if succeeds {
    every at, number in @order {
      (at < @applied) == (@register.day_of(number) <= date.day_number())
    }
  }

  claim if succeeds { @register.stands_as(@ledger, date) }
  claim if fails refusal {
    @register.deserves(refusal)
      or (refusal == :before_opening(@register.opening.first_day)
        and date.is_before(@register.opening.first_day))
  }

  @register.opening.check_reaches(date)
  while @order.get(@applied) is some(next) and not @register.entry(next).date().is_after(date) {
    @apply_next()
  }

  proof due_are_first(@register, @order, @applied, date.day_number())
}

// Stops just after this entry, before even a later one of the same date. If it has already gone
// further, it begins again from the opening.
pub fn Replay.stop_after(edit self, number: EntryNumber) {
  claim @register == old @register
  claim if succeeds {
    identical(@register.parcels_after(number), some(@ledger.parcels))
  }

  if @applied > 0 and @register.rank(number) < @register.rank(@order[@applied - 1]) {
    self = Replay(@register)
  }

  while @applied == 0 or @order[@applied - 1] != number { @apply_next() }
}

fn Replay.apply_next(edit self) {
  next = @order[@applied]
  due = @register.entry(next)
  @register.opening.check_reaches(due.date())
  @ledger.apply(due, next) catch obstacle {
    fail HistoryRefusal.conflict(Conflict { number: next, entry: due, obstacle })
  }

  @applied += 1
}

fn Opening.check_reaches(self, date: Date) {
  if date.is_before(@first_day) { fail HistoryRefusal.before_opening(@first_day) }
}
