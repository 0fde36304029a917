// The whole history. No balance is ever stored: who holds what is found by replaying the entries.
import cli
import json { Json }
import time { Date }
import ./entry { Entry }
import ./ledger { Ledger, Obstacle }
import ./name { Name }
import ./parcels { Parcels }
import ./share { Share }
import ./stretch { rotation_end }
import ./title { EntryNumber }

// How things stood when rotation 1 began.
pub data Opening { founders: List<Share>, first_day: Date }
  where share.total(founders) == rotation_end, "the founders' shares have to add up to 384 athars"

pub Opening is cli.Cli { founders as "NAME=ATHARS", first_day as "--on DATE" }

// The entries are in the order that they were recorded, which needn't be that of their dates.
pub type Register { pub readonly opening: Opening, pub readonly entries: List<Entry> }

pub Register is Json { is_saved = true }

pub type Refusal =
  | before_opening(first_day: Date)
  | respelled(given: Name, known: Name)
  | conflict(Conflict)

// An entry that doesn't hold. `proposed` is the number of the one being recorded, if there is one.
pub data Conflict {
  number: EntryNumber,
  entry: Entry,
  obstacle: Obstacle,
  proposed: EntryNumber? = none,
}

pub fn Register.open(take opening: Opening) -> Register {
  register = Register { opening, entries: [] }
  register.verify()
  register
}

// Adds an entry of any date, provided that the whole history still holds with it.
pub fn Register.record(edit self, entry: Entry) -> EntryNumber {
  claim if succeeds {
    @entries == old @entries + [entry] and result == @entries.size
  }

  claim if succeeds { @verify() succeeds }
  claim if fails { self == old self }

  proposed = Register { opening: @opening, entries: @entries + [entry] }
  proposed.verify() catch :conflict(conflict) {
    fail Refusal.conflict(Conflict { ..conflict, proposed: proposed.entries.size })
  }

  self = proposed
  @entries.size
}

// Replays the whole history, and fails at the first entry that doesn't hold.
pub fn Register.verify(self) {
  @check_spellings()
  var replay = Replay(self)
  if @entries.max_by(each => each.date()) is some(latest) { replay.advance_to(latest.date()) }
}

// "salim" beside "Salim" is far likelier to be a slip than a second person.
fn Register.check_spellings(self) {
  var spellings = Map<Text, Name>()
  for person in @opening.founders.map(founder => founder.name)
      + @entries.flat_map(each => each.people()) {
    known = spellings.get_or_insert(person.key(), person)
    if known != person { fail Refusal.respelled(person, known) }
  }
}

// Lists the entries in the order that they take effect: by date, and then as they were recorded.
pub fn Register.numbers_by_date(self) -> List<EntryNumber> {
  var numbers = List<EntryNumber>()
  for number in 1..=@entries.size { numbers.push(number) }
  numbers.sort_by_int(number => @entry(number).date().day_number())
  numbers
}

pub fn Register.entry(self, number: EntryNumber) -> read Entry { @entries[number - 1] }

pub fn Register.parcels_on(self, date: Date) -> Parcels {
  var replay = Replay(self)
  replay.advance_to(date)
  replay.ledger.parcels
}

// Walks forward through a register's history.
pub type Replay { register: read Register, pending: List<EntryNumber>, pub readonly ledger: Ledger }

pub fn Replay.new(register: Register) -> Replay {
  ledger = Ledger.founded(register.opening.founders) else panic("an Opening fills the rotation")
  Replay { register, pending: register.numbers_by_date().reversed(), ledger }
}

// Applies the remaining entries that are dated on or before this day.
pub fn Replay.advance_to(edit self, date: Date) {
  @register.opening.check_reaches(date)
  while @pending.last() is some(next) and not @register.entry(next).date().is_after(date) {
    due = @register.entry(next)
    @register.opening.check_reaches(due.date())
    @ledger.apply(due, next) catch obstacle {
      fail Refusal.conflict(Conflict { number: next, entry: due, obstacle })
    }

    _ = @pending.pop()
  }
}

fn Opening.check_reaches(self, date: Date) {
  if date.is_before(@first_day) { fail Refusal.before_opening(@first_day) }
}
