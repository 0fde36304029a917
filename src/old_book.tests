// Compares the register's turns with the old Python module's.
import json
import ./entry { Entry }
import ./fraction { Fraction }
import ./helpers { died, leased, nth_day, shares_of, sold }
import ./register { Opening, Register, Replay }
import ./rotations
import ./schedule

fn opened(founders: Str) -> Register {
  Register.open(Opening { founders: shares_of(founders), first_day: nth_day(0) })
}

fn old_turns(opening: Opening, entries: List<Entry?>, days: Int) -> List<List<OldTurn>> {
  OldBook.turns(opening.first_day, json.encode(opening.founders), json.encode(entries), days)
}

// The old book doesn't know why anyone has the water, so it joins a holder's neighboring turns.
fn new_turns(history: Register, days: Int) -> List<List<OldTurn>> {
  var replay = Replay(history), daily = List<List<OldTurn>>()
  for offset in 0..days {
    replay.advance_to(nth_day(offset))
    today = rotations.water_day(history.opening.first_day, nth_day(offset))
    turns = schedule.turns(replay.ledger, today)
    daily.push(turns.chunks_by(turn => turn.holder).map(run => OldTurn {
      holder: "{run[0].holder}",
      start: seconds_into(today, run[0].stretch.start),
      end: seconds_into(today, run[run.size - 1].stretch.end),
    }))
  }

  daily
}

fn seconds_into(today: rotations.WaterDay, moment: Fraction) -> Int {
  moment.minus(today.stretch().start).times(Fraction.whole(1800)).rounded_up()
    else panic("too late")
}

test "three years of an invented village have the same turns in both" {
  var village = opened("Salim=72 Aisha=60+1/2 Mosque=24 Khalfan=83+1/2 Maryam=96 Nasser=48")
  for deal in [
    sold("0..6", "Salim", "Hamad", "2027-01-20"),
    leased("132+1/2..144+1/2", "Mosque", "Hamad", "2027-03-01", "2027-08-31"),
    leased("144+1/2..156+1/2", "Mosque", "Said", "2027-03-01", "2027-08-31"),
    sold("230..240", "Khalfan", "Salim", "2027-04-11"),
    leased("40..60", "Salim", "Nasser", "2027-10-01", "2028-03-31"),
    died("Salim", "Zahra=1/8 Badr=7/20 Yusuf=7/20 Shaikha=7/40", "2027-12-05"),
    sold("6..10+1/4", "Zahra", "Hamad", "2028-02-29"),
    leased("132+1/2..156+1/2", "Mosque", "Badr", "2028-03-01", "2028-08-31"),
    sold("40..50", "Yusuf", "Badr", "2028-04-01"),
    died("Maryam", "Nasser=1/4 Said=1/2 Amal=1/4", "2028-07-14"),
    sold("330..336", "Amal", "Nasser", "2028-11-02"),
    sold("333..340+1/3", "Nasser", "Mosque", "2029-01-15"),
    died("Badr", "Zahra=1/6 Talib=5/6", "2029-05-09"),

    // These two reach the steward late.
    sold("94..98+1/24", "Aisha", "Khalfan", "2027-06-06"),
    leased("280..300", "Maryam", "Aisha", "2028-05-01", "2028-09-30"),
  ] {
    _ = village.record(deal)
  }

  expect new_turns(village, 1096) == old_turns(village.opening, village.entries, 1096)
}

test "they differ where the old book rounds, in favor of the last heir" {
  var village = opened("Salim=1 Aisha=383")
  _ = village.record(died("Salim", "Zahra=1/16 Amal=1/16 Badr=7/8", "2027-01-01"))
  expect new_turns(village, 1)[0][2] == OldTurn { holder: "Badr", start: 225, end: 1800 }
  expect old_turns(village.opening, village.entries, 1)[0][2]
    == OldTurn { holder: "Badr", start: 224, end: 1800 }
}

// There are few people, days and blocks, so that deals often collide. A block is 12 athars, which
// still divide into whole seconds after the three inheritances that five people allow.
type Person = Int where 0 <= it < 5
type Block = Int where 0 <= it < 32
type DayOffset = Int where 0 <= it < 16
type Small = Int where 1 <= it <= 3
type Kind = sale | lease(days: DayOffset) | inheritance

// With no impostor, the giver is whoever owns the first block on that day.
data Deal {
  kind: Kind,
  offset: DayOffset,
  block: Block,
  blocks: Small,
  impostor: Person?,
  neighbor: Small,
}

fn Deal.entry(self, history: Register) -> Entry {
  date = nth_day(@offset)
  stretch = "{@block * 12}..{min(@block + @blocks, 32) * 12}"
  standing = history.ledger_on(date).parcels
  owner = "{standing.overlapping(helpers.athars(stretch))[0].title.owner()}"
  giver = @impostor else owner.to_int() else panic("people are named by number")
  receiver = (giver + @neighbor) % 5
  match @kind {
    :sale => sold(stretch, "{giver}", "{receiver}", "{date}")
    :lease(days) => leased(stretch, "{giver}", "{receiver}", "{date}", "{nth_day(@offset + days)}")
    :inheritance => died("{giver}", "{receiver}=1/3 {(receiver + 1) % 5}=2/3", "{date}")
  }
}

// The one rule that the old book lacks.
fn names_the_dead(entries: [Entry]) -> Bool {
  for i, earlier in entries {
    :inheritance(inheritance) = earlier else continue
    for j, later in entries {
      if (earlier.date(), i) < (later.date(), j) and later.people().has(inheritance.deceased) {
        return true
      }
    }
  }

  false
}

test "deals in any order are accepted just when the old book could have taken them by date" (
  deals: List<Deal>,
) {
  var village = opened("0=96 1=60 2=84 0=48 3=96")
  for deal in deals {
    proposed = deal.entry(village)
    entries = village.entries + [some(proposed)]
    fits = {
      _ = old_turns(village.opening, entries, 16)
      true
    } catch Refused(_) {
      false
    }

    accepted = {
      _ = village.record(proposed)
      true
    } catch _ {
      false
    }

    expect accepted == (fits and not names_the_dead(entries.filter_map(each => each)))
  }

  // By the last rotation of these, every lease has ended.
  expect new_turns(village, 40) == old_turns(village.opening, village.entries, 40)
}
