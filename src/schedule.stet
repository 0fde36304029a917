// Whose turn it is on a day, and why.
import time { Date }
import unicode
import ./fraction { Fraction }
import ./ledger { Ledger }
import ./name { Name }
import ./register { Register }
import ./rotations { WaterDay }
import ./stretch { Stretch }
import ./title { Title }
import ./water_clock
import ./wording

// A stretch that one person has for one reason.
pub data Turn { stretch: Stretch, holder: Name, title: Title }

// At every moment of the turn, the parcels give the water to its holder, and for its reason.
spec fn Turn.agrees_with(self, standing: Ledger, date: Date) -> Bool {
  every moment: Fraction {
    if @stretch.covers(moment) {
      @holder == standing.parcels.title_at(moment).holder_on(date)
        and @title == standing.parcels.title_at(moment).as_of(date)
    }
  }
}

// `standing` has to be the ledger as it stands on that day.
pub fn turns(standing: Ledger, day: WaterDay) -> List<Turn> {
  claim day.stretch().is_filled_by(result.map(turn => turn.stretch))
  claim every turn in result { turn.agrees_with(standing, day.date) }

  // A turn only ends where the reason changes.
  claim every i in 1..result.size { result[i - 1].title != result[i].title }

  runs = standing.parcels.runs(day.stretch(), parcel => parcel.title.as_of(day.date))
  runs.map(run => Turn {
    stretch: run.stretch,
    holder: run.seen.holder_on(day.date),
    title: run.seen,
  })
}

pub fn turn_at(standing: Ledger, day: WaterDay, athars_since_dawn: Fraction) -> Turn {
  claim result.stretch.covers(day.stretch().start.plus(athars_since_dawn))
  claim result.agrees_with(standing, day.date)

  moment = day.stretch().start.plus(athars_since_dawn)
  proof fraction.sum_is_not_less(moment, day.stretch().start, athars_since_dawn)
  listed = turns(standing, day)
  prove every i in 1..listed.size { listed[i - 1].stretch.end == listed[i].stretch.start }
  listed.first_where(turn => moment.is_below(turn.stretch.end)) else panic("the turns fill the day")
}

pub fn timetable(history: Register, standing: Ledger, day: WaterDay, listed: [Turn]) -> Text {
  var rows: List<List<Text>> = [["From", "Until", "Athars", "Holder", "Why"]]
  for turn in listed {
    rows.push([
      water_clock.reading(day, turn.stretch.start),
      water_clock.reading(day, turn.stretch.end),
      "{turn.stretch}",
      "{turn.holder}",
      reason(history, standing, turn.title, day.date),
    ])
  }

  "{day.date}: rotation {day.rotation}, day {day.index + 1}\n{unicode.format_table(rows, [])}"
}

fn reason(history: Register, standing: Ledger, title: Title, date: Date) -> Text {
  tenancy = title.tenancy_on(date) else return wording.how_acquired(history, title.ownership)
  wording.lease_terms(standing, tenancy, title.owner())
}
