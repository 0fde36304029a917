// Whose turn it is on a day, and why.
import time { Date }
import unicode
import ./fraction { Fraction }
import ./name { Name }
import ./parcels { Parcels }
import ./register { Register }
import ./rotations { WaterDay }
import ./stretch { Stretch }
import ./title { Title }
import ./water_clock
import ./wording

// A stretch that one person has for one reason.
pub data Turn { stretch: Stretch, holder: Name, title: Title }

// `standing` has to be the parcels as they stand on that day.
pub fn turns(standing: Parcels, day: WaterDay) -> List<Turn> {
  runs = standing.overlapping(day.stretch())
    .chunks_by(parcel => (parcel.title.ownership, parcel.title.tenancy_on(day.date)))
  runs.map(run => Turn {
    stretch: parcels.span(run).clipped_to(day.stretch()),
    holder: run[0].title.holder_on(day.date),
    title: run[0].title,
  })
}

pub fn turn_at(standing: Parcels, day: WaterDay, athars_since_dawn: Fraction) -> Turn {
  moment = day.stretch().start.plus(athars_since_dawn)
  turns(standing, day).first_where(turn => moment.is_below(turn.stretch.end))
    else panic("the turns fill the day")
}

pub fn timetable(history: Register, day: WaterDay, listed: [Turn]) -> Text {
  var rows: List<List<Text>> = [["From", "Until", "Athars", "Holder", "Why"]]
  for turn in listed {
    rows.push([
      water_clock.reading(day, turn.stretch.start),
      water_clock.reading(day, turn.stretch.end),
      "{turn.stretch}",
      "{turn.holder}",
      reason(history, turn.title, day.date),
    ])
  }

  "{day.date}: rotation {day.rotation}, day {day.index + 1}\n{unicode.format_table(rows, [])}"
}

fn reason(history: Register, title: Title, date: Date) -> Text {
  tenancy = title.tenancy_on(date) else return wording.how_acquired(history, title.ownership)
  wording.lease_terms(tenancy, title.owner())
}
