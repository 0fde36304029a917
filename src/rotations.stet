// The dates of each rotation, from the old Python calendar. rotations.py answers the port.
import glue
import time { Date }
import ./fraction { Fraction }
import ./ratio
import ./stretch { Stretch, day_athars, rotation_days }

pub data Rotation { number: Int, dates: List<Date> }

pub port OldCalendar {
  // Returns none if the rotation would end after the year 9999.
  rotation_on(first_day: Date, day: Date) readonly -> Rotation? fails glue.LibraryError
}

pub type DayIndex = Int where 0 <= it < rotation_days

// A water day runs from 06:00 on its date until 06:00 on the next.
pub data WaterDay { date: Date, rotation: Int, index: DayIndex }

pub data NoRotation { date: Date, reason: Text }

fn NoRotation.before_the_start(date: Date) -> NoRotation {
  NoRotation { date, reason: "it has no year 0" }
}

pub fn NoRotation.past_the_end(date: Date) -> NoRotation {
  NoRotation { date, reason: "it ends after the year 9999" }
}

pub fn water_day(first_day: Date, date: Date) -> WaterDay {
  claim if succeeds { result.date == date }

  if is_too_early(first_day) or is_too_early(date) { fail NoRotation.before_the_start(date) }
  answer = OldCalendar.rotation_on(first_day, date) catch e {
    fail NoRotation { date, reason: e.message }
  }

  rotation = answer else fail NoRotation.past_the_end(date)
  if rotation.dates.size != rotation_days {
    fail NoRotation { date, reason: "it has the wrong number of days" }
  }

  index = rotation.dates.find(date) else fail NoRotation { date, reason: "it leaves out that date" }
  WaterDay { date, rotation: rotation.number, index }
}

pub fn check_first_day(first_day: Date) {
  if is_too_early(first_day) { fail NoRotation.before_the_start(first_day) }
}

// Python's dates begin with the year 1, so the calendar can't count from or to an earlier one.
fn is_too_early(date: Date) -> Bool { date.year == 0 }

pub fn WaterDay.stretch(self) -> Stretch {
  claim result.start.value() == ratio.whole(48 * @index)
  claim result.end.value() == ratio.whole(48 * @index + 48)

  Stretch(Fraction.whole(@index * day_athars), Fraction.whole((@index + 1) * day_athars))
}
