// Converts between athars and the village's clock. A water day begins at 06:00.
import time { Date, TimeOfDay }
import ./fraction { Fraction }
import ./rotations { WaterDay }

const athar_seconds = 30 * 60
const dawn = 6h
const oman_utc_offset = 4h  // Oman has no summer time.

// `date` is the water day's, so before 06:00 it's the day before the calendar's.
pub data WaterTime { date: Date, athars_since_dawn: Fraction }

pub fn now() -> WaterTime { from_local(Clock.now() + oman_utc_offset) }

pub fn at(date: Date, clock: TimeOfDay) -> WaterTime { from_local(date.at(clock)) }

fn from_local(local: Moment) -> WaterTime {
  since_dawn = time.time_of_day(local - dawn).ms_since_midnight()
  WaterTime {
    date: time.date(local - dawn),
    athars_since_dawn: Fraction(since_dawn, athar_seconds * 1000),
  }
}

// Writes a moment of the day as 14:30 or 14:34:18, with +1 after midnight. It's rounded up to the
// second, so that a turn has begun by the time that's printed for it.
pub fn reading(day: WaterDay, moment: Fraction) -> Text {
  since_dawn = moment.minus(day.stretch().start).times(Fraction.whole(athar_seconds))
  seconds = dawn.seconds() + (since_dawn.rounded_up() else panic("a day's seconds fit in an Int"))
  hours = seconds / 3600
  var text = "{(hours % 24).zero_pad(2)}:{(seconds / 60 % 60).zero_pad(2)}"
  if seconds % 60 != 0 { text.add(":{(seconds % 60).zero_pad(2)}") }
  if hours >= 24 { text.add("+1") }
  text
}
