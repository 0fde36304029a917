// Converts between athars and the village's clock. A water day begins at 06:00.
import time { Date }
import ./fraction { Fraction }
import ./rotations { WaterDay }

const athar_seconds = 30 * 60
const dawn = 6h
const oman_utc_offset = 4h  // Oman has no summer time.

// Returns the date of the water day that's under way.
pub fn today() -> Date { time.date(Clock.now() + oman_utc_offset - dawn) }

// Writes a moment of the day as 14:30 or 14:34:18, with +1 after midnight. It's rounded up to the
// second, so that a turn has begun by the time that's printed for it.
pub fn reading(day: WaterDay, moment: Fraction) -> Text {
  since_dawn = moment.minus(day.stretch().start).times(Fraction.whole(athar_seconds))
  seconds = dawn.seconds() + (since_dawn.rounded_up() else panic("a day's seconds fit in an Int"))
  hours = seconds / 3600
  var text = "{(hours % 24).zero_pad(2)}:{(seconds / 60 % 60).zero_pad(2)}"
  if seconds % 60 != 0 { text.add(":{(seconds % 60).zero_pad(2)}") }
  if hours >= 24 { text.add("+1") }
  text
}
