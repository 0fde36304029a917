import ./helpers { athars, day }

test "the Python calendar places a date in its rotation, across a leap day" {
  last = water_day(day("2028-02-17"), day("2028-03-03"))
  expect last.rotation == 2 and last.stretch() == athars("336..384")
  next = water_day(day("2028-02-17"), day("2028-03-04"))
  expect next.rotation == 3 and next.stretch() == athars("0..48")
}

test "a date that Python can't place is a failure, and not a crash" {
  expect water_day(day("2027-01-01"), day("2026-12-31")) fails NoRotation { .. }
  expect water_day(day("9999-12-30"), day("9999-12-31")) fails NoRotation { .. }
  expect water_day(day("0000-01-01"), day("2027-01-01")) fails NoRotation { .. }
}

test "a rotation of the wrong length, or without the date, isn't used" {
  dates =
    each(day("2027-01-01").through(day("2027-01-09")), day("2027-01-02").through(day("2027-01-09")))
  OldCalendar.rotation_on.answer_next(Rotation { number: 1, dates })
  expect water_day(day("2027-01-01"), day("2027-01-01")) fails NoRotation { .. }
}
