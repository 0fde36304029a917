import ./helpers { day }

fn second_day() -> WaterDay { WaterDay { date: day("2027-01-02"), rotation: 1, index: 1 } }

test "a day's athars run from dawn to dawn" {
  expect [48, 83, 84, 96].map(athar => reading(second_day(), Fraction.whole(athar)))
    == ["06:00", "23:30", "00:00+1", "06:00+1"]
}

test "a seventh of an athar is rounded up to the second" {
  expect reading(second_day(), Fraction(48 * 7 + 1, 7)) == "06:04:18"
}
