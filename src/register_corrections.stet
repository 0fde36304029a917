// A correction rewrites the entries themselves, so the replay can't tell that there was one.
part of register

pub type Correction = replace(EntryNumber, Entry) | strike(List<EntryNumber>)

// The entries that it's about, in order of number.
pub fn Correction.numbers(self) -> List<EntryNumber> {
  match self {
    :replace(number, _) => [number]
    :strike(numbers) => numbers.sorted()
  }
}

fn Correction.replacement(self) -> Entry? {
  if self is :replace(_, entry) { entry } else { none }
}

// Makes all of the correction or none of it. Only the history that results has to hold.
pub fn Register.correct(edit self, correction: Correction) {
  for number in correction.numbers() {
    if number > @entries.size { fail Refusal.no_such_entry(number) }
    if @entries[number - 1] is none { fail Refusal.already_struck(number) }
    if @entries[number - 1] == correction.replacement() { fail Refusal.unchanged(number) }
  }

  proposed = @corrected(correction)
  proposed.check_new_names(settled: Set.of(@people()))
  proposed.verify() catch :conflict(conflict) { fail Refusal.undermined(conflict) }
  self = proposed
}

fn Register.corrected(self, correction: Correction) -> Register {
  var entries = copy @entries
  for number in correction.numbers() { entries[number - 1] = correction.replacement() }
  Register { opening: @opening, entries }
}
