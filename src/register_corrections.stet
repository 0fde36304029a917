// A correction rewrites the entries themselves, so the replay can't tell that there was one.
part of register

pub type Correction = replace(EntryNumber, Entry) | strike(List<EntryNumber>)

// The entries that it's about, in order of number.
pub fn Correction.numbers(self) -> List<EntryNumber> {
  match self {
    :replace(number, _) => [number]
    :strike(numbers) => numbers.sorted()
  }
}

fn Correction.replacement(self) -> Entry? {
  if self is :replace(_, entry) { entry } else { none }
}

// Makes all of the correction or none of it. Only the history that results has to hold.
pub fn Register.correct(edit self, correction: Correction) {
  claim if succeeds { @is_corrected(old self, correction) }
  claim if fails { self == old self }

  // No entry is undermined, and none that was struck comes back.
  claim if succeeds { @holds() }
  claim if succeeds and correction is :replace(number, entry) {
    (old self).standing(number) is some(was) and was != entry
  }

  // A refusal tells the truth.
  claim if fails refusal {
    match refusal {
      :no_such_entry(number) => correction.numbers().has(number) and number > @entries.size
      :already_struck(number) =>
        correction.numbers().has(number) and number <= @entries.size and @standing(number) is none
      :unchanged(number) =>
        @standing(number) is some(entry) and correction == :replace(number, entry)
      :undermined(conflict) => @corrected(correction).first_breaks_at(conflict)
      :conflict(_) => false
      :before_opening(_) | :respelled(_, _) | :unseen_char(_) =>
        @corrected(correction).deserves(refusal)
    }
  }

  claim if fails :unseen_char(given) { not @names(given) }
  claim if fails :respelled(given, known) {
    (given.key() == known.key() and not @names(given)) or given.saved_key() == known.saved_key()
  }

  for number in correction.numbers() {
    if number > @entries.size { fail Refusal.no_such_entry(number) }
    if @entries[number - 1] is none { fail Refusal.already_struck(number) }
    if @entries[number - 1] == correction.replacement() { fail Refusal.unchanged(number) }
  }

  proposed = @corrected(correction)
  proposed.check_new_names(settled: Set.of(@people()))
  proposed.verify() catch :conflict(conflict) { fail Refusal.undermined(conflict) }
  self = proposed
}

fn Register.corrected(self, correction: Correction) -> Register {
  claim result.is_corrected(self, correction)

  numbers = Set.of(correction.numbers())
  entries = List.filled_by(@entries.size, at => {
    if numbers.has(at + 1) { correction.replacement() } else { @entries[at] }
  })

  Register { opening: @opening, entries }
}
