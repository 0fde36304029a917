// A correction rewrites the entries themselves, so the replay can't tell that there was one. These
// are the corrections that name their entries by number. The rest are in register_respellings.stet.
part of register

pub type Correction = replace(EntryNumber, Entry) | strike(List<EntryNumber>)

// The entries that it replaces or strikes, in order of number.
pub fn Correction.numbers(self) -> List<EntryNumber> {
  match self {
    :replace(number, _) => [number]
    :strike(numbers) => numbers.sorted()
  }
}

fn Correction.replacement(self) -> Entry? {
  if self is :replace(_, entry) { entry } else { none }
}

// Makes all of the correction or none of it. Only the history that results has to hold.
pub fn Register.correct(edit self, correction: Correction) {
  claim if succeeds { @is_corrected(old self, correction) and @holds() }
  claim if fails { self == old self }

  // No entry that was struck comes back.
  claim if succeeds and correction is :replace(number, entry) {
    (old self).standing(number) is some(was) and was != entry
  }

  // A refusal tells the truth.
  claim if fails refusal {
    match refusal {
      :no_such_entry(number) => correction.numbers().has(number) and number > @entries.size
      :already_struck(number) =>
        correction.numbers().has(number) and number <= @entries.size and @standing(number) is none
      :unchanged(number) =>
        @standing(number) is some(entry) and correction == :replace(number, entry)
      else => @cannot_become(@corrected(correction), refusal)
    }
  }

  for number in correction.numbers() {
    if number > @entries.size { fail Refusal.no_such_entry(number) }
    if @entries[number - 1] is none { fail Refusal.already_struck(number) }
    if @entries[number - 1] == correction.replacement() { fail Refusal.unchanged(number) }
  }

  proposed = @corrected(correction)
  @check_can_become(proposed)
  self = proposed
}

fn Register.corrected(self, correction: Correction) -> Register {
  claim result.is_corrected(self, correction)

  numbers = Set.of(correction.numbers())
  entries = List.filled_by(@entries.size, at => {
    if numbers.has(at + 1) { correction.replacement() } else { @entries[at] }
  })

  Register { opening: @opening, entries }
}

fn Register.check_can_become(self, proposed: Register) {
  claim if succeeds { proposed.holds() }
  claim if fails refusal { @cannot_become(proposed, refusal) }

  proposed.check_new_names(settled: Set.of(@people()))
  proposed.verify() catch :conflict(conflict) { fail Refusal.undermined(conflict) }
}
