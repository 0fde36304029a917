// A correction rewrites the entries themselves, so the replay can't tell that there was one. These
// are the corrections that name their entries by number. The rest are in register_respellings.stet.
part of register

pub type Correction = replace(EntryNumber, Entry) | strike(List<EntryNumber>)

pub type CorrectionRefusal =
  | no_such_entry(EntryNumber)
  | already_struck(EntryNumber)
  | unchanged(EntryNumber)

// The entries that it replaces or strikes, in order of number.
pub fn Correction.numbers(self) -> List<EntryNumber> {
  match self {
    :replace(number, _) => [number]
    :strike(numbers) => numbers.sorted()
  }
}

fn Correction.replacement(self) -> Entry? {
  if self is :replace(_, entry) { entry } else { none }
}

// Makes all of the correction or none of it. Only the history that results has to hold.
pub fn Register.correct(edit self, correction: Correction)
    fails CorrectionRefusal | HistoryRefusal {
  claim if succeeds { @is_corrected(old self, correction) and @holds() }
  claim if fails { self == old self }

  // No entry that was struck comes back.
  claim if succeeds and correction is :replace(number, entry) {
    (old self).standing(number) is some(was) and was != entry
  }

  // A refusal tells the truth.
  claim if fails HistoryRefusal(refusal) { @cannot_become(@corrected(correction), refusal) }
  claim if fails CorrectionRefusal(refusal) {
    match refusal {
      :no_such_entry(number) => correction.numbers().has(number) and number > @entries.size
      :already_struck(number) =>
        correction.numbers().has(number) and number <= @entries.size and @standing(number) is none
      :unchanged(number) =>
        @standing(number) is some(entry) and correction == :replace(number, entry)
    }
  }

  for number in correction.numbers() {
    if number > @entries.size { fail CorrectionRefusal.no_such_entry(number) }
    if @entries[number - 1] is none { fail CorrectionRefusal.already_struck(number) }
    if @entries[number - 1] == correction.replacement() { fail CorrectionRefusal.unchanged(number) }
  }

  proposed = @corrected(correction)
  @check_can_become(proposed)
  self = proposed
}

fn Register.corrected(self, correction: Correction) -> Register {
  claim result.is_corrected(self, correction)

  numbers = Set.of(correction.numbers())
  entries = List.filled_by(@entries.size, at => {
    if numbers.has(at + 1) { correction.replacement() } else { @entries[at] }
  })

  Register { opening: @opening, entries }
}

// The history that any correction leads to, even a respelling, has to pass this.
fn Register.check_can_become(self, proposed: Register) {
  claim if succeeds { proposed.holds() }
  claim if fails refusal { @cannot_become(proposed, refusal) }

  proposed.check_new_names(settled: Set.of(@people()))
  proposed.verify() catch :conflict(conflict) {
    fail HistoryRefusal.conflict(Conflict { ..conflict, cause: :correction })
  }
}
