// What the steward is told of something that's recorded. It's kept as the lines that were printed,
// so that neither a later entry nor a later version's wording can change how it reads.
import ./entry { Entry }
import ./reason { Reason, is_printable }
import ./register { Correction, Opening, Register }
import ./shift { Shift }
import ./title { EntryNumber }
import ./wording

pub data Receipt { topic: Topic, lines: List<Text> }
  where lines.all(line => line.chars.all(is_printable)), "a line has a control character"

// A correction's topic says what it changed. Only a respelling can change the opening.
pub type Topic =
  | opening
  | entry(EntryNumber)
  | correction(number: Int, entries: List<EntryNumber>)
  | respelling(number: Int, entries: List<EntryNumber>, changes_opening: Bool)

// It ends with a line for each of these moves, in order.
pub spec fn Receipt.tells(self, shifts: [Shift]) -> Bool {
  first = @lines.size - shifts.size
  first >= 0 and every at, shift in shifts { @lines[first + at] == wording.shift_line(shift) }
}

pub fn Receipt.of_opening(opening: Opening) -> Receipt {
  Receipt { topic: :opening, lines: [wording.opening_line(opening)] }
}

pub fn Receipt.of_entry(number: EntryNumber, entry: Entry, shifts: [Shift]) -> Receipt {
  lines = [wording.entry_line(number, entry)] + shifts.map(wording.shift_line)
  Receipt { topic: :entry(number), lines }
}

// `was` is the history before the correction.
pub fn Receipt.of_correction(
  number: Int,
  correction: Correction,
  why: Reason,
  was: Register,
  shifts: [Shift],
) -> Receipt {
  lines = wording.correction_lines(number, correction, why, was) + shifts.map(wording.shift_line)
  Receipt { topic: Topic.of_correction(number, correction, was), lines }
}

fn Topic.of_correction(number: Int, correction: Correction, was: Register) -> Topic {
  :respell(respelling) = correction else return :correction(number, correction.numbers())
  entries = was.numbers_by_date().filter(each => was.entry(each).people().has(respelling.from))
  is_founder = was.opening.founders.any(founder => founder.name == respelling.from)
  :respelling(number, entries, is_founder)
}

pub fn Topic.outcome(self) -> Text {
  match self {
    :opening => "the register was opened"
    :entry(number) => "entry {number} was recorded"
    :correction(number, _) | :respelling(number, _, _) => "correction {number} was recorded"
  }
}
