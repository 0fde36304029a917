// What the steward is told of something that's recorded. It's kept as the lines that were printed,
// so that neither a later entry nor a later version's wording can change how it reads.
import ./entry { Entry }
import ./shift { Shift }
import ./title { EntryNumber }
import ./wording

pub data Receipt { topic: Topic, lines: List<Text> }
  where lines.all(line => line.chars.all(is_printable)), "a line has a control character"

pub type Topic = | entry(EntryNumber)

// A saved line is printed as it is, so it mustn't have anything that a terminal would act on.
fn is_printable(char: Char) -> Bool { not char.is_unsafe_to_print() }

pub fn Receipt.of_entry(number: EntryNumber, entry: Entry, shifts: [Shift]) -> Receipt {
  lines = [wording.entry_line(number, entry)] + shifts.map(wording.shift_line)
  Receipt { topic: :entry(number), lines }
}

pub fn Topic.label(self) -> Text {
  match self {
    :entry(number) => "entry {number}"
  }
}
