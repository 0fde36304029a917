// What the steward is told of something that's recorded. It's kept as the lines that were printed,
// so that neither a later entry nor a later version's wording can change how it reads.
part proofs/receipt

import ./entry { Entry }
import ./name { Name, Respelling }
import ./reason { Reason, is_fit_for_journal }
import ./register { Correction, Opening, Register }
import ./shift { Shift }
import ./title { EntryNumber }
import ./wording

pub data Receipt { topic: Topic, lines: List<Text> }
  where lines.all(line => line.chars.all(is_fit_for_journal)), "a line has a control character"

// A correction's topic says what it changed. Only a respelling can change the opening.
pub type Topic =
  | opening
  | entry(EntryNumber)
  | correction(number: Int, entries: List<EntryNumber>)
  | respelling(number: Int, entries: List<EntryNumber>, changes_opening: Bool)

// It ends with a line for each of these moves, in order.
pub spec fn Receipt.tells(self, shifts: [Shift]) -> Bool {
  first = @lines.size - shifts.size
  first >= 0 and every at, shift in shifts { @lines[first + at] == wording.shift_line(shift) }
}

// It's a respelling's, and has just the entries that differ, and the opening only if that does.
pub spec fn Topic.lists_changes(self, was: Register, now: Register) -> Bool {
  self is :respelling(_, entries, changes_opening)
    and changes_opening == (now.opening != was.opening)
    and every number: EntryNumber {
      (any listed in entries { listed == number }) == (now.standing(number) != was.standing(number))
    }
}

// It's a respelling's, and has just the entries that name this person, and the opening if that
// does.
spec fn Topic.lists_mentions(self, person: Name, history: Register) -> Bool {
  self is :respelling(_, entries, changes_opening)
    and changes_opening == (any founder in history.opening.founders { founder.name == person })
    and every number: EntryNumber {
      (any listed in entries { listed == number })
        == (history.standing(number) is some(entry) and entry.names(person))
    }
}

pub fn Receipt.of_opening(opening: Opening) -> Receipt {
  Receipt { topic: :opening, lines: [wording.opening_line(opening)] }
}

pub fn Receipt.of_entry(number: EntryNumber, entry: Entry, shifts: [Shift]) -> Receipt {
  lines = [wording.entry_line(number, entry)] + shifts.map(wording.shift_line)
  Receipt { topic: :entry(number), lines }
}

// `was` is the history before the correction.
pub fn Receipt.of_correction(
  number: Int,
  correction: Correction,
  why: Reason,
  was: Register,
  shifts: [Shift],
) -> Receipt {
  claim result.tells(shifts)

  lines = wording.correction_lines(number, correction, why, was) + shifts.map(wording.shift_line)
  Receipt { topic: :correction(number, correction.numbers()), lines }
}

// `was` is the history before the respelling.
pub fn Receipt.of_respelling(
  number: Int,
  respelling: Respelling,
  why: Reason,
  was: Register,
  shifts: [Shift],
) -> Receipt {
  claim result.tells(shifts) and result.topic.lists_mentions(respelling.from, was)

  is_founder = was.opening.founders.any(founder => founder.name == respelling.from)
  lines = wording.respelling_lines(number, respelling, why) + shifts.map(wording.shift_line)
  Receipt { topic: :respelling(number, was.entries_naming(respelling.from), is_founder), lines }
}

pub fn Topic.outcome(self) -> Text {
  match self {
    :opening => "the register was opened"
    :entry(number) => "entry {number} was recorded"
    :correction(number, _) | :respelling(number, _, _) => "correction {number} was recorded"
  }
}
