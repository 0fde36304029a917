// The old module's table of balances, which only the tests call. old_book.py answers the port.
import time { Date }

// `start` and `end` are seconds into the water day.
pub data OldTurn { holder: Text, start: Int, end: Int }

pub data Refused {}

pub port OldBook {
  // Writes each entry in the book on its date, and returns the turns of each day from the first.
  // The founders and the entries are JSON, as in the register's file.
  turns(first_day: Date, founders: Str, entries: Str, days: Int) readonly -> List<List<OldTurn>>
    fails Refused
}
