// All that's saved: the history as it now stands, and a journal of how it came to be.
import format { Flat }
import json { Json }
import ./entry { Entry }
import ./receipt { Receipt }
import ./register { Register }
import ./shift

// The register's fields are at the top of the file, where they were before there was a journal.
pub type Archive { register: Flat<Register>, receipts: List<Receipt> = [] }

pub Archive is Json {
  is_saved = true
  receipts as "journal"
}

pub fn Archive.new(take history: Register) -> Archive { Archive { register: Flat(history) } }

pub fn Archive.history(self) -> read Register { @register.value }

// An earlier version kept no receipts, so its entries are given theirs here, without the moves.
pub fn Archive.journal(self) -> List<Receipt> {
  if not @receipts.is_empty() { return @receipts }
  @history()
    .numbers_by_date()
    .sorted()
    .map(number => { Receipt.of_entry(number, @history().entry(number), []) })
}

pub fn Archive.record(edit self, entry: Entry) -> Receipt {
  var now = copy @history()
  number = now.record(entry)
  receipt = Receipt.of_entry(number, entry, shift.between(@history(), now))
  self = Archive { register: Flat(now), receipts: @journal() + [receipt] }
  receipt
}
