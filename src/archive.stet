// All that's saved: the history as it now stands, and a journal of how it came to be.
import format { Flat }
import json { Json }
import ./entry { Entry }
import ./name { Name, Respelling, RetiredSpelling, Retirement }
import ./reason { Reason }
import ./receipt { Receipt, mentions_are_changes }
import ./register { Correction, Register }
import ./shift
import ./title { EntryNumber }

// The register's fields are at the top of the file, where they were before there was a journal.
pub type Archive {
  register: Flat<Register>,
  receipts: List<Receipt> = [],
  retired_spellings: Map<Name, Retirement> = Map(),  // No deal may bring one of these back.
}

pub Archive is Json {
  is_saved = true
  receipts as "journal"
  retired_spellings as "replaced_spellings"
}

pub fn Archive.new(take history: Register) -> Archive { Archive { register: Flat(history) } }

pub fn Archive.history(self) -> read Register { @register.value }

// A file may lack the opening's receipt, and the first versions kept none at all. Those are made
// here, without the moves, and are saved with the next change before it can reword them.
pub fn Archive.journal(self) -> List<Receipt> {
  claim result.size > 0 and result[0].topic is :opening

  var receipts = if @receipts.is_empty() {
    numbers = @history().numbers_by_date().sorted()
    numbers.map(number => Receipt.of_entry(number, @history().entry(number), []))
  } else {
    copy @receipts
  }

  if receipts.first()?.topic is not :opening {
    receipts.insert(0, Receipt.of_opening(@history().opening))
  }

  receipts
}

pub fn Archive.record(edit self, entry: Entry) -> Receipt {
  claim if succeeds {
    @history().holds() and @history().entries == (old self).history().entries + [some(entry)]
  }

  claim if succeeds { @journal() == (old self).journal() + [result] }
  claim if succeeds {
    result.tells(shift.between((old self).history(), @history()))
  }

  claim if succeeds {
    not (old self).is_undone_by(entry) and @retired_spellings == old @retired_spellings
  }

  claim if fails { identical(self, old self) }

  @check_retired_spellings(entry)
  var now = copy @history()
  number = now.record(entry)
  receipt = Receipt.of_entry(number, entry, shift.between(@history(), now))
  self = Archive { ..self, register: Flat(now), receipts: @journal() + [receipt] }
  receipt
}

pub fn Archive.correct(edit self, correction: Correction, why: Reason) -> Receipt {
  claim if succeeds {
    @history().holds() and @history().is_corrected((old self).history(), correction)
  }

  claim if succeeds { @journal() == (old self).journal() + [result] }
  claim if succeeds {
    result.tells(shift.between((old self).history(), @history()))
  }

  claim if succeeds and correction is :replace(_, entry) { not (old self).is_undone_by(entry) }
  claim if succeeds { @retired_spellings == old @retired_spellings }
  claim if fails { identical(self, old self) }

  if correction is :replace(_, entry) { @check_retired_spellings(entry) }
  var now = copy @history()
  now.correct(correction)
  shifts = shift.between(@history(), now)
  receipt = Receipt.of_correction(@next_correction(), correction, why, @history(), shifts)
  self = Archive { ..self, register: Flat(now), receipts: @journal() + [receipt] }
  receipt
}

pub fn Archive.respell(edit self, respelling: Respelling, why: Reason) -> Receipt {
  claim if succeeds {
    @history().holds() and @history().is_respelled((old self).history(), respelling)
  }

  claim if succeeds { @journal() == (old self).journal() + [result] }
  claim if succeeds {
    result.tells(shift.of_respelling(respelling, (old self).history(), @history()))
      and result.topic.lists_changes((old self).history(), @history())
  }

  // A spelling stays retired until a respelling takes it up again.
  claim if succeeds {
    @retired_spellings.get(respelling.from)?.spelling == respelling.to
      and not @retired_spellings.has(respelling.to)
      and every person: Name {
        person == respelling.from
          or person == respelling.to
          or @retired_spellings.get(person) == (old @retired_spellings).get(person)
      }
  }

  claim if fails { identical(self, old self) }

  var now = copy @history()
  now.respell(respelling)
  number = @next_correction()
  shifts = shift.of_respelling(respelling, @history(), now)
  receipt = Receipt.of_respelling(number, respelling, why, @history(), shifts)
  proof mentions_are_changes(receipt.topic, respelling, @history(), now)
  self = Archive { ..self, register: Flat(now), receipts: @journal() + [receipt] }
  @retired_spellings[respelling.from] = Retirement { spelling: respelling.to, correction: number }
  _ = @retired_spellings.swap_remove(respelling.to)
  receipt
}

// Respellings are numbered along with the other corrections.
fn Archive.next_correction(self) -> Int {
  @receipts.count(each => each.topic is :correction(_, _) | :respelling(_, _, _)) + 1
}

// The entry would bring back a spelling that `respell` took away.
spec fn Archive.is_undone_by(self, entry: Entry) -> Bool {
  any person: Name {
    entry.names(person) and @retired_spellings.has(person) and not @history().names(person)
  }
}

// The history only has a retired spelling if the file was edited by hand. That name is let by,
// since the entry doesn't bring it back, and its owner would otherwise be unable to deal.
fn Archive.check_retired_spellings(self, entry: Entry) {
  claim fails == @is_undone_by(entry)

  for person in entry.people() {
    retirement = @retired_spellings.get(person) else continue
    if not @history().people().has(person) { fail RetiredSpelling { given: person, retirement } }
  }
}

// The number of the latest correction to the opening, and to each entry that has had one.
pub data LatestCorrections { opening: Int? = none, entries: Map<EntryNumber, Int> = Map() }

pub fn Archive.latest_corrections(self) -> LatestCorrections {
  var latest = LatestCorrections {}
  for receipt in @receipts {
    if receipt.topic is :respelling(number, _, true) { latest.opening = number }
    if receipt.topic is :correction(number, entries) | :respelling(number, entries, _) {
      for entry in entries { latest.entries[entry] = number }
    }
  }

  latest
}

// Finds an entry that's gone with no correction to say so, as only an edit by hand could leave it.
pub fn Archive.lost_entry(self) -> EntryNumber? {
  entries = @history().entries
  var corrected = Set<EntryNumber>()
  for receipt in @receipts {
    if receipt.topic is :entry(number) and number > entries.size { return number }

    // A respelling strikes nothing, so it's no excuse.
    if receipt.topic is :correction(_, numbers) { corrected.extend(numbers) }
  }

  for at, each in entries {
    if each is none and not corrected.has(at + 1) { return at + 1 }
  }

  none
}
