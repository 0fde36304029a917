// Keeps a register in a JSON file, which is replaced whole or not at all.
import io
import json
import ./archive { Archive }
import ./entry { Entry }
import ./name { Respelling }
import ./reason { Reason }
import ./receipt { Receipt }
import ./register { Correction, Opening, Register }
import ./wording

pub data Damaged { reason: Text }

pub fn create(path: Path, opening: Opening) {
  io.save_new(path, encode(Archive(Register.open(opening))))
}

pub fn load(path: Path) -> Archive {
  claim if succeeds { result.history().holds() }

  decode(io.read(path))
}

pub fn record(path: Path, entry: Entry) -> Receipt {
  update(path, (edit archive) => archive.record(entry))
}

pub fn correct(path: Path, correction: Correction, why: Reason) -> Receipt {
  update(path, (edit archive) => archive.correct(correction, why))
}

pub fn respell(path: Path, respelling: Respelling, why: Reason) -> Receipt {
  update(path, (edit archive) => archive.respell(respelling, why))
}

// Runs take turns here, so each change is checked against all that were recorded before it.
fn update<E>(path: Path, change: pure fn(edit Archive) -> Receipt fails E) -> Receipt {
  // The journal that's saved begins with all of the one that was read.
  claim before encode(now) {
    last decode returned was and now.journal().starts_with(was.journal())
  }

  var receipt: Receipt? = none
  io.update(path, contents => {
    var archive = decode(contents else fail io.error(path, :missing))
    receipt = change(edit archive)
    encode(archive)
  })

  receipt else panic("an update that succeeds has called its closure")
}

fn encode(archive: Archive) -> List<u8> {
  // Only a history that holds is ever saved.
  proved require archive.history().holds()

  concat([json.pretty(json.encode(archive)), "\n"])
}

// The file may have been edited by hand, so its history is replayed before it's trusted.
fn decode(contents: [u8]) -> Archive {
  claim if succeeds { result.history().holds() }

  archive = json.decode_saved<Archive>(contents) catch e { fail Damaged { reason: "{e}" } }
  if archive.history().people().first_where(person => not person.is_safe_to_print())
      is some(person) {
    fail Damaged { reason: wording.history_refusal(:unseen_char(person)) }
  }

  if archive.lost_entry() is some(number) { fail Damaged { reason: "entry {number} is missing." } }
  archive.history().verify() catch refusal {
    fail Damaged { reason: wording.history_refusal(refusal) }
  }

  archive
}
