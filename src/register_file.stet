// Keeps a register in a JSON file, which is replaced whole or not at all.
import io
import json
import ./entry { Entry }
import ./register { Opening, Register }
import ./shift { Shift }
import ./title { EntryNumber }
import ./wording

pub data Damaged { reason: Text }

// What the steward has to be told of a new entry.
pub data Receipt { number: EntryNumber, shifts: List<Shift> }

pub fn create(path: Path, opening: Opening) { io.save_new(path, encode(Register.open(opening))) }

pub fn load(path: Path) -> Register {
  claim if succeeds { result.holds() }

  decode(io.read(path))
}

// Runs take turns here, so each entry is checked against all that were recorded before it.
pub fn record(path: Path, entry: Entry) -> Receipt {
  var receipt: Receipt? = none
  io.update(path, contents => {
    was = decode(contents else fail io.error(path, :missing))
    var history = copy was
    number = history.record(entry)
    receipt = Receipt { number, shifts: shift.between(was, history) }
    encode(history)
  })

  receipt else panic("an update that succeeds has called its closure")
}

fn encode(history: Register) -> List<u8> {
  // Only a history that holds is ever saved.
  proved require history.holds()

  concat([json.pretty(json.encode(history)), "\n"])
}

// The file may have been edited by hand, so its history is replayed before it's trusted.
fn decode(contents: [u8]) -> Register {
  claim if succeeds { result.holds() }

  history = json.decode_saved<Register>(contents) catch e { fail Damaged { reason: "{e}" } }
  history.verify() catch refusal { fail Damaged { reason: wording.explain(refusal) } }
  history
}
