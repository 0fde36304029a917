// Draws corrections among new entries, and compares all that's said of them with the box of deeds.
import json
import random { Rng }
import server/scenarios { write_file }
import ../commands/steward { refusal_of, with_no_register }
import ../deed_box { Broken }
import ../entry { Entry }
import ../helpers { died, nth_day }
import ../wording
import ./comparing { check_reports, printed }
import ./drawing { draw_bereaved_village, draw_deal, draw_heirs }
import ./expected { box_on, deal_days, numbered }

// With no replacement, the entries are struck.
data Mend { numbers: List<Int>, replacement: Entry?, command: Text }

fn draw_mend(edit rng: Rng, entries: [Entry?]) -> Mend? {
  standing = List.filled_by(entries.size, at => at + 1).filter(n => entries[n - 1] is not none)
  number = try rng.choice(standing)
  if rng.chance(0.2) {
    count = min(rng.between(1, 3), standing.size)
    numbers = rng.sample(standing, count)
    command = "strike {numbers.map(each => "{each}").join(" ")}"
    return Mend { numbers, replacement: none, command }
  }

  var others = copy entries
  others[number - 1] = none
  (deal, command) = if numbered(entries, number) is :inheritance(will) and rng.chance(0.7) {
    deceased = "{will.deceased}"
    heirs = draw_heirs(edit rng, deceased)
    date = "{nth_day(rng.below(deal_days))}"
    (died(deceased, heirs, date), "inherit --from {deceased} {heirs} --on {date}")
  } else {
    // A deal can't be drawn from the others alone if they depend on this entry.
    draw_deal(edit rng, others) catch Broken(_) { draw_deal(edit rng, entries) }
  }

  Mend { numbers: [number], replacement: deal, command: "{command} --corrects {number}" }
}

// Returns the receipt, or none if the correction is rightly refused.
fn try_mend(edit entries: List<Entry?>, mend: Mend, ordinal: Int) -> List<Text>? {
  var mended = copy entries
  var lines: List<Text> = ["Correction {ordinal} (a slip):"]
  for number in mend.numbers.sorted() {
    mended[number - 1] = mend.replacement
    was = wording.entry_line(number, numbered(entries, number))
    if mend.replacement is some(deal) {
      lines.append(["Was: {was}", "Now: {wording.entry_line(number, deal)}"])
    } else {
      lines.push("Struck: {was}")
    }
  }

  command = "{mend.command} --why 'a slip'"

  // The box calls its last entry the new one, and here there is none.
  box = box_on(mended + [none], deal_days) catch Broken(broken) {
    blamed = numbered(mended, broken.number)
    expect refusal_of(command)
      == "an entry would no longer hold.\n  {wording.entry_line(broken.number, blamed)}\n"
        + "  But with the correction, on {blamed.date()} {broken.reason}."
    return none
  }

  lines.append(box.moves_since(box_on(entries, deal_days)))
  expect printed(command) == lines
  entries = mended
  lines
}

fn listing(entries: [Entry?], mends: [Mend]) -> List<Text> {
  var lines = List<Text>()
  for offset in 0..deal_days {
    for at, each in entries {
      if each is some(entry) and entry.date() == nth_day(offset) {
        latest = mends.find_last_where(mend => mend.numbers.has(at + 1))
        mark = latest.map(index => " (correction {index + 1})") else ""
        lines.push(wording.entry_line(at + 1, entry) + mark)
      }
    }
  }

  lines
}

// Returns the receipts of the corrections that were accepted.
fn mend_a_village(edit rng: Rng) -> List<List<Text>> {
  village = draw_bereaved_village(edit rng)
  write_file("falaj.json", json.encode(village))
  var entries = copy village.entries, journal = printed("journal")
  var mends = List<Mend>(), receipts = List<List<Text>>()
  for _ in 0..12 {
    (deal, command) = draw_deal(edit rng, entries)
    if expected.refusal(entries + [some(deal)]) is some(why) {
      expect refusal_of(command) == why
    } else {
      entries.push(deal)
      expect printed(command) == expected.receipt(entries)
      journal.append(expected.receipt(entries))
    }

    mend = draw_mend(edit rng, entries) else continue
    receipt = try_mend(edit entries, mend, mends.size + 1) else continue
    mends.push(mend)
    receipts.push(receipt)
    journal.append(receipt)
    expect printed("history")[1..] == listing(entries, mends)
    offset = rng.below(2 * deal_days)
    expect printed("trace 0..384 --on {nth_day(offset)}")
      == expected.lineage(box_on(entries, offset), offset, deed_box.rotation())
  }

  expect printed("journal") == journal
  check_reports(edit rng, entries)
  receipts
}

test "after any corrections, all that's printed is what the corrected deeds give" with scenarios {
  set_time_limit(240s)
  with_no_register(() => {
    var receipts = List<List<Text>>()
    for seed in 0..40 {
      var rng = random.new(u64(seed))
      receipts.append(mend_a_village(edit rng))
    }

    // Both kinds of correction have moved water between heirs.
    for kind in ["Was:", "Struck:"] {
      expect receipts.any(lines => {
        lines[1].starts_with(kind) and lines.any(line => line.starts_with("In entry"))
      })
    }
  })
}
