// Runs the commands that report on a history, and compares what they print with the box of deeds.
import random { Rng }
import ../commands/steward { falaj }
import ../deed_box { DeedBox, Span }
import ../entry { Entry }
import ../fraction { Fraction }
import ../helpers { nth_day }
import ./drawing { draw_span }
import ./expected {
  box_on, clock, dawn, deal_days, founders, lineage, seconds_since_dawn, timetable, turns_on,
}

// Returns the lines that a command prints, with one space between words and no blank lines.
pub fn printed(arguments: Str) -> List<Text> {
  falaj(arguments)
    .lines()
    .filter(line => not line.is_blank())
    .map(line => line.words().list().join(" "))
}

// Compares the turns of every day, and `trace` and `who` on a few.
pub fn check_reports(edit rng: Rng, entries: [Entry?], opening: Str = founders) {
  // By the last rotation of these, every lease has ended.
  boxes = List.filled_by(2 * deal_days + 8, offset => box_on(entries, offset, opening))
  var expected = List<Text>()
  for offset, box in boxes {
    expected.append(timetable(box, offset, turns_on(box, offset)))
  }

  expect printed("turns --on {nth_day(0)} --days {boxes.size}") == expected

  for _ in 0..3 {
    offset = rng.below(2 * deal_days)
    box = boxes[offset]
    for span in [deed_box.rotation(), draw_span(edit rng, box)] {
      expect printed("trace {span.text()} --on {nth_day(offset)}") == lineage(box, offset, span)
    }

    // The seconds on either side of a change of turns are the likeliest to go wrong.
    turn = rng.choice(turns_on(box, offset)) else panic("a day has a turn")
    change = seconds_since_dawn(offset, turn.end)
    check_who(box, offset, change - 1)
    check_who(box, offset, change % (24 * 3600))
  }
}

fn check_who(box: DeedBox, offset: Int, seconds: Int) {
  moment = dawn(offset).plus(Fraction(seconds, 1800))
  turns = turns_on(box, offset).filter(turn => turn.has(moment))
  date = nth_day(if seconds < 18 * 3600 { offset } else { offset + 1 })
  expect printed("who --on {date} --at {clock(seconds)}")
    == timetable(box, offset, turns) + lineage(box, offset, turns[0])
}

pub fn check_every_day(entries: [Entry?], traced: Span) {
  for offset in 0..2 * deal_days {
    box = box_on(entries, offset)
    date = nth_day(offset)
    expect printed("trace {traced.text()} --on {date}") == lineage(box, offset, traced)
    expect printed("turns --on {date} --days 1") == timetable(box, offset, turns_on(box, offset))
  }
}
