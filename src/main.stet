// The command line. It exits with 1 if the register refuses something, and with 2 if the arguments
// or the file can't be used.
import cli
import io
import time { Date, TimeOfDay }
import ./archive { Archive }
import ./entry { Entry, Inheritance, Lease, Sale }
import ./lineage
import ./name { Name, Respelling, RetiredSpelling }
import ./reason { Reason }
import ./receipt { Receipt }
import ./register {
  CorrectionRefusal, HistoryRefusal, Opening, Register, Replay, RespellingRefusal,
}
import ./register_file { Damaged }
import ./rotations { NoRotation }
import ./schedule
import ./stretch { Stretch, rotation_days }
import ./title { EntryNumber }
import ./water_clock { WaterTime }
import ./wording

// Keeps the register of a falaj's water. A rotation is 8 days, or 384 athars of half an hour.
// Write a stretch of it as 12..14+1/2, and a date as 2027-03-31.
data Options {
  register: cli.File?,  // the register's file, if it isn't falaj.json
  command: Command,
}

type Command =
  | open(Opening)  // begin a register with the founders' shares, in the order of their turns
  | sell(Sale, Mending)  // record a sale
  | lease(Lease, Mending)  // record a seasonal lease
  | inherit(Inheritance, Mending)  // divide someone's water among the heirs
  | strike(Striking)  // strike out mistaken entries, all or none
  | respell(Spellings)  // put a name's right spelling for its old one, throughout the register
  | history  // list the entries by date, as they now stand
  | journal  // print all that was recorded, in that order, as it was printed then
  | turns(Period)  // print the coming turns
  | who(When)  // say whose turn it is, and why
  | trace(Subject)  // follow a stretch back through its owners

data Mending {
  corrects: EntryNumber?,  // the mistaken entry that this one replaces
  why: Reason?,            // the reason for that, for the journal
} where (corrects is none) == (why is none), "give both --corrects and --why, or neither"

data Striking {
  numbers: List<EntryNumber>,
  why: Reason,  // the reason, for the journal
}
  where not numbers.is_empty(), "give the number of an entry",
    Set.of(numbers).size == numbers.size, "a number was given twice"

data Spellings {
  from: Name,   // the name, exactly as the register has it
  to: Name,     // how it should be written
  join: Bool,   // NEW is already in the register: make the two one person, for good
  why: Reason,  // the reason, for the journal
}

data Period {
  on: Date?,  // the first day, if it isn't today
  days: DayCount = rotation_days,
}

data When {
  on: Date?,       // the date on the calendar, if it isn't now
  at: TimeOfDay?,  // the time on the clock, such as 14:30
} where (on is none) == (at is none), "give both --on and --at, or neither"

data Subject {
  stretch: Stretch,
  on: Date?,  // the day to look back from, if it isn't today
}

type DayCount = Int where it >= 1

Options is cli.Cli { register as "--register FILE", command as "COMMAND" }
Mending is cli.Cli { corrects as "--corrects N", why as "--why TEXT" }
Striking is cli.Cli { numbers as "N", why as "--why TEXT" }
Spellings is cli.Cli { from as "OLD", to as "NEW", why as "--why TEXT" }
Period is cli.Cli { on as "--on DATE" }
When is cli.Cli { on as "--on DATE", at as "--at TIME" }
Subject is cli.Cli { stretch as "STRETCH", on as "--on DATE" }

fn run(options: Options) {
  path: Path = if options.register is some(file) { file.path() } else { "falaj.json" }
  match options.command {
    :open(opening) => {
      // This isn't a rule of Opening, since a register that's already saved has to stay readable.
      rotations.check_first_day(opening.first_day)
      register_file.create(path, opening)
      print_receipt(Receipt.of_opening(opening))
    }
    :sell(sale, mending) => record(path, :sale(sale), mending)
    :lease(lease, mending) => record(path, :lease(lease), mending)
    :inherit(inheritance, mending) => record(path, :inheritance(inheritance), mending)
    :strike(Striking { numbers, why }) =>
      print_receipt(register_file.correct(path, :strike(numbers), why))
    :respell(Spellings { from, to, join, why }) =>
      print_receipt(register_file.respell(path, Respelling { from, to, is_join: join }, why))
    :history => print_history(register_file.load(path))
    :journal => print_journal(register_file.load(path))
    :turns(period) => print_turns(register_file.load(path).history(), period)
    :who(when) => print_holder(register_file.load(path).history(), when.water_time())
    :trace(subject) => {
      date = subject.on else water_clock.now().date
      print_lineage(register_file.load(path).history(), subject.stretch, date)
    }
  }
}

fn record(path: Path, entry: Entry, mending: Mending) {
  if mending.corrects is some(number) and mending.why is some(why) {
    print_receipt(register_file.correct(path, :replace(number, entry), why))
  } else {
    print_receipt(register_file.record(path, entry))
  }
}

// Prints the details of something that's already saved. If it can't, they go to standard error.
fn print_receipt(receipt: Receipt) {
  outcome = receipt.topic.outcome()
  details = receipt.lines.join("\n")
  io.write_stdout("{details}\n") catch e {
    io.print_error("falaj: {outcome}, but this couldn't be printed ({e.unquoted()}):\n{details}")
  }
}

fn print_history(archive: Archive) {
  history = archive.history()
  latest = archive.latest_corrections()
  print_marked(wording.opening_line(history.opening), latest.opening)
  for number in history.numbers_by_date() {
    print_marked(wording.entry_line(number, history.entry(number)), latest.entries.get(number))
  }
}

fn print_marked(line: Str, correction: Int?) {
  Console.print(if correction is some(number) { "{line} (correction {number})" } else { line })
}

fn print_journal(archive: Archive) {
  for receipt in archive.journal() { Console.print(receipt.lines.join("\n")) }
}

fn print_turns(history: Register, period: Period) {
  // Each day's turns, and their reasons, come from the ledger as it stands on that day.
  claim before schedule.turns(standing, day) { history.stands_as(standing, day.date) }
  claim before schedule.timetable(_, standing, day, _) { history.stands_as(standing, day.date) }

  var replay = Replay(history), date = period.on else water_clock.now().date
  for days_printed in 0..period.days {
    if days_printed > 0 {
      date = date.plus_days(1) else fail NoRotation.past_the_end(date)
    }

    replay.advance_to(date)
    day = rotations.water_day(history.opening.first_day, date)
    turns = schedule.turns(replay.ledger, day)
    Console.print(schedule.timetable(history, replay.ledger, day, turns))
  }
}

fn When.water_time(self) -> WaterTime {
  if @on is some(date) and @at is some(clock) {
    water_clock.at(date, clock)
  } else {
    water_clock.now()
  }
}

fn print_holder(history: Register, when: WaterTime) {
  claim before schedule.turn_at(standing, day, athars) {
    history.stands_as(standing, when.date)
      and day.date == when.date
      and athars == when.athars_since_dawn
  }

  claim before schedule.timetable(_, standing, _, _) { history.stands_as(standing, when.date) }

  standing = history.ledger_on(when.date)
  day = rotations.water_day(history.opening.first_day, when.date)
  turn = schedule.turn_at(standing, day, when.athars_since_dawn)
  Console.print(schedule.timetable(history, standing, day, [turn]))
  print_lineage(history, turn.stretch, when.date)
}

fn print_lineage(history: Register, stretch: Stretch, date: Date) {
  Console.print(lineage.report(history, stretch, date).trim_end())
}

fn main() -> u8 {
  // Once something is saved, the command succeeds, and says so on one stream or the other. It
  // mustn't use a plain print, since losing one changes the exit code.
  claim if register_file.record returned _ or register_file.create returned _ { result == 0 }
  claim after register_file.record(_, _) returned _ {
    Console.print never called and (io.write_stdout returned _ or io.print_error called)
  }

  claim if register_file.correct returned _ or register_file.respell returned _ { result == 0 }
  claim after register_file.correct(_, _, _) returned _ {
    Console.print never called and (io.write_stdout returned _ or io.print_error called)
  }

  claim after register_file.respell(_, _, _) returned _ {
    Console.print never called and (io.write_stdout returned _ or io.print_error called)
  }

  claim after register_file.create(_, _) returned _ {
    Console.print never called and (io.write_stdout returned _ or io.print_error called)
  }

  options = cli.read<Options>("falaj", reject_repeats: true) catch e { return cli.report(e) }
  run(options) catch failure {
    return match failure {
      HistoryRefusal(refusal) => refuse(wording.history_refusal(refusal))
      CorrectionRefusal(refusal) => refuse(wording.correction_refusal(refusal))
      RespellingRefusal(refusal) => refuse(wording.respelling_refusal(refusal))
      RetiredSpelling(refusal) => refuse(wording.retired_spelling(refusal))
      Damaged(damage) => report(2, "the register is damaged: {damage.reason}")
      NoRotation(gap) => report(2, "the calendar has no rotation for {gap.date}: {gap.reason}")
      io.Error(error) => report(2, "{error.unquoted()}")
    }
  }

  0
}

fn refuse(why: Str) -> u8 { report(1, "refused: {why}") }

fn report(exit_code: u8, message: Str) -> u8 {
  io.print_error("falaj: {message}")
  exit_code
}
