// The command line. It exits with 1 if the register refuses something, and with 2 if the arguments
// or the file can't be used.
import cli
import io
import time { Date }
import ./entry { Entry, Inheritance, Lease, Sale }
import ./register { Opening, Refusal, Register, Replay }
import ./register_file { Damaged }
import ./rotations { NoRotation }
import ./schedule
import ./stretch { rotation_days }
import ./water_clock
import ./wording

// Keeps the register of a falaj's water. A rotation is 8 days, or 384 athars of half an hour.
// Write a stretch of it as 12..14+1/2, and a date as 2027-03-31.
data Options {
  register: cli.File?,  // the register's file, if it isn't falaj.json
  command: Command,
}

type Command =
  | open(Opening)         // begin a register with the founders' shares, in the order of their turns
  | sell(Sale)            // record a sale
  | lease(Lease)          // record a seasonal lease
  | inherit(Inheritance)  // divide someone's water among the heirs
  | history               // list the entries by date
  | turns(Period)         // print the coming turns

data Period {
  on: Date?,  // the first day, if it isn't today
  days: DayCount = rotation_days,
}

type DayCount = Int where it >= 1

Options is cli.Cli { register as "--register FILE", command as "COMMAND" }
Period is cli.Cli { on as "--on DATE" }

fn run(options: Options) {
  path: Path = if options.register is some(file) { file.path() } else { "falaj.json" }
  match options.command {
    :open(opening) => {
      register_file.create(path, opening)
      Console.print(wording.opening_line(opening))
    }
    :sell(sale) => record(path, :sale(sale))
    :lease(lease) => record(path, :lease(lease))
    :inherit(inheritance) => record(path, :inheritance(inheritance))
    :history => print_history(register_file.load(path))
    :turns(period) => print_turns(register_file.load(path), period)
  }
}

fn record(path: Path, entry: Entry) {
  number = register_file.record(path, entry)
  Console.print(wording.entry_line(number, entry))
}

fn print_history(history: Register) {
  Console.print(wording.opening_line(history.opening))
  for number in history.numbers_by_date() {
    Console.print(wording.entry_line(number, history.entry(number)))
  }
}

fn print_turns(history: Register, period: Period) {
  var replay = Replay(history), date = period.on else water_clock.today()
  for _ in 0..period.days {
    replay.advance_to(date)
    day = rotations.water_day(history.opening.first_day, date)
    Console.print(schedule.timetable(history, day, schedule.turns(replay.ledger.parcels, day)))
    date = date.plus_days(1) else fail NoRotation { date, reason: "it ends after the year 9999" }
  }
}

fn main() -> u8 {
  options = cli.read<Options>("falaj") catch e { return cli.report(e) }
  run(options) catch failure {
    return match failure {
      Refusal(refusal) => report(1, "refused: {wording.explain(refusal)}")
      Damaged(damage) => report(2, "the register is damaged: {damage.reason}")
      NoRotation(gap) => report(2, "the calendar has no rotation for {gap.date}: {gap.reason}")
      io.Error(error) => report(2, "{error.unquoted()}")
    }
  }

  0
}

fn report(exit_code: u8, message: Str) -> u8 {
  io.print_error("falaj: {message}")
  exit_code
}
