// The command line. It exits with 1 if the register refuses something, and with 2 if the arguments
// or the file can't be used.
import cli
import io
import ./entry { Entry, Inheritance, Lease, Sale }
import ./register { Opening, Refusal, Register }
import ./register_file { Damaged }
import ./wording

// Keeps the register of a falaj's water. A rotation is 8 days, or 384 athars of half an hour.
// Write a stretch of it as 12..14+1/2, and a date as 2027-03-31.
data Options {
  register: cli.File?,  // the register's file, if it isn't falaj.json
  command: Command,
}

type Command =
  | open(Opening)         // begin a register with the founders' shares, in the order of their turns
  | sell(Sale)            // record a sale
  | lease(Lease)          // record a seasonal lease
  | inherit(Inheritance)  // divide someone's water among the heirs
  | history               // list the entries by date

Options is cli.Cli { register as "--register FILE", command as "COMMAND" }

fn run(options: Options) {
  path: Path = if options.register is some(file) { file.path() } else { "falaj.json" }
  match options.command {
    :open(opening) => {
      register_file.create(path, opening)
      Console.print(wording.opening_line(opening))
    }
    :sell(sale) => record(path, :sale(sale))
    :lease(lease) => record(path, :lease(lease))
    :inherit(inheritance) => record(path, :inheritance(inheritance))
    :history => print_history(register_file.load(path))
  }
}

fn record(path: Path, entry: Entry) {
  number = register_file.record(path, entry)
  Console.print(wording.entry_line(number, entry))
}

fn print_history(history: Register) {
  Console.print(wording.opening_line(history.opening))
  for number in history.numbers_by_date() {
    Console.print(wording.entry_line(number, history.entry(number)))
  }
}

fn main() -> u8 {
  options = cli.read<Options>("falaj") catch e { return cli.report(e) }
  run(options) catch failure {
    return match failure {
      Refusal(refusal) => report(1, "refused: {wording.explain(refusal)}")
      Damaged(damage) => report(2, "the register is damaged: {damage.reason}")
      io.Error(error) => report(2, "{error.unquoted()}")
    }
  }

  0
}

fn report(exit_code: u8, message: Str) -> u8 {
  io.print_error("falaj: {message}")
  exit_code
}
