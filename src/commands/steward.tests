// Lets tests run the real main on a simulated machine, as the steward would.
import server/scenarios { read_file, run_command }
import ../main

// Returns what a command prints, and expects it to succeed.
pub fn falaj(arguments: Str) -> Text {
  result = run_command(arguments)
  expect result.stderr == "" and result.exit_code == 0
  result.stdout
}

// Returns a command's standard error. Expects this exit code, no output and an unchanged file.
pub fn complaint_of(arguments: Str, exit_code: Int) -> Text {
  before = read_file("falaj.json")
  result = run_command(arguments)
  expect result.exit_code == exit_code
  expect result.stdout == "" and read_file("falaj.json") == before
  result.stderr
}

pub fn check_complaint(arguments: Str, exit_code: Int, words: Str) {
  expect complaint_of(arguments, exit_code).contains(words)
}

// Returns just the reason why the register refuses a command.
pub fn refusal_of(arguments: Str) -> Text {
  complaint = complaint_of(arguments, 1)
  expect complaint.starts_with("falaj: refused: ") and complaint.ends_with("\n")
  complaint.trim_prefix("falaj: refused: ").trim_suffix("\n")
}

pub fn saved() -> Text {
  read_file("falaj.json") else panic("the register was opened")
}

pub fn with_no_register(scene: fn()) { scenarios.run(main.main, autostart: false, scene) }

pub const opening = "open --on 2027-01-01 Salim=40 Aisha=344"

pub fn with_register(scene: fn()) {
  with_no_register(() => {
    _ = falaj(opening)
    scene()
  })
}

pub fn with_three_founders(scene: fn()) {
  with_no_register(() => {
    _ = falaj("open --on 2027-01-01 Salim=40 Aisha=200 Khalfan=144")
    scene()
  })
}
