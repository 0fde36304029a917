// The command line as a whole: its arguments, and output that's lost. The tests of each other
// subject are in commands/.
import server/scenarios { read_file, start_command, write_file }
import ./commands/samples {
  both_sales_struck, earlier_register, june_sale, khalfans_lease, salim_respelled, salims_death,
  ten_athars,
}
import ./commands/steward {
  check_complaint, falaj, opening, saved, with_no_register, with_register, with_three_founders,
}

test "an entry that makes no sense by itself is a mistake in the arguments" with scenarios {
  with_register(() => {
    for (arguments, complaint) in [
      ("sell 0..385 --from Salim --to Hamad", "between 0 and 384"),
      ("sell 0..4 --from Salim --to Salim", "the same person"),
      ("sell 0..4 --from Salim --to ''", "must be a name"),
      ("lease 0..4 --from Salim --to Salim --through 2027-03-01", "the same person"),
      ("lease 0..4 --from Salim --to Hamad --through 2027-01-31", "ends before it begins"),
      ("inherit --from Salim", "add up to 1"),
      ("inherit --from Salim Zahra=1/2 Badr=1/3", "add up to 1"),
      ("inherit --from Salim Zahra=1/2 Zahra=1/2", "named twice"),
      ("inherit --from Salim Salim=1", "can't be an heir"),
      ("open Salim=383", "add up to 384"),
      ("open Salim=384", "exists"),
    ] {
      check_complaint("{arguments} --on 2027-02-01", 2, complaint)
    }
  })
}

test "a sale to two buyers isn't recorded as a sale to the second" with scenarios {
  with_register(() => {
    for (arguments, option) in [
      ("sell 0..4 --from Salim --to Hamad --to Badr --on 2027-02-01", "--to"),
      ("inherit --from Salim --from Aisha Badr=1 --on 2027-02-01", "--from"),
      (
        "lease 0..4 --from Salim --to Hamad --on 2027-02-01 --on 2027-03-01 --through 2027-04-01",
        "--on",
      ),
      ("--register other.json {june_sale} --register falaj.json", "--register"),
    ] {
      check_complaint(arguments, 2, "{option} was given twice")
    }
  })
}

test "--join may be given twice, since it takes no value" with scenarios {
  with_register(() => {
    expect falaj("respell Salim Aisha --join --join --why 'one person'")
      == "Correction 1 (one person):\n  Respelled: Salim is now Aisha.\n"
  })
}

// Returns the standard error of a command whose output nobody reads, and expects it to succeed.
fn falaj_unread(arguments: Str) -> Text {
  command = start_command(arguments)
  command.close_output()
  expect command.wait_for_exit(1m) == 0
  command.stderr()
}

test "an opening that's saved but can't be printed is told on standard error" with scenarios {
  with_no_register(() => {
    told = falaj_unread(opening)
    expect told.starts_with("falaj: the register was opened") and told.ends_with(falaj("history"))
  })
}

test "an entry that's saved but can't be printed is told in full on standard error" with scenarios {
  arguments = each(
    "sell 0..10 --from Salim --to Hamad --on 2027-01-09",
    khalfans_lease,
    "inherit --from Aisha Salim=1 --on 2027-01-09",
  )
  with_three_founders(() => {
    _ = falaj(salims_death)
    write_file("twin.json", saved())
    receipt = falaj("--register twin.json {arguments}")
    told = falaj_unread(arguments)
    expect told.starts_with("falaj: entry 2 was recorded") and told.ends_with("\n{receipt}")
    expect read_file("twin.json") == saved()
  })
}

test "a correction that's saved but can't be printed is told on standard error, and in the journal"
    with scenarios {
  arguments = each(ten_athars, both_sales_struck, salim_respelled)
  with_register(() => {
    write_file("falaj.json", earlier_register)
    write_file("twin.json", earlier_register)
    receipt = falaj("--register twin.json {arguments}")
    told = falaj_unread(arguments)
    expect told.starts_with("falaj: correction 1 was recorded") and told.ends_with("\n{receipt}")
    expect falaj("journal").ends_with(receipt)
  })
}
