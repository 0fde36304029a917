// The calendar's two ends, in the years 0000 and 9999.
import server/scenarios { read_file, run_command, write_file }
import ./samples { june_sale }
import ./steward { complaint_of, falaj, saved, with_no_register, with_register }

fn past_the_calendar(date: Str) -> Text {
  "falaj: the calendar has no rotation for {date}: it ends after the year 9999\n"
}

test "a register isn't opened in the year 0000" with scenarios {
  with_no_register(() => {
    expect complaint_of("open --on 0000-01-01 Salim=384", 2)
      == "falaj: the calendar has no rotation for 0000-01-01: it has no year 0\n"
    expect read_file("falaj.json") is none
  })
}

test "a register that an earlier version opened in the year 0000 can still be used" with scenarios {
  with_register(() => {
    write_file("falaj.json", saved().replace("2027-01-01", "0000-01-01"))
    _ = falaj(june_sale)
    expect falaj("history").starts_with("Opened 0000-01-01")
    expect falaj("trace 0..4 --on 2027-06-01").contains("held by Hamad")
  })
}

test "however early a register is opened, it prints its turns, or else was never saved"
    with scenarios {
  year = each(0, 1, 2, 100, 1582)
  date = "{year.zero_pad(4)}-{each("01-01", "02-28", "12-25", "12-31")}"
  with_no_register(() => {
    exit_code = run_command("open --on {date} Salim=384").exit_code
    if exit_code == 0 {
      expect falaj("turns --on {date}").starts_with("{date}: rotation 1, day 1")
      expect falaj("turns --on 2027-01-01").count("Salim") == 8
    } else {
      expect year == 0 and exit_code == 2 and read_file("falaj.json") is none
    }
  })
}

test "the calendar's last day is printed like any other" with scenarios {
  with_no_register(() => {
    _ = falaj("open --on 2027-01-07 Salim=384")
    expect falaj("turns --on 9999-12-31 --days 1")
      == "9999-12-31: rotation 364009, day 8\n"
        + "From   Until    Athars    Holder  Why\n"
        + "06:00  06:00+1  336..384  Salim   founding share\n\n"
  })
}

test "a day whose rotation runs past the year 9999 is explained in plain words" with scenarios {
  with_register(() => {
    for arguments in ["turns --on 9999-12-31 --days 1", "who --on 9999-12-31 --at 07:00"] {
      expect complaint_of(arguments, 2) == past_the_calendar("9999-12-31")
    }
  })
}

test "turns prints each day that the calendar has, and fails just when it's asked for another"
    with scenarios {
  spare_days = each(0..8)  // How many days of 9999 are left after its last whole rotation.
  with_no_register(() => {
    _ = falaj("open --on 9999-12-{(16 - spare_days).zero_pad(2)} Salim=384")
    for left in 1..=3 {
      for days in 1..=4 {
        result = run_command("turns --on 9999-12-{32 - spare_days - left} --days {days}")
        expect result.stdout.count("rotation") == min(days, left)
        expect result.exit_code == if days <= left { 0 } else { 2 }
        missed = if spare_days == 0 { "9999-12-31" } else { "9999-12-{32 - spare_days}" }
        expect result.stderr == if days <= left { "" } else { past_the_calendar(missed) }
      }
    }

    for day in 32 - spare_days..32 {
      expect complaint_of("who --on 9999-12-{day} --at 06:00", 2)
        == past_the_calendar("9999-12-{day}")
    }
  })
}
