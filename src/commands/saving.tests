// The register's file when it's missing or damaged, in a crash, and with two commands at once.
import server/scenarios { check_all_or_nothing, check_concurrent, read_file, write_file }
import ./samples {
  both_sales_struck, earlier_register, june_sale, salim_respelled, ten_athars, thirds,
}
import ./steward {
  check_complaint, complaint_of, falaj, opening, saved, with_no_register, with_register,
}

test "a missing register isn't made by an entry" with scenarios {
  with_register(() => {
    expect complaint_of("--register other.json {june_sale}", 2)
      == "falaj: other.json: no such file or folder\n"
    expect read_file("other.json") is none
  })
}

test "a damaged register is reported, and left as it is" with scenarios {
  with_register(() => {
    _ = falaj(june_sale)
    good = saved()
    for damaged in [copy good[..50], good.replace("0..4", "0..41"), good.replace("=40", "=39")] {
      write_file("falaj.json", damaged)
      for command in ["history", "sell 50..51 --from Aisha --to Hamad --on 2027-02-01"] {
        expect complaint_of(command, 2).starts_with("falaj: the register is damaged")
      }
    }
  })
}

test "a file whose history doesn't hold is reported with the entry that's in the way"
    with scenarios {
  with_register(() => {
    _ = falaj(june_sale)
    write_file("falaj.json", saved().replace(`"0..4"`, `"0..41"`))
    check_complaint("history", 2, "athars 40..41 belong to Aisha (founding share), not to Salim")
  })
}

test "whatever fails, a register is opened whole or not at all" with scenarios {
  with_no_register(() => check_all_or_nothing(opening, reads: ["history"]))
}

test "whatever fails, an entry is recorded whole or not at all" with scenarios {
  with_register(() => check_all_or_nothing(june_sale, reads: ["history", "journal"]))
}

test "whatever fails, a correction and its place in the journal are saved together or not at all"
    with scenarios {
  arguments = each(ten_athars, both_sales_struck, salim_respelled)
  with_register(() => {
    write_file("falaj.json", earlier_register)
    check_all_or_nothing(arguments, reads: ["history", "journal"])
  })
}

test "an opening never overwrites another that runs at the same time" with scenarios {
  other = each("open --on 2028-01-01 Hamad=384", june_sale)
  with_no_register(() => check_concurrent(opening, other))
}

table Concurrent | arguments: Str {
  sale           | "sell 0..4 --from Salim --to Hamad --on 2027-06-01"
  rival_lease    | "lease 2..6 --from Salim --to Zahra --on 2027-05-01 --through 2027-07-01"
  inheritance    | "inherit --from Aisha Badr=1 --on 2027-03-01"
  listing        | "history"
}

test "two commands at once act as if one ran after the other" (
  first: Concurrent,
  second: Concurrent,
) with scenarios {
  with_register(() => check_concurrent(first.arguments, second.arguments))
}

test "a correction and another command at once act as if one ran after the other" with scenarios {
  correction = each(both_sales_struck, salim_respelled)
  other = each(ten_athars, thirds, "sell 2..4 --from Hamad --to Amal --on 2027-03-01", "journal")
  with_register(() => {
    write_file("falaj.json", earlier_register)
    check_concurrent(correction, other)
  })
}
