// What `turns`, `who` and `trace` print.
import tasks
import time
import server/scenarios { run_command }
import ./samples { khalfans_lease }
import ./steward { falaj, refusal_of, with_register, with_three_founders }

// Salim sells a little, leases some more and dies. One of his heirs sells to Hamad too.
fn record_a_year() {
  _ = falaj("sell 0..4 --from Salim --to Hamad --on 2027-01-09")
  _ = falaj("lease 30..40 --from Salim --to Nasser --on 2027-01-10 --through 2027-02-02")
  _ = falaj("inherit --from Salim Zahra=1/7 Badr=6/7 --on 2027-01-20")
  _ = falaj("sell 4..6 --from Zahra --to Hamad --on 2027-01-21")
}

fn wait_until(moment: Str) {
  _ = tasks.sleep((time.parse(moment) else panic("not a time")) - Clock.now())
}

test "the turns say who has the water, and why" with scenarios {
  with_register(() => {
    record_a_year()
    expect falaj("turns --on 2027-02-02 --days 2").trim() == """
      2027-02-02: rotation 5, day 1
      From      Until     Athars     Holder  Why
      06:00     08:00     0..4       Hamad   bought from Salim on 2027-01-09 (entry 1)
      08:00     09:00     4..6       Hamad   bought from Zahra on 2027-01-21 (entry 4)
      09:00     10:34:18  6..9+1/7   Zahra   inherited from Salim on 2027-01-20 (entry 3)
      10:34:18  21:00     9+1/7..30  Badr    inherited from Salim on 2027-01-20 (entry 3)
      21:00     02:00+1   30..40     Nasser  leased through 2027-02-02, then back to Badr (entry 2)
      02:00+1   06:00+1   40..48     Aisha   founding share

      2027-02-03: rotation 5, day 2
      From   Until    Athars  Holder  Why
      06:00  06:00+1  48..96  Aisha   founding share
      """
    expect falaj("turns --on 2027-02-10 --days 1").contains("9+1/7..40  Badr")
    expect falaj("turns --on 2027-01-01 --days 1").contains("0..40   Salim")
    expect refusal_of("turns --on 2026-12-31") == "the register only begins on 2027-01-01."
  })
}

test "a turn in the small hours belongs to the day before, and is traced to its founder"
    with scenarios {
  with_register(() => {
    record_a_year()
    expect falaj("who --on 2027-02-03 --at 01:59").trim() == """
      2027-02-02: rotation 5, day 1
      From   Until    Athars  Holder  Why
      21:00  02:00+1  30..40  Nasser  leased through 2027-02-02, then back to Badr (entry 2)

      Athars 30..40, held by Nasser on 2027-02-02:
        Nasser  leased through 2027-02-02, then back to Badr (entry 2)
        Badr    inherited from Salim on 2027-01-20 (entry 3)
        Salim   founding share
      """
    expect falaj("who --on 2027-02-03 --at 02:00").contains("held by Aisha")
    expect falaj("who --on 2027-02-02 --at 10:34:17").contains("held by Zahra")
    expect falaj("who --on 2027-02-02 --at 10:34:18").contains("held by Badr")
    expect run_command("who --on 2027-01-01 --at 05:59").exit_code == 1
    expect run_command("who --on 0000-01-01 --at 00:00").exit_code == 1
    expect run_command("who --at 05:59").exit_code == 2
  })
}

test "a turn that was put together from two pasts is traced through both" with scenarios {
  with_register(() => {
    record_a_year()
    _ = falaj("sell 0..6 --from Hamad --to Aisha --on 2027-03-01")
    expect falaj("trace 1..6 --on 2027-03-01").trim() == """
      Athars 1..4, held by Aisha on 2027-03-01:
        Aisha  bought from Hamad on 2027-03-01 (entry 5)
        Hamad  bought from Salim on 2027-01-09 (entry 1)
        Salim  founding share

      Athars 4..6, held by Aisha on 2027-03-01:
        Aisha  bought from Hamad on 2027-03-01 (entry 5)
        Hamad  bought from Zahra on 2027-01-21 (entry 4)
        Zahra  inherited from Salim on 2027-01-20 (entry 3)
        Salim  founding share
      """
    expect falaj("trace 1..6 --on 2027-01-08")
      == "Athars 1..6, held by Salim on 2027-01-08:\n  Salim  founding share\n"
  })
}

test "a lease says that its tenant has died, from the date of the inheritance" with scenarios {
  with_three_founders(() => {
    _ = falaj(khalfans_lease)
    _ = falaj("inherit --from Khalfan Said=1 --on 2027-02-10")
    lease_terms = "leased through 2027-04-30, then back to Aisha (entry 1)"
    reason = "{lease_terms}; the tenant has died (entry 2)"
    expect falaj("who --on 2027-02-11 --at 02:30").trim() == """
      2027-02-10: rotation 6, day 1
      From     Until    Athars  Holder   Why
      02:00+1  04:00+1  40..44  Khalfan  {reason}

      Athars 40..44, held by Khalfan on 2027-02-10:
        Khalfan  {reason}
        Aisha    founding share
      """
    expect falaj("trace 40..44 --on 2027-02-09").trim() == """
      Athars 40..44, held by Khalfan on 2027-02-09:
        Khalfan  {lease_terms}
        Aisha    founding share
      """
    turns = falaj("turns --on 2027-02-02 --days 9")
    expect turns.lines().filter(line => line.contains("leased")) == [
      "02:00+1  04:00+1  40..44  Khalfan  {lease_terms}",
      "02:00+1  04:00+1  40..44  Khalfan  {reason}",
    ]
    expect falaj("trace 40..44 --on 2027-04-30").contains(reason)
    expect falaj("trace 40..44 --on 2027-05-01")
      == "Athars 40..44, held by Aisha on 2027-05-01:\n  Aisha  founding share\n"
  })
}

test "the coming turns are a rotation's, from the water day that's under way in Oman"
    with scenarios {
  with_register(() => {
    wait_until("2040-01-06T05:59:00+04:00")
    expect falaj("turns").starts_with("2040-01-05") and falaj("turns").count("rotation") == 8
    wait_until("2040-01-06T06:00:00+04:00")
    expect falaj("turns").starts_with("2040-01-06")
  })
}

test "who and trace go by Oman's clock when they're given no date" with scenarios {
  with_register(() => {
    _ = falaj("sell 0..4 --from Salim --to Hamad --on 2028-01-04")
    wait_until("2028-01-04T05:59:00+04:00")
    expect falaj("who").contains("Athars 336..384, held by Aisha on 2028-01-03")
    expect falaj("trace 0..4").starts_with("Athars 0..4, held by Salim on 2028-01-03")
    wait_until("2028-01-04T07:59:00+04:00")
    expect falaj("who").contains("Athars 0..4, held by Hamad on 2028-01-04")
    expect falaj("trace 0..4").starts_with("Athars 0..4, held by Hamad on 2028-01-04")
    wait_until("2028-01-04T08:00:00+04:00")
    expect falaj("who").contains("Athars 4..40, held by Salim on 2028-01-04")
  })
}
