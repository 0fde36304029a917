// Entries, titles and refusals, in the steward's words.
import ./entry { Entry }
import ./ledger { Ledger, Obstacle }
import ./name { Name, Respelling, RetiredSpelling, Retirement }
import ./reason { Reason }
import ./register {
  Cause, Conflict, Correction, CorrectionRefusal, HistoryRefusal, Opening, Register,
  RespellingRefusal,
}
import ./share { Share }
import ./shift { Shift }
import ./title { EntryNumber, Ownership, Tenancy }

pub fn opening_line(opening: Opening) -> Text {
  "Opened {opening.first_day}, with these athars: {share_list(opening.founders)}."
}

fn share_list(shares: [Share]) -> Text {
  shares.map(each => "{each.name} ({each.amount})").join(", ")
}

pub fn entry_line(number: EntryNumber, entry: Entry) -> Text {
  what = match entry {
    :sale(sale) => "{sale.seller} sells athars {sale.stretch} to {sale.buyer}"
    :lease(lease) =>
      "{lease.owner} leases athars {lease.stretch} to {lease.tenant} through {lease.last_day}"
    :inheritance(inheritance) =>
      "the water of {inheritance.deceased} passes to {share_list(inheritance.heirs)}"
  }

  "Entry {number}, {entry.date()}: {what}."
}

pub fn correction_lines(
  number: Int,
  correction: Correction,
  why: Reason,
  was: Register,
) -> List<Text> {
  changes: List<Text> = match correction {
    :replace(replaced, entry) => [
      "  Was: {entry_line(replaced, was.entry(replaced))}",
      "  Now: {entry_line(replaced, entry)}",
    ]
    :strike(_) =>
      correction.numbers().map(struck => "  Struck: {entry_line(struck, was.entry(struck))}")
  }

  [correction_heading(number, why)] + changes
}

pub fn respelling_lines(number: Int, respelling: Respelling, why: Reason) -> List<Text> {
  [correction_heading(number, why), "  Respelled: {respelling.from} is now {respelling.to}."]
}

fn correction_heading(number: Int, why: Reason) -> Text { "Correction {number} ({why}):" }

pub fn shift_line(shift: Shift) -> Text {
  "  In entry {shift.inheritance}, athars {shift.stretch} now pass to {shift.to}, not to {shift.from}."
}

pub fn how_acquired(history: Register, ownership: Ownership) -> Text {
  number = ownership.entry else return "founding share"
  how = match history.entry(number) {
    :sale(sale) => "bought from {sale.seller}"
    :inheritance(inheritance) => "inherited from {inheritance.deceased}"
    :lease(_) => panic("a lease makes nobody an owner")
  }

  "{how} on {history.entry(number).date()} (entry {number})"
}

pub fn lease_terms(standing: Ledger, tenancy: Tenancy, owner: Name) -> Text {
  terms = "leased through {tenancy.last_day}, then back to {owner} (entry {tenancy.entry})"
  inheritance = standing.death_of(tenancy.tenant) else return terms
  "{terms}; the tenant has died (entry {inheritance})"
}

pub fn history_refusal(refusal: HistoryRefusal) -> Text {
  match refusal {
    :before_opening(first_day) => "the register only begins on {first_day}."
    :near_match(given, known) => "{quoted(given)} is already written as {quoted(known)}."
    :unseen_char(given) => "{quoted(given)} has a character that can't be seen."
    :conflict(conflict) => conflict_text(conflict)
  }
}

fn conflict_text(conflict: Conflict) -> Text {
  Conflict { number, entry, obstacle, cause } = conflict
  reason = "on {entry.date()} {obstacle_text(obstacle, cause)}."
  match cause {
    :as_saved => "an entry doesn't hold.\n  {entry_line(number, entry)}\n  But {reason}"
    :new_entry(proposed) if proposed == number => reason
    :new_entry(_) => "it would undermine a later entry.\n  {entry_line(number, entry)}\n"
      + "  But with the new entry, {reason}"
    :correction => no_longer_holds(number, entry, reason)
  }
}

fn no_longer_holds(number: EntryNumber, entry: Entry, reason: Str) -> Text {
  "an entry would no longer hold.\n  {entry_line(number, entry)}\n  But with the correction, {reason}"
}

pub fn retired_spelling(refusal: RetiredSpelling) -> Text {
  Retirement { spelling, correction } = refusal.retirement
  "{quoted(refusal.given)} was respelled as {quoted(spelling)} (correction {correction})."
}

pub fn correction_refusal(refusal: CorrectionRefusal) -> Text {
  match refusal {
    :no_such_entry(number) => "there is no entry {number}."
    :already_struck(number) => "entry {number} is already struck out."
    :unchanged(number) =>
      "entry {number} already reads that way, so the correction changes nothing."
  }
}

pub fn respelling_refusal(refusal: RespellingRefusal) -> Text {
  match refusal {
    :unknown_name(name) => "there is no {quoted(name)} in the register."
    :same_spelling(name) =>
      "{quoted(name)} is already spelled that way, so the correction changes nothing."
    :would_join(respelling) => "{quoted(respelling.to)} is already in the register. With --join, "
      + "{quoted(respelling.from)} and {quoted(respelling.to)} would become one person for good."
    :nobody_to_join(name) => "there is no {quoted(name)} in the register to join."
    :has_both(number, entry) =>
      no_longer_holds(number, entry, "{parties(entry)} would be the same person.")
  }
}

table parties(entry: Entry) -> Str {
  :sale(_)        => "the seller and the buyer"
  :lease(_)       => "the owner and the tenant"
  :inheritance(_) => "two of those named"
}

fn quoted(person: Name) -> Text { "\"{person.spelled_out()}\"" }

fn obstacle_text(obstacle: Obstacle, cause: Cause) -> Text {
  match obstacle {
    :not_owner(claimant, stretch, actual) =>
      "athars {stretch} belong to {actual.owner} ({source(actual.entry, cause)}), not to {claimant}"
    :leased_out(stretch, tenancy) =>
      "athars {stretch} are leased to {tenancy.tenant} through {tenancy.last_day} "
        + "({source(tenancy.entry, cause)})"
    :has_died(person, inheritance) => "{person} has already died ({source(inheritance, cause)})"
    :owns_nothing(person) => "{person} owns no water"
  }
}

fn source(number: EntryNumber?, cause: Cause) -> Text {
  cited = number else return "founding share"
  if cause == :new_entry(cited) { "the new entry" } else { "entry {cited}" }
}
