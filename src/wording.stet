// Entries and refusals, in the steward's words.
import ./entry { Entry }
import ./ledger { Obstacle }
import ./register { Refusal }
import ./title { EntryNumber }

pub fn entry_line(number: EntryNumber, entry: Entry) -> Text {
  what = match entry {
    :sale(sale) => "{sale.seller} sells athars {sale.stretch} to {sale.buyer}"
    :lease(lease) =>
      "{lease.owner} leases athars {lease.stretch} to {lease.tenant} through {lease.last_day}"
    :inheritance(inheritance) => {
      heirs = inheritance.heirs.map(heir => "{heir.name} ({heir.amount})").join(", ")
      "the water of {inheritance.deceased} passes to {heirs}"
    }
  }

  "Entry {number}, {entry.date()}: {what}."
}

// `proposed` is the number that the entry being recorded would have had, if there is one.
pub fn explain(refusal: Refusal, proposed: EntryNumber? = none) -> Text {
  match refusal {
    :before_opening(first_day) => "the register only begins on {first_day}."
    :respelled(given, known) => "\"{given}\" is already written as \"{known}\"."
    :conflict(number, entry, obstacle) => {
      reason = "on {entry.date()} {obstacle_text(obstacle, proposed)}."
      if proposed is none {
        "an entry doesn't hold.\n  {entry_line(number, entry)}\n  But {reason}"
      } else if proposed == number {
        reason
      } else {
        "it would undermine a later entry.\n  {entry_line(number, entry)}\n  But with the new entry, {reason}"
      }
    }
  }
}

fn obstacle_text(obstacle: Obstacle, proposed: EntryNumber?) -> Text {
  match obstacle {
    :not_owner(claimant, stretch, actual) => "athars {stretch} belong to {actual.owner} ({source(actual.entry, proposed)}), not to {claimant}"
    :leased_out(stretch, tenancy) =>
      "athars {stretch} are leased to {tenancy.tenant} through {tenancy.last_day} "
        + "({source(tenancy.entry, proposed)})"
    :has_died(person, inheritance) => "{person} has already died ({source(inheritance, proposed)})"
    :owns_nothing(person) => "{person} owns no water"
  }
}

fn source(number: EntryNumber?, proposed: EntryNumber?) -> Text {
  cited = number else return "founding share"
  if proposed == cited { "the new entry" } else { "entry {cited}" }
}
