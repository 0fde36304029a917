// A correction rewrites the entries themselves, so the replay can't tell that there was one.
part of register

pub type Correction = replace(EntryNumber, Entry) | strike(List<EntryNumber>) | respell(Respelling)

// The entries that it replaces or strikes, in order of number.
pub fn Correction.numbers(self) -> List<EntryNumber> {
  match self {
    :replace(number, _) => [number]
    :strike(numbers) => numbers.sorted()
    :respell(_) => []
  }
}

fn Correction.replacement(self) -> Entry? {
  if self is :replace(_, entry) { entry } else { none }
}

// Makes all of the correction or none of it. Only the history that results has to hold.
pub fn Register.correct(edit self, correction: Correction) {
  claim if succeeds { @is_corrected(old self, correction) }
  claim if fails { self == old self }

  // No entry is undermined, and none that was struck comes back.
  claim if succeeds { @holds() }
  claim if succeeds and correction is :replace(number, entry) {
    (old self).standing(number) is some(was) and was != entry
  }

  // The old spelling is gone, and nobody else is lost or brought in.
  claim if succeeds and correction is :respell(Respelling { from, to, .. }) {
    (old self).names(from) and not @names(from) and @names(to) and every person: Name {
      person == from or person == to or @names(person) == (old self).names(person)
    }
  }

  // No respelling makes two people one unasked.
  claim if succeeds and correction is :respell(respelling) and not respelling.is_join {
    every first: Name {
      every second: Name {
        if (old self).names(first) and (old self).names(second) and first != second {
          respelling.apply(first) != respelling.apply(second)
        }
      }
    }
  }

  claim if succeeds and correction is :respell(respelling) {
    respelling.is_join == (old self).names(respelling.to)
  }

  // A refusal tells the truth.
  claim if fails refusal {
    match refusal {
      :no_such_entry(number) => correction.numbers().has(number) and number > @entries.size
      :already_struck(number) =>
        correction.numbers().has(number) and number <= @entries.size and @standing(number) is none
      :unchanged(number) =>
        @standing(number) is some(entry) and correction == :replace(number, entry)
      :unknown_name(name) =>
        correction is :respell(respelling) and respelling.from == name and not @names(name)
      :same_spelling(name) =>
        correction is :respell(respelling) and respelling.from == name and respelling.to == name
      :would_join(respelling) => correction == :respell(respelling)
        and not respelling.is_join
        and @names(respelling.from)
        and @names(respelling.to)
      :nobody_to_join(name) => correction is :respell(respelling)
        and respelling.is_join
        and respelling.to == name
        and not @names(name)
      :has_both(number, entry) => correction is :respell(respelling)
        and @standing(number) == entry
        and entry.has_both(respelling)
      :undermined(conflict) => @corrected(correction).first_breaks_at(conflict)
      :conflict(_) | :retired(_, _) => false
      :before_opening(_) | :near_match(_, _) | :unseen_char(_) =>
        @corrected(correction).deserves(refusal)
    }
  }

  claim if fails :unseen_char(given) { not @names(given) }
  claim if fails :near_match(given, known) {
    (given.key() == known.key() and not @names(given)) or given.saved_key() == known.saved_key()
  }

  if correction is :respell(respelling) { @check_respelling(respelling) }
  for number in correction.numbers() {
    if number > @entries.size { fail Refusal.no_such_entry(number) }
    if @entries[number - 1] is none { fail Refusal.already_struck(number) }
    if @entries[number - 1] == correction.replacement() { fail Refusal.unchanged(number) }
  }

  proposed = @corrected(correction)
  proposed.check_new_names(settled: Set.of(@people()))
  proposed.verify() catch :conflict(conflict) { fail Refusal.undermined(conflict) }
  proof if correction is :respell(respelling) { keeps_other_names(self, proposed, respelling) }
  self = proposed
}

fn Register.check_respelling(self, respelling: Respelling) {
  people = @people()
  if not people.has(respelling.from) { fail Refusal.unknown_name(respelling.from) }
  if respelling.to == respelling.from { fail Refusal.same_spelling(respelling.from) }
  is_known = people.has(respelling.to)
  if is_known and not respelling.is_join { fail Refusal.would_join(respelling) }
  if respelling.is_join and not is_known { fail Refusal.nobody_to_join(respelling.to) }
  for number in @numbers_by_date() {
    if @entry(number).has_both(respelling) { fail Refusal.has_both(number, @entry(number)) }
  }
}

fn Register.corrected(self, correction: Correction) -> Register {
  claim result.is_corrected(self, correction)

  if correction is :respell(respelling) { return @respelled(respelling) }
  numbers = Set.of(correction.numbers())
  entries = List.filled_by(@entries.size, at => {
    if numbers.has(at + 1) { correction.replacement() } else { @entries[at] }
  })

  Register { opening: @opening, entries }
}

fn Register.respelled(self, respelling: Respelling) -> Register {
  claim result.is_corrected(self, :respell(respelling))

  Register {
    opening: Opening { ..@opening, founders: share.respelled(@opening.founders, respelling) },
    entries: @entries.map(each => each?.respelled(respelling)),
  }
}
