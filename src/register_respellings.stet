// A respelling puts one name for another throughout the history, the opening included.
part of register

pub type RespellingRefusal =
  | unknown_name(Name)
  | same_spelling(Name)
  | would_join(Respelling)
  | nobody_to_join(Name)
  | has_both(EntryNumber, Entry)  // The entry has both the old spelling and the new.

pub fn Register.respell(edit self, respelling: Respelling)
    fails RespellingRefusal | HistoryRefusal {
  claim if succeeds { @is_respelled(old self, respelling) and @holds() }
  claim if fails { self == old self }

  // The old spelling is gone, and nobody else is lost or brought in.
  spec from = respelling.from
  spec to = respelling.to
  claim if succeeds {
    (old self).names(from) and not @names(from) and @names(to) and every person: Name {
      person == from or person == to or @names(person) == (old self).names(person)
    }
  }

  // No respelling makes two people one unasked.
  claim if succeeds { respelling.is_join == (old self).names(to) }
  claim if succeeds and not respelling.is_join {
    every first: Name {
      every second: Name {
        if (old self).names(first) and (old self).names(second) and first != second {
          respelling.apply(first) != respelling.apply(second)
        }
      }
    }
  }

  // A refusal tells the truth.
  claim if fails HistoryRefusal(refusal) { @cannot_become(@respelled(respelling), refusal) }
  claim if fails RespellingRefusal(refusal) {
    match refusal {
      :unknown_name(name) => name == from and not @names(name)
      :same_spelling(name) => name == from and name == to
      :would_join(asked) =>
        asked == respelling and not asked.is_join and @names(from) and @names(to)
      :nobody_to_join(name) => respelling.is_join and name == to and not @names(name)
      :has_both(number, entry) => @standing(number) == entry and entry.has_both(respelling)
    }
  }

  @check_respelling(respelling)
  proposed = @respelled(respelling)
  @check_can_become(proposed)
  proof keeps_other_names(self, proposed, respelling)
  self = proposed
}

fn Register.check_respelling(self, respelling: Respelling) {
  people = @people()
  if not people.has(respelling.from) { fail RespellingRefusal.unknown_name(respelling.from) }
  if respelling.to == respelling.from { fail RespellingRefusal.same_spelling(respelling.from) }
  is_known = people.has(respelling.to)
  if is_known and not respelling.is_join { fail RespellingRefusal.would_join(respelling) }
  if respelling.is_join and not is_known { fail RespellingRefusal.nobody_to_join(respelling.to) }
  for number in @numbers_by_date() {
    if @entry(number).has_both(respelling) {
      fail RespellingRefusal.has_both(number, @entry(number))
    }
  }
}

fn Register.respelled(self, respelling: Respelling) -> Register {
  claim result.is_respelled(self, respelling)

  Register {
    opening: Opening { ..@opening, founders: share.respelled(@opening.founders, respelling) },
    entries: @entries.map(each => each?.respelled(respelling)),
  }
}
