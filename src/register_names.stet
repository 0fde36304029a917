// A name that the steward types goes through these checks, in this order. The first that fails is
// the one that's told.
//
// 1. `Name.read`: it isn't empty, and has no control character and no space at either end.
// 2. In a deal, `Archive.check_retired_spellings`: `respell` hasn't taken that spelling away.
//    In a respelling, `Register.check_respelling`: OLD is known, and NEW is known just for a join.
// 3. `Register.check_new_names`: a name that isn't known yet is no near match of another, and has
//    no character that can't be seen.
// 4. `Register.check_saved_names`: no two names are a near match by the first version's rule.
//
// A name in the file only has to pass 1, `Name.is_safe_to_print` and 4, in that order. Earlier
// versions accepted names that 3 refuses, and their registers still have to open.
part of register

// It's too late to refuse the names that are `settled`.
fn Register.check_new_names(self, settled: Set<Name>) {
  claim if fails refusal { refusal is not :conflict(_) and @deserves(refusal) }
  claim if fails :unseen_char(given) { not settled.has(given) }
  claim if fails :near_match(given, known) { given.key() == known.key() and not settled.has(given) }

  @check_near_matches(person => person.key(), settled)
  for person in @people() {
    if not settled.has(person) and person.has_unseen_char() {
      fail HistoryRefusal.unseen_char(person)
    }
  }
}

fn Register.check_saved_names(self) {
  claim if fails refusal { refusal is :near_match(_, _) and @deserves(refusal) }
  claim if fails :near_match(given, known) { given.saved_key() == known.saved_key() }

  @check_near_matches(person => person.saved_key(), settled: Set())
}

// "salim" beside "Salim" is far likelier to be a slip than a second person.
fn Register.check_near_matches(self, key_of: fn(Name) -> Text, settled: Set<Name>) {
  claim if fails refusal { refusal is :near_match(_, _) and @deserves(refusal) }
  claim if fails :near_match(given, known) {
    key_of(given) == key_of(known) and not settled.has(given)
  }

  // A correction can put a new name ahead of the settled one that it matches.
  var people = @people(), spellings = Map<Text, Name>()
  people.sort_by_int(person => if settled.has(person) { 0 } else { 1 })
  for person in people {
    invariant every key, name in spellings { key_of(name) == key and @names(name) }

    known = spellings.get_or_insert(key_of(person), person)
    if known != person and not settled.has(person) { fail HistoryRefusal.near_match(person, known) }
  }
}
