import unicode

// A person's name. One that's in a register can be printed as it is. One that was only typed may
// have a mark of direction, so a refusal has to spell it out. register_names.stet lists the checks
// that a name goes through.
pub type Name { spelling: Text }

// Unicode counts the braille blank, the object replacement character and the null notehead as
// symbols, though they print as nothing.
pub fn is_unseen(char: Char) -> Bool {
  unicode.is_default_ignorable(char)
    or unicode.category(char) is :format
    or char is '\u{2800}' | '\u{fffc}' | '\u{1d159}'
}

// Two names have the same key, and are a *near match*, if they differ only in their capitals, their
// spacing, the forms of their letters, or characters that can't be seen.
pub fn Name.key(self) -> Text {
  var letters = ""
  for char in unicode.nfkd(@spelling).chars {
    if not char.is_space() and not is_unseen(char) { letters.push_char(char) }
  }

  unicode.name_key(letters)
}

// The first version's key, which only knew ASCII's spaces. A saved history is held to this one, so
// that an entry which was accepted then can still be read.
pub fn Name.saved_key(self) -> Text { unicode.name_key(@spelling.words().list().join(" ")) }

// Persian needs the zero-width joiners, so a name may have those, except at its ends.
pub fn Name.has_unseen_char(self) -> Bool {
  unicode.trim_where(@spelling, is_joiner) != @spelling
    or @spelling.chars.any(char => is_unseen(char) and not is_joiner(char))
}

fn is_joiner(char: Char) -> Bool { char is '\u{200c}' | '\u{200d}' }

pub fn Name.is_safe_to_print(self) -> Bool {
  not @spelling.chars.any(char => char.is_unsafe_to_print())
}

// Writes whatever can't be seen, or looks like a plainer character, by its code: Abu<U+00A0>Ali.
pub fn Name.spelled_out(self) -> Text {
  var text = ""
  for letter in unicode.graphemes(@spelling) {
    is_plain = unicode.nfkc(letter) == letter and not letter.chars.any(is_unseen)
    for char in letter.chars {
      if is_plain or char is ' '..='~' { text.push_char(char) } else { text.add(code_of(char)) }
    }
  }

  text
}

// Puts one name for another, which is matched exactly and whole. With `is_join`, the steward says
// that both are already in the register, and are one person.
pub data Respelling { from: Name, to: Name, is_join: Bool }

pub fn Respelling.apply(self, person: Name) -> Name {
  claim if person == @from { result == @to } else { result == person }

  if person == @from { @to } else { person }
}

// A respelling *retires* the old spelling. This is what it put in its place, and its number.
pub data Retirement { spelling: Name, correction: Int }

// Refuses a deal that would bring a retired spelling back.
pub data RetiredSpelling { given: Name, retirement: Retirement }

pub fn code_of(char: Char) -> Text { "<U+{Int(char).hex(4).upper_ascii()}>" }

pub Name is Shown {
  fn text(self) -> Text { @spelling }
}

pub Name is FromText {
  misfit = "must be a name, with no control characters and no space at either end"

  fn read(text: Str) -> Name? {
    if text.is_empty() or unicode.trim(text) != text { return none }
    if text.chars.any(char => char.is_unsafe_to_print() and not is_unseen(char)) { return none }
    Name { spelling: text }
  }
}
