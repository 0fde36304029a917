import ./name

// Why a correction was made, in one line that can be printed as it is.
pub type Reason { line: Text }

// A terminal wouldn't act on it, except to space the line or to order Arabic beside other writing.
pub fn is_fit_for_journal(char: Char) -> Bool {
  char is '\t' | '\u{61c}' | '\u{200e}' | '\u{200f}' or not char.is_unsafe_to_print()
}

pub Reason is Shown {
  fn text(self) -> Text { @line }
}

pub Reason is FromText {
  misfit = "must be one line, and not blank"

  fn read(text: Str) -> Reason? {
    if text.chars.all(char => char.is_space() or name.is_unseen(char)) { return none }
    var line = ""
    for char in text.chars {
      if char is '\n'..='\r' | '\u{85}' | '\u{2028}' | '\u{2029}' { return none }
      if is_fit_for_journal(char) { line.push_char(char) } else { line.add(name.code_of(char)) }
    }

    Reason { line }
  }
}
