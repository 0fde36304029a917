import ./helpers { unseen_chars }

fn shown(text: Str) -> Text? { Reason.read(text)?.line }

test "a reason is one line that isn't blank" {
  expect shown(each("", " \t", "\u{a0}\u{200b}", "a\nb", "a\rb", "a\n", "a\u{2028}b")) is none
}

test "a reason is printed as it's given, apart from what a terminal would act on" {
  text = each("the year (2072)", " a\tb ", "خطأ في السنة\u{200f}")
  expect shown(text) == text
  expect shown("\u{1b}[2J{text}") == "<U+001B>[2J{text}"
}

test "a reason is blank exactly when nothing in it can be seen" {
  for char in unseen_chars() {
    expect shown("{char}") is none and shown("{char} {char}") is none
    expect shown("{char}slip") is not none
  }
}
