// Writes each piece in brackets, with what follows it.
fn cut(text: Str) -> Text {
  read(text).pieces
    .map(piece => "[{piece.text}{piece.mark?.text else ""}]{piece.spacing.text}")
    .join("")
}

test "line breaks are kept, blank lines make one stanza break, and other space is ignored" {
  expect cut("\n\n  how \t I\nwish \n \n\n\n I\n\n") == "[how] [I]\n[wish]\n\n[I] "
  expect cut("how\u{a0}I\r\nwish\r\n\r\nI\u{2028}could") == "[how] [I]\n[wish]\n\n[I]\n[could] "
  expect cut("How,I ; wish?") == "[How,] [I;] [wish?] "
  expect cut(each("", " \n ")) == ""
}

test "a run of underscores is one gap, and gaps at the end go with their marks" {
  expect cut("_ ________, wish") == "[] [,] [wish] "
  expect cut("How__wish") == "[How] [] [wish] "
  expect cut("How I,\n____. _?") == "[How] [I,] "
  expect cut("___ _.") == ""
}

fn problem_of(text: Str) -> Text { read(text).problem(:pi) else "" }

test "the first problem is explained, with its word's number" {
  other = "can only have the letters A to Z, and one of , ; : . ! ? after it."
  for (text, expected) in [
    ("How I wish I could recollect pi", ""),
    ("How I wish I can recollect pi", "Word 5, “can”, has 3 letters and needs 5."),
    ("How I I could recollect", "Word 3, “I”, has 1 letter and needs 4."),
    ("How I wish I can't recollect pie", "Word 5, “can't”, {other}"),
    ("How I caé", "Word 3, “caé”, {other}"),
    ("How - I", "Word 2, “-”, {other}"),
    ("How 1", "Word 2, “1”, {other}"),
    ("How I wish I could?! recollect pie", "The “!” after word 5 has no word of its own."),
    ("How I\n, wish", "The “,” after word 2 has no word of its own."),
    ("How I _..", "The “.” after word 3 has no word of its own."),
    ("; Howl", "The “;” before word 1 has no word of its own."),
    ("Howl,, I", "Word 1, “Howl”, has 4 letters and needs 3."),
  ] {
    expect problem_of(text) == expected
  }
}

test "there are 314 places, not counting gaps at the end" {
  full = "{"_ ".repeat(313)}hum"
  expect problem_of(full) == "" and problem_of("{full} _ _") == ""
  expect problem_of("{full} {each("a", "_ a")}")
    == "Word 315 is one too many. A poem has 314 places."
}

test "any text can be read and judged" (text: Text) {
  if read(text).problem(:pi) is none {
    expect text.chars.all(
      c => c.is_space() or c is 'a'..='z' | 'A'..='Z' | '_' | ',' | ';' | ':' | '.' | '!' | '?'
    )
  }
}
