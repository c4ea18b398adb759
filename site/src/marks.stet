// What a writer can put after a word.

// The last three are what *Full stop* and the word field put. Unlike the plain marks, they bring a
// new line with them, which goes when they do.
pub table Mark        | text: Str | ends_sentence: Bool | ends_line: Bool {
  comma               | ","       | false               | false
  colon               | ":"       | false               | false
  semicolon           | ";"       | true                | false
  period              | "."       | true                | false
  exclamation         | "!"       | true                | false
  question            | "?"       | true                | false
  full_stop           | "."       | true                | true
  closing_exclamation | "!"       | true                | true
  closing_question    | "?"       | true                | true
}

claim every mark: Mark { mark.ends_sentence == (mark.text is "." | "!" | "?" | ";") }

// What comes between a place and the next, in text from the box.
pub table Spacing | text: Str {
  space           | " "
  line            | "\n"
  stanza          | "\n\n"
}

// What a character means in the box.
pub table plain(character: Char) -> Mark? {
  ','  => :comma
  ':'  => :colon
  ';'  => :semicolon
  '.'  => :period
  '!'  => :exclamation
  '?'  => :question
  else => none
}

// What a key puts when it's typed in the word field.
pub table typed(key: u8) -> Mark? {
  ','  => :comma
  ':'  => :colon
  ';'  => :semicolon
  '.'  => :full_stop
  '!'  => :closing_exclamation
  '?'  => :closing_question
  else => none
}
