// The line once this has been pasted into an empty field.
fn pasted(text: Str) -> TypedLine {
  var line = TypedLine()
  line.retype(Edit { text, inserted: text, at: 0 })
  line
}

test "a word is ready once a space or a mark ends it, and then so is that mark" {
  expect pasted("moon").ready() is none
  var line = pasted("moon. a")
  expect line.ready() == :word and line.word() == "moon"
  line.pass_word()
  expect line.ready() == :separator(:full_stop)
  line.pass_separator()
  expect line.text() == " a"
}

test "Enter makes the last word ready, and the line is back to typing once that's placed" {
  var line = pasted("moon")
  line.send(4)
  expect line.ready() == :word
  line.pass_word()
  expect line.state == :typing("")
}

test "nothing is ready while a line waits, and Escape leaves nothing of it behind" {
  var line = pasted("a moon could ")
  line.pass_word()
  line.pass_separator()
  line.hold()
  expect line.state == :waiting("moon", " could ") and line.ready() is none
  line.switch_article()
  line.clear()
  expect line == TypedLine()
}

// Each line has the field after an edit to "moon could fly ", and what that edit put in.
test "the replacement for a refused word leaves out the words that were waiting after it" {
  for (after, inserted, expected) in [
    ("moo could fly ", "", "moo"),
    (" could fly ", "", ""),
    ("could fly ", "", ""),
    ("ould fly ", "", ""),
    ("mooncould fly ", "", "moon"),
    ("mofly ", "", "mo"),
    ("ccould fly ", "c", "c"),
    ("moon could sly ", "s", "moon"),
    ("would fly ", "w", "would"),
    ("comet ", "comet ", "comet"),
  ] {
    expect replacement("moon", "moon could fly ", after, inserted) == expected
  }
}

type Key = o | accented | umlaut | space | stop

fn spelled(keys: [Key]) -> Text {
  keys.map(key => ["o", "é", "ë", " ", "."][Int(key)]).join("")
}

test "after any edit, the replacement is a start of the field's first word" (
  start: List<Key>,
  removed: List<Key>,
  inserted: List<Key>,
  end: List<Key>,
) {
  (before, after) = (spelled(start + removed + end), spelled(start + inserted + end))
  word = replacement(first_word(before), before, after, spelled(inserted))
  expect first_word(after).starts_with(word)
}

test "any deletion is told from typing" (start: List<Key>, removed: List<Key>, end: List<Key>) {
  before = spelled(start + removed + end)
  expect only_deletes(before, spelled(start + end))
  expect not only_deletes(before, "{spelled(start)}x{spelled(end)}")
  expect only_deletes(spelled(start + end), before) == removed.is_empty()
}
