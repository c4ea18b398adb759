// Each line has the field after an edit to "moon could fly ", and what that edit put in.
test "the replacement for a refused word leaves out the words that were waiting after it" {
  for (after, inserted, expected) in [
    ("moo could fly ", "", "moo"),
    (" could fly ", "", ""),
    ("could fly ", "", ""),
    ("ould fly ", "", ""),
    ("mooncould fly ", "", "moon"),
    ("mofly ", "", "mo"),
    ("ccould fly ", "c", "c"),
    ("moon could sly ", "s", "moon"),
    ("would fly ", "w", "would"),
    ("comet ", "comet ", "comet"),
  ] {
    expect replacement("moon", "moon could fly ", after, inserted) == expected
  }
}

type Key = o | accented | umlaut | space | stop

fn spelled(keys: [Key]) -> Text {
  keys.map(key => ["o", "é", "ë", " ", "."][Int(key)]).join("")
}

test "after any edit, the replacement is a start of the field's first word" (
  start: List<Key>,
  removed: List<Key>,
  inserted: List<Key>,
  end: List<Key>,
) {
  (before, after) = (spelled(start + removed + end), spelled(start + inserted + end))
  word = replacement(first_word(before), before, after, spelled(inserted))
  expect first_word(after).starts_with(word)
}

test "any deletion is told from typing" (start: List<Key>, removed: List<Key>, end: List<Key>) {
  before = spelled(start + removed + end)
  expect only_deletes(before, spelled(start + end))
  expect not only_deletes(before, "{spelled(start)}x{spelled(end)}")
  expect only_deletes(spelled(start + end), before) == removed.is_empty()
}
