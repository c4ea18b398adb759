// A poem as it's written out, with capitals and punctuation.
import ./marks { Spacing }
import ./poem { Poem }
import ./words

// A gap is written as a blank for each letter, so that later words still line up with the digits.
pub fn written(poem: Poem, at: Int) -> Text {
  require 0 <= at < poem.slots.size

  // What's printed or copied has a letter or a blank for each that the digit asks for, and no more.
  spec letters = poem.source.letters(at)
  claim letters <= result.size and result[letters..] is "" | "," | ";" | ":" | "." | "!" | "?"
  claim result[..letters].equals_no_case_ascii(poem.word_at(at)?.text else "_".repeat(letters))

  // A mark that the writer chose is written as it is.
  claim if poem.mark(at) is some(mark) and mark is not :full_stop { result[letters..] == mark.text }

  // And the page adds no capital or mark to text from the box.
  claim if poem.word_at(at) is some(word) and word.is_as_written { result[..letters] == word.text }
  claim if poem.is_from_box(at) { result[letters..] == (poem.mark(at)?.text else "") }

  spelling = match poem.word_at(at) {
    some(word) if not word.is_as_written and takes_capital(poem, at) => words.capitalized(word.text)
    some(word) => "{word.text}"
    none => "_".repeat(poem.source.letters(at))
  }

  spelling + mark_after(poem, at)
}

fn takes_capital(poem: Poem, at: Int) -> Bool {
  at == poem.sentence_start(at) and poem.mark(at - 1) is not some(:semicolon)
}

fn mark_after(poem: Poem, at: Int) -> Str {
  match poem.mark(at) {
    some(:full_stop) if not poem.is_from_box(at) and is_exclaimed(poem, at) => "!"
    some(mark) => mark.text
    none if poem.is_from_box(at) => ""
    none => if is_interjection(poem, at) or is_interjection(poem, at + 1) { "," } else { "" }
  }
}

fn is_exclaimed(poem: Poem, at: Int) -> Bool {
  start = poem.sentence_start(at)
  not poem.is_from_box(start) and poem.word_at(start)?.part() is some(:exclamation)
}

fn is_interjection(poem: Poem, at: Int) -> Bool {
  poem.word_at(at)?.kind.tag is some(:interjection)
}

// Within text from the box, only its writer's breaks end a line.
pub fn spacing_after(poem: Poem, at: Int) -> Spacing {
  require 0 <= at < poem.slots.size
  claim if poem.is_from_box(at) and poem.is_from_box(at + 1) { result == poem.spacing(at) }

  if poem.spacing(at) is some(spacing) and spacing is not :space { return spacing }
  if poem.mark(at)?.ends_line == true and not poem.is_from_box(at + 1) { :line } else { :space }
}

pub fn text(poem: Poem) -> Text {
  var whole = ""
  for at in 0..poem.slots.size { whole.add(written(poem, at) + spacing_after(poem, at).text) }
  whole.trim()
}

// There's an empty line between stanzas.
pub fn lines(poem: Poem) -> List<Text> { text(poem).lines().map(line => "{line}") }

pub fn colophon(poem: Poem) -> Text {
  "{poem.word_count().with_noun("word", "words")} on the digits of {poem.source.label()}"
}
