// A poem as it's written out, with capitals and punctuation.
import ./poem { Poem }
import ./words

// A gap is written as a blank for each letter, so that later words still line up with the digits.
pub fn written(poem: Poem, at: Int) -> Text {
  require 0 <= at < poem.slots.size

  // What's printed or copied has a letter or a blank for each that the digit asks for, and no more.
  spec letters = poem.source.letters(at)
  claim letters <= result.size and result[letters..] is "" | "," | ";" | ":" | "." | "!" | "?"
  claim result[..letters].equals_no_case_ascii(poem.word_at(at)?.text else "_".repeat(letters))

  // A mark that the writer chose is written as it is.
  claim if poem.mark(at) is some(mark) and mark is not :full_stop { result[letters..] == mark.text }

  spelling = match poem.word_at(at) {
    some(word) if takes_capital(poem, at) => words.capitalized(word.text)
    some(word) => "{word.text}"
    none => "_".repeat(poem.source.letters(at))
  }

  spelling + mark_after(poem, at)
}

fn takes_capital(poem: Poem, at: Int) -> Bool {
  at == poem.sentence_start(at) and poem.mark(at - 1) is not some(:semicolon)
}

fn mark_after(poem: Poem, at: Int) -> Str {
  match poem.mark(at) {
    some(:full_stop) if is_exclaimed(poem, at) => "!"
    some(mark) => mark.text
    none => if is_interjection(poem, at) or is_interjection(poem, at + 1) { "," } else { "" }
  }
}

fn is_exclaimed(poem: Poem, at: Int) -> Bool {
  poem.word_at(poem.sentence_start(at))?.part() is some(:exclamation)
}

fn is_interjection(poem: Poem, at: Int) -> Bool {
  poem.word_at(at)?.kind.tag is some(:interjection)
}

pub fn lines(poem: Poem) -> List<Text> {
  var text = ""
  for at in 0..poem.slots.size {
    text.add(written(poem, at) + if poem.mark(at)?.ends_line == true { "\n" } else { " " })
  }

  text.trim().lines().map(line => "{line}")
}

pub fn colophon(poem: Poem) -> Text {
  "{poem.word_count().with_noun("word", "words")} on the digits of {poem.source.label()}"
}
