// A poem as it's written out, with capitals and punctuation.
import ./poem { Poem }
import ./words

// A gap is written as a blank for each letter, so that later words still line up with the digits.
pub fn written(poem: Poem, at: Int) -> Text {
  require 0 <= at < poem.slots.size

  // What's printed or copied has a letter or a blank for each that the digit asks for, and no more.
  spec letters = poem.source.letters(at)
  claim letters <= result.size and result[letters..] is "" | "." | "!" | ","
  claim result[..letters].equals_no_case_ascii(poem.word_at(at)?.text else "_".repeat(letters))

  spelling = match poem.word_at(at) {
    some(word) if at == poem.sentence_start(at) => words.capitalized(word.text)
    some(word) => "{word.text}"
    none => "_".repeat(poem.source.letters(at))
  }

  spelling + mark_after(poem, at)
}

fn mark_after(poem: Poem, at: Int) -> Str {
  if poem.has_stop(at) {
    is_exclaimed = poem.word_at(poem.sentence_start(at))?.part() is some(:exclamation)
    return if is_exclaimed { "!" } else { "." }
  }

  if is_interjection(poem, at) or is_interjection(poem, at + 1) { "," } else { "" }
}

fn is_interjection(poem: Poem, at: Int) -> Bool {
  poem.word_at(at)?.kind.tag is some(:interjection)
}

// Each sentence has a line.
pub fn lines(poem: Poem) -> List<Text> {
  var text = ""
  for at, slot in poem.slots {
    text.add(written(poem, at) + if slot.has_stop { "\n" } else { " " })
  }

  text.trim().lines().map(line => "{line}")
}

pub fn colophon(poem: Poem) -> Text {
  "{poem.word_count().with_noun("word", "words")} on the digits of {poem.source.label()}"
}
