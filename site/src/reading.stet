// Settles what the words from the box mean, without asking their writer.
import ./entry { Use }
import ./grammar { is_sentence }
import ./kinds
import ./lexicon
import ./lookahead { Frame, can_finish, look_ahead }
import ./poem { Poem, keeps_marks }
import ./verdict { has_ending, is_whole }
import ./words { Kind, Letters, Word }

// How a new word is taken unless its sentence needs it another way.
pub fn first_reading(text: Letters) -> Word {
  claim result.text == text and result.is_as_written
  claim result.origin == if lexicon.look_up(text).is_empty() { some(:guessed) } else { none }

  if lexicon.look_up(text).first() is some(meaning) {
    return Word { text, kind: meaning.kind, origin: none, is_as_written: true }
  }

  Word {
    ..Word(text, if text[0] is 'A'..='Z' { :name } else { :noun }),
    origin: :guessed,
    is_as_written: true,
  }
}

// A listed word may take any of its meanings, and an unlisted one either article and any kind
// that's offered for a word of one's own.
pub spec fn may_read(word: Word, kind: Kind) -> Bool {
  meanings = lexicon.look_up(word.text)
  if kind == word.kind {
    true
  } else if kinds.is_given(word) {
    false
  } else if meanings.is_empty() {
    (any use: Use { use.tag == kind.tag }) and (kind.tag is :noun | :adjective or not kind.takes_an)
  } else {
    meanings.any(meaning => meaning.kind == kind)
  }
}

fn other_kinds(word: Word) -> List<Kind> {
  claim every kind: Kind {
    may_read(word, kind) == (kind == word.kind or result.has(kind))
  }

  if kinds.is_given(word) { return [] }
  meanings = lexicon.look_up(word.text)
  if not meanings.is_empty() { return meanings.map(meaning => meaning.kind) }

  // A name fits almost anywhere, and is seldom what's meant.
  Use.all.sorted_by(use => use is :a_name).flat_map(use => {
    guess = Word(word.text, use.tag)
    [guess.kind, guess.with_other_article().kind]
  })
}

// The sentence that `at` is in, with each way to take its words.
pub fn open_frame(poem: Poem, at: Int) -> Frame {
  require 0 <= at <= poem.slots.size

  frame = poem.frame(at)
  Frame { ..frame, readings: frame.placed.map(placed => readings_of(placed)) }
}

fn readings_of(placed: Word?) -> List<Word> {
  word = placed else return []
  other_kinds(word).map(kind => Word { ..word, kind })
}

// Reads the sentence that begins at `start`. If nothing can finish it, it gets as far as it can.
pub fn read_sentence(edit poem: Poem, start: Int) {
  require 0 <= start < poem.slots.size and poem.sentence_start(start) == start

  frame = open_frame(poem, start)

  // The shortest ending of a sentence that can be whole is that sentence.
  words = match look_ahead(frame, lexicon.shelves) {
    :sentence(found) | :dead_end(_, found) => found
  }

  for i, word in words {
    if frame.word_at(i) is not none { _ = poem.place(start + i, word) }
  }
}
