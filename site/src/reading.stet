// Settles what the words from the box mean, without asking their writer.
import ./grammar
import ./kinds { Use }
import ./lexicon { Shelf }
import ./lookahead { Frame, allows_all, can_finish, finishes, look_ahead }
import ./poem { Poem, keeps_marks, keeps_spacing, keeps_stops, same_sentence }
import ./verdict { has_ending, is_whole }
import ./words { Kind, Letters, Word }

// How a new word is taken unless its sentence needs it another way.
pub fn first_reading(text: Letters) -> Word {
  claim result.text == text and result.is_as_written
  claim result.origin == if lexicon.look_up(text).is_empty() { some(:guessed) } else { none }

  if lexicon.look_up(text).first() is some(meaning) {
    return Word { text, kind: meaning.kind, origin: none, is_as_written: true }
  }

  Word {
    ..Word(text, if text[0] is 'A'..='Z' { :name } else { :noun }),
    origin: :guessed,
    is_as_written: true,
  }
}

// A listed word may take any of its meanings, and an unlisted one either article and any kind
// that's offered for a word of one's own.
pub spec fn may_read(word: Word, kind: Kind) -> Bool {
  opaque
  meanings = lexicon.look_up(word.text)
  if kind == word.kind {
    true
  } else if kinds.is_given(word) {
    false
  } else if meanings.is_empty() {
    is_offered(kind)
  } else {
    meanings.any(meaning => meaning.kind == kind)
  }
}

spec fn is_offered(kind: Kind) -> Bool {
  Use.all.any(use => use.tag == kind.tag) and (kind.tag is :noun | :adjective or not kind.takes_an)
}

fn other_kinds(word: Word) -> List<Kind> {
  claim every kind: Kind {
    may_read(word, kind) == (kind == word.kind or result.has(kind))
  }

  if kinds.is_given(word) { return [] }
  meanings = lexicon.look_up(word.text)
  if not meanings.is_empty() { return meanings.map(meaning => meaning.kind) }

  own_kinds(word.text)
}

// The likeliest come first. A name fits almost anywhere, and is seldom what's meant.
fn own_kinds(text: Letters) -> List<Kind> {
  claim every kind: Kind { result.has(kind) == is_offered(kind) }

  (noun, adjective) = (Word(text, :noun), Word(text, :adjective))
  likely = Use.all.filter(use => use is not :a_name).map(use => Word(text, use.tag).kind)
  likely
    + [Word(text, :name).kind, noun.with_other_article().kind, adjective.with_other_article().kind]
}

// The two poems differ only in their words' kinds, and in ways that the box may choose.
pub spec fn only_rereads(before: Poem, after: Poem) -> Bool {
  after.source == before.source
    and after.slots.size == before.slots.size
    and keeps_stops(before, after)
    and keeps_marks(before, after)
    and keeps_spacing(before, after)
    and every at: Int { is_reading(before.word_at(at), after.word_at(at)) }
}

pub spec fn is_reading(before: Word?, after: Word?) -> Bool {
  word = before else return after is none
  after is some(read) and read == (Word { ..word, kind: read.kind }) and may_read(word, read.kind)
}

// The frame is that of the sentence that begins at `start`, with each way to take its words.
spec fn is_open(frame: Frame, poem: Poem, start: Int) -> Bool {
  0 <= start < poem.slots.size
    and poem.sentence_start(start) == start
    and frame.lengths.size == poem.sentence_limit(start) - start
    and frame.placed.size == min(poem.sentence_limit(start), poem.slots.size) - start
    and frame.readings.size == frame.placed.size
    and (every i, length in frame.lengths { length == poem.source.letters(start + i) })
    and (every i, placed in frame.placed { placed == poem.word_at(start + i) })
    and every i, placed in frame.placed {
      every word: Word {
        is_reading(placed, word) == (placed == word or frame.readings[i].has(word))
      }
    }
}

fn open_frame(poem: Poem, start: Int) -> Frame {
  require 0 <= start < poem.slots.size and poem.sentence_start(start) == start
  claim is_open(result, poem, start)

  frame = poem.frame(start)
  Frame { ..frame, readings: frame.placed.map(placed => readings_of(placed)) }
}

fn readings_of(placed: Word?) -> List<Word> {
  claim every word: Word {
    is_reading(placed, word) == (placed == word or result.has(word))
  }

  word = placed else return []
  other_kinds(word).map(kind => Word { ..word, kind })
}

// Reads the sentence that begins at `start`. If nothing can finish it, it gets as far as it can.
pub fn read_sentence(edit poem: Poem, start: Int) {
  require 0 <= start < poem.slots.size and poem.sentence_start(start) == start
  claim only_rereads(old poem, poem)
  claim every at: Int {
    start <= at < (old poem).sentence_limit(start) or poem.word_at(at) == (old poem).word_at(at)
  }

  claim if could_be_whole(old poem, start) { is_whole(poem, start) }
  claim if could_be_finished(old poem, start, lexicon.shelves) { has_ending(poem, start) }

  spec before = poem
  frame = open_frame(poem, start)
  proof readings_are_endings(poem, start, frame, lexicon.shelves)

  // The shortest ending of a sentence that can be whole is that sentence.
  match look_ahead(frame, lexicon.shelves) {
    :sentence(words) => {
      prove if could_be_whole(before, start) { words.size == frame.placed.size }
      take_readings(edit poem, start, frame, lexicon.shelves, words)
      proof taken_readings_finish(before, poem, start, frame, lexicon.shelves, words)
      proof taken_whole(before, poem, start, frame, words)
    }
    :dead_end(_, words) => take_readings(edit poem, start, frame, lexicon.shelves, words)
  }
}

// Whether any reading makes the sentence at `start` whole, or lets it be finished.
pub spec fn could_be_whole(poem: Poem, start: Int) -> Bool {
  opaque

  any other: Poem { only_rereads(poem, other) and is_whole(other, start) }
}

pub spec fn could_be_finished(poem: Poem, start: Int, shelves: [Shelf]) -> Bool {
  opaque

  0 <= start <= poem.slots.size and any other: Poem {
    only_rereads(poem, other) and can_finish(other.frame(start), shelves)
  }
}

proof fn readings_are_endings(poem: Poem, start: Int, frame: Frame, shelves: [Shelf]) {
  require is_open(frame, poem, start)
  claim if could_be_finished(poem, start, shelves) { can_finish(frame, shelves) }
  claim if could_be_whole(poem, start) { has_no_gap(frame) and ends_as_placed(frame, shelves) }

  prove every other: Poem {
    if only_rereads(poem, other) and can_finish(other.frame(start), shelves) {
      can_finish(frame, shelves)
    }
  } by {
    endings_carry_over(poem, other, start, frame, shelves)
  }

  prove every other: Poem {
    if only_rereads(poem, other) and is_whole(other, start) {
      has_no_gap(frame) and ends_as_placed(frame, shelves)
    }
  } by {
    whole_reading_is_an_ending(poem, other, start, frame, shelves)
  }
}

spec fn ends_as_placed(frame: Frame, shelves: [Shelf]) -> Bool {
  any words: List<Word> {
    words.size == frame.placed.size and finishes(frame, shelves, words)
  }
}

spec fn has_no_gap(frame: Frame) -> Bool {
  every placed in frame.placed { placed is not none }
}

proof fn taken_whole(before: Poem, after: Poem, start: Int, frame: Frame, words: [Word]) {
  require is_open(frame, before, start) and grammar.is_sentence(words)
  require only_rereads(before, after) and has_taken(before, after, start, words, words.size)
  claim if words.size == frame.placed.size and has_no_gap(frame) { is_whole(after, start) }

  same_sentence(before, after, start)
  prove if words.size == frame.placed.size and has_no_gap(frame) {
    verdict.is_written(after, start, words)
  }
}

fn take_readings(edit poem: Poem, start: Int, frame: Frame, shelves: [Shelf], words: [Word]) {
  proved require is_open(frame, poem, start) and allows_all(frame, shelves, words)
  claim only_rereads(old poem, poem)
  claim has_taken(old poem, poem, start, words, words.size)

  spec before = poem
  for i, word in words {
    invariant only_rereads(before, poem) and has_taken(before, poem, start, words, i)

    if frame.word_at(i) is none { continue }
    if not poem.place(start + i, word) { panic("the look-ahead's words fit their digits") }
  }
}

spec fn has_taken(before: Poem, after: Poem, start: Int, words: [Word], count: Int) -> Bool {
  count <= words.size and every at: Int {
    if start <= at < start + count and before.word_at(at) is not none {
      after.word_at(at) == words[at - start]
    } else {
      after.word_at(at) == before.word_at(at)
    }
  }
}

proof fn taken_readings_finish(
  before: Poem,
  after: Poem,
  start: Int,
  frame: Frame,
  shelves: [Shelf],
  words: [Word],
) {
  require is_open(frame, before, start) and allows_all(frame, shelves, words)
  require only_rereads(before, after) and has_taken(before, after, start, words, words.size)
  claim if finishes(frame, shelves, words) { can_finish(after.frame(start), shelves) }

  prove every i in 0..words.size { lookahead.allows(after.frame(start), shelves, i, words[i]) }
}

// An ending of any one reading is an ending of the frame that has them all.
proof fn endings_carry_over(poem: Poem, other: Poem, start: Int, frame: Frame, shelves: [Shelf]) {
  require is_open(frame, poem, start) and only_rereads(poem, other)
  claim if can_finish(other.frame(start), shelves) { can_finish(frame, shelves) }

  prove every words: List<Word> {
    if finishes(other.frame(start), shelves, words) { finishes(frame, shelves, words) }
  } by {
    prove every i in 0..words.size { lookahead.allows(frame, shelves, i, words[i]) } by {
      prove is_reading(poem.word_at(start + i), other.word_at(start + i))
    }
  }
}

proof fn whole_reading_is_an_ending(
  poem: Poem,
  other: Poem,
  start: Int,
  frame: Frame,
  shelves: [Shelf],
) {
  require is_open(frame, poem, start) and only_rereads(poem, other)
  require any words: List<Word> {
    verdict.is_written(other, start, words) and grammar.is_sentence(words)
  }

  claim has_no_gap(frame) and ends_as_placed(frame, shelves)

  same_sentence(poem, other, start)
  prove every words: List<Word> {
    if verdict.is_written(other, start, words) and grammar.is_sentence(words) {
      words.size == frame.placed.size and finishes(frame, shelves, words)
    }
  } by {
    prove every i in 0..words.size { lookahead.allows(frame, shelves, i, words[i]) }
  }
}
