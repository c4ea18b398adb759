// Turns the text in the box into the poem.
import ./kinds
import ./lexicon
import ./manuscript { Piece, is_usable }
import ./poem { Poem, Slot }
import ./reading
import ./verse
import ./words { Letters, Word }

pub fn rewritten(poem: Poem, text: Str) -> Poem {
  spec given = manuscript.read(text)
  claim result.source == poem.source

  // A text that can't be used changes nothing, and nor does the poem's own.
  claim if text == verse.text(poem) or not is_usable(given, poem.source) { result == poem }

  // Any other has each word, gap, mark and break in the place where the box showed it.
  claim if is_usable(given, poem.source) and given != manuscript.read(verse.text(poem)) {
    has_pieces(result, given.pieces)
  }

  claim result == poem or every at: Int {
    if result.word_at(at) is some(word) { is_settled(poem.word_at(at), word) }
  }

  found = manuscript.read(text)
  if found.problem(poem.source) is not none or found == manuscript.read(verse.text(poem)) {
    return poem
  }

  unread = laid_out(poem, found.pieces)
  read = with_changes_read(poem, unread)
  prove every at: Int {
    if read.word_at(at) is some(word) { is_settled(poem.word_at(at), word) }
  } by {
    if unread.word_at(at) is some(first) and read.word_at(at) is some(last) {
      reading_settles(poem.word_at(at), first, last)
    }
  }

  read
}

spec fn has_pieces(poem: Poem, pieces: [Piece]) -> Bool {
  poem.slots.size == pieces.size and every at, piece in pieces {
    poem.mark(at) == piece.mark
      and poem.spacing(at) == piece.spacing
      and if poem.word_at(at) is some(word) {
        word.text == piece.text and word.is_as_written
      } else {
        piece.text.is_empty()
      }
  }
}

// The poem of these pieces, before any sentence is read.
fn laid_out(poem: Poem, pieces: [Piece]) -> Poem {
  proved require every at, piece in pieces { piece.fits(poem.source, at) }
  claim result.source == poem.source and has_pieces(result, pieces)
  claim every at: Int {
    if result.word_at(at) is some(word) { is_carried_over(poem.word_at(at), word) }
  }

  Poem.from_slots(
    poem.source,
    List.filled_by(pieces.size, at => slot_for(pieces[at], poem.word_at(at))),
  )
}

spec fn is_carried_over(before: Word?, word: Word) -> Bool {
  if before is some(was) and stays(was, word.text) {
    word.kind == was.kind
      and word.origin == was.origin
      and kinds.is_given(word) == kinds.is_given(was)
  } else {
    word.origin == if lexicon.look_up(word.text).is_empty() { some(:guessed) } else { none }
  }
}

// What the writer has said of a word is kept while that word stays in its place, and a new word is
// marked as guessed exactly when it isn't listed.
spec fn is_settled(before: Word?, word: Word) -> Bool {
  if before is some(was) and stays(was, word.text) {
    word.origin == was.origin and (word.kind == was.kind or not kinds.is_given(was))
  } else {
    word.origin == if lexicon.look_up(word.text).is_empty() { some(:guessed) } else { none }
  }
}

proof fn reading_settles(before: Word?, first: Word, last: Word) {
  claim if is_carried_over(before, first) and reading.is_reading(first, last) {
    is_settled(before, last)
  }
}

// Reads each sentence of `unread` that wasn't in `before`.
fn with_changes_read(before: Poem, unread: Poem) -> Poem {
  claim reading.only_rereads(unread, result)

  var read = copy unread, start = 0
  while start < unread.slots.size {
    // Each sentence is read once, from its first readings.
    invariant every at: Int { at < start or read.word_at(at) == unread.word_at(at) }

    if not has_same_sentence(before, unread, start) { reading.read_sentence(edit read, start) }
    start = read.sentence_limit(start)
  }

  read
}

fn slot_for(piece: Piece, was: Word?) -> Slot {
  word = Letters.of(piece.text).map(text => word_for(text, was))
  Slot(word, mark: piece.mark, spacing: piece.spacing)
}

// A word stays in its place, and keeps its reading, whatever its capitals.
fn stays(word: Word, text: Str) -> Bool { word.text.lower_ascii() == text.lower_ascii() }

fn word_for(text: Letters, was: Word?) -> Word {
  claim result.text == text and result.is_as_written and is_carried_over(was, result)

  if was is some(word) and stays(word, text) {
    Word { ..word, text, is_as_written: true }
  } else {
    reading.first_reading(text)
  }
}

// Whether the sentence that begins at `start` was there before, as far as the grammar can tell.
fn has_same_sentence(before: Poem, after: Poem, start: Int) -> Bool {
  require 0 <= start < after.slots.size

  if start >= before.slots.size or before.sentence_start(start) != start { return false }
  before.sentence_limit(start) == after.sentence_limit(start)
    and spellings(before, start) == spellings(after, start)
}

fn spellings(poem: Poem, at: Int) -> List<Text?> {
  poem.frame(at).placed.map(word => word?.text.lower_ascii())
}
