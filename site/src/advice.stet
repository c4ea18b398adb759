// Sorts the words that fit a digit into those that can still end in a sentence, and those that
// can't.
import ./digits { max_words }
import ./grammar
import ./lexicon { Shelf }
import ./lookahead { Frame, can_finish, finishes, look_ahead }
import ./poem { Poem }
import ./words { Word }

// `stuck_at` is the place in the poem that no sentence would get past.
pub data DeadEnd { word: Word, stuck_at: Int }

pub data Advice { suggested: List<Word> = [], dead_ends: List<DeadEnd> = [] }

pub fn advise(poem: Poem, at: Int, shelves: [Shelf]) -> Advice {
  require 0 <= at <= poem.slots.size and at < max_words

  // A suggested word fits its digit, and its sentence can be finished.
  claim every word in result.suggested { is_good_choice(poem, at, word, shelves) }

  // No such word is held back.
  claim every shelf in shelves {
    every word in shelf.words {
      if is_good_choice(poem, at, word, shelves) { result.suggested.has(word) }
    }
  }

  claim every dead_end in result.dead_ends { not is_good_choice(poem, at, dead_end.word, shelves) }

  // So any word of the right length can be found in the tray.
  claim every shelf in shelves {
    every word in shelf.words {
      if word.text.size == poem.source.letters(at) {
        result.suggested.has(word) or result.dead_ends.any(dead_end => dead_end.word == word)
      }
    }
  }

  (frame, start) = (poem.frame(at), poem.sentence_start(at))
  var advice = Advice {}
  for shelf in shelves {
    if shelf.length != poem.source.letters(at) { continue }
    if obstacle(frame, at - start, shelf, shelves) is some(place) {
      advice.dead_ends.append(shelf.words.map(word => DeadEnd { word, stuck_at: start + place }))
    } else {
      advice.suggested.extend(shelf.words)
    }
  }

  advice
}

pub spec fn is_good_choice(poem: Poem, at: Int, word: Word, shelves: [Shelf]) -> Bool {
  require 0 <= at <= poem.slots.size and at < max_words

  word.text.size == poem.source.letters(at)
    and can_finish(poem.frame(at).with_word(at - poem.sentence_start(at), word), shelves)
}

// Where the frame would get stuck if one of this shelf's words were put in it.
fn obstacle(frame: Frame, at: Int, shelf: Shelf, shelves: [Shelf]) -> Int? {
  require 0 <= at <= frame.placed.size and at < max_words
  claim every word in shelf.words {
    can_finish(frame.with_word(at, word), shelves) == (result is none)
  }

  sample = shelf.words[0]
  prove every word in shelf.words {
    can_finish(frame.with_word(at, word), shelves)
      == can_finish(frame.with_word(at, sample), shelves)
  } by {
    can_swap(frame, at, sample, word, shelves)

    // The swap works backward too, so the sample's dead end is the whole shelf's.
    can_swap(frame, at, word, sample, shelves)
  }

  if look_ahead(frame.with_word(at, sample), shelves) is :dead_end(place, _) { place } else { none }
}

// A sentence is still one when a word is swapped for another from its shelf.
proof fn can_swap(frame: Frame, at: Int, first: Word, second: Word, shelves: [Shelf]) {
  require 0 <= at <= frame.placed.size and at < max_words
  require first.kind == second.kind and first.text.size == second.text.size
  claim if can_finish(frame.with_word(at, first), shelves) {
    can_finish(frame.with_word(at, second), shelves)
  }

  prove every words: List<Word> {
    if finishes(frame.with_word(at, first), shelves, words) {
      finishes(frame.with_word(at, second), shelves, words.with_item_at(at, second))
    }
  } by {
    if at < words.size {
      grammar.only_kinds_matter(words, words.with_item_at(at, second))
    }
  }
}
