// What the grammar makes of the sentences in a poem.
import ./advice { is_good_choice }
import ./digits { max_words }
import ./grammar { is_sentence }
import ./lexicon
import ./lookahead { can_finish, look_ahead }
import ./poem {
  Poem, keeps_marks, keeps_other_words, keeps_spacing, keeps_stops, only_adds_words, same_sentence,
}
import ./words { Word }

// There's no room if no sentence at all fits on the digits that are left.
pub type Verdict = unbegun | no_room | unfinished | whole | stuck(at: Int)

// Whether the sentence that `at` is in can be finished with words from the list.
pub spec fn has_ending(poem: Poem, at: Int) -> Bool {
  0 <= at <= poem.slots.size and can_finish(poem.frame(at), lexicon.shelves)
}

// Whether it has no gaps, and is grammatical as it stands.
pub spec fn is_whole(poem: Poem, at: Int) -> Bool {
  0 <= at <= poem.slots.size
    and any words: List<Word> { is_written(poem, at, words) and is_sentence(words) }
}

pub spec fn is_written(poem: Poem, at: Int, words: [Word]) -> Bool {
  require 0 <= at <= poem.slots.size

  start = poem.sentence_start(at)
  start + words.size == min(poem.sentence_limit(at), poem.slots.size)
    and every i, word in words { poem.word_at(start + i) == word }
}

// Judges the sentence that `at` is in.
pub fn judge(poem: Poem, at: Int) -> Verdict {
  require 0 <= at <= poem.slots.size
  claim (result is :no_room | :stuck(_)) == not has_ending(poem, at)
  claim (result is :no_room | :unbegun) == (poem.sentence_start(at) == poem.slots.size)
  claim (result is :whole) == is_whole(poem, at)

  frame = poem.frame(at)
  outlook = look_ahead(frame, lexicon.shelves)

  // A whole sentence is its own shortest ending, so counting the words is enough to tell.
  prove if outlook is :sentence(words) {
    is_written(poem, at, words) == (words.size == frame.placed.count(word => word is not none))
  }

  prove every words: List<Word> {
    if is_written(poem, at, words) and is_sentence(words) {
      lookahead.finishes(frame, lexicon.shelves, words)
        and words.size == frame.placed.size
        and frame.placed.all(word => word is not none)
    }
  }

  match outlook {
    :dead_end(_, _) if frame.placed.is_empty() => :no_room
    :sentence(_) if frame.placed.is_empty() => :unbegun
    :dead_end(place, _) => :stuck(poem.sentence_start(at) + place)
    :sentence(words) if words.size == frame.placed.count(word => word is not none) => :whole
    :sentence(_) => :unfinished
  }
}

// The place where each sentence that can't be finished gets stuck.
pub fn stuck_places(poem: Poem) -> List<Int> {
  claim result.is_empty() == every at in 0..poem.slots.size { has_ending(poem, at) }

  var places = List<Int>(), start = 0
  while start < poem.slots.size {
    invariant places.is_empty()
      == every at in 0..min(start, poem.slots.size) { has_ending(poem, at) }

    prove every at in start..min(poem.sentence_limit(start), poem.slots.size) {
      has_ending(poem, at) == has_ending(poem, start)
    } by {
      same_ending(poem, start, at)
    }

    if judge(poem, start) is :stuck(at) { places.push(at) }
    start = poem.sentence_limit(start)
  }

  places
}

// What the tray promises of a block, whether the word is from the list or one's own.
pub spec fn can_suggest(poem: Poem, at: Int, word: Word) -> Bool {
  0 <= at <= poem.slots.size and at < max_words and is_good_choice(poem, at, word, lexicon.shelves)
}

pub fn is_dead_end(take poem: Poem, at: Int, word: Word) -> Bool {
  claim result == not can_suggest(poem, at, word)

  spec before = poem
  if not poem.place(at, word) { return true }
  proof taking_advice(before, poem, at, word)
  judge(poem, at) is :stuck(_)
}

// The poem with a word placed and its sentence finished. Each word gets an ending of its own.
pub fn foresee(take poem: Poem, at: Int, word: Word) -> Poem {
  // For a word that could be suggested, the rails show a whole sentence, and nothing else changes
  // but gaps being filled.
  claim if can_suggest(old poem, at, word) { result.word_at(at) == word and is_whole(result, at) }
  claim keeps_stops(old poem, result) and result.source == (old poem).source
  claim every other: Int {
    other == at
      or (old poem).word_at(other) is none
      or result.word_at(other) == (old poem).word_at(other)
  }

  spec before = poem
  if not poem.place(at, word) { return poem }
  proof taking_advice(before, poem, at, word)
  with_ending(poem, at, word.text.bytes.sum(letter => Int(letter)))
}

// Fills in the rest of the sentence that `at` is in, by the shortest way, if there is one.
pub fn with_ending(take poem: Poem, at: Int, variety: Size) -> Poem {
  require 0 <= at <= poem.slots.size
  claim if has_ending(old poem, at) { is_whole(result, at) } else { identical(result, old poem) }
  claim only_adds_words(old poem, result) and keeps_stops(old poem, result)
  claim keeps_marks(old poem, result) and keeps_spacing(old poem, result)
  claim never panics

  spec before = poem
  start = poem.sentence_start(at)
  :sentence(words) = look_ahead(poem.frame(at), lexicon.shelves, variety) else return poem
  for i, word in words {
    invariant only_adds_words(before, poem) and keeps_stops(before, poem)
    invariant poem.slots.size == max(before.slots.size, start + i)
    invariant every done in 0..i { poem.word_at(start + done) == words[done] }

    prove lookahead.allows(before.frame(at), lexicon.shelves, i, word)
    prove start + i < max_words and word.text.size == before.source.letters(start + i)
    if not poem.place(start + i, word) { panic("the look-ahead's words fit their digits") }
  }

  proof same_sentence(before, poem, at)
  prove is_written(poem, at, words)
  poem
}

// The advice looks at a frame with the word put in it, which is the poem's frame once it's placed.
pub proof fn taking_advice(before: Poem, after: Poem, at: Int, word: Word) {
  require 0 <= at <= before.slots.size and after.slots.size == max(before.slots.size, at + 1)
  require after.word_at(at) == word
  require keeps_other_words(before, after, at) and keeps_stops(before, after)
  claim has_ending(after, at) == can_suggest(before, at, word)

  same_sentence(before, after, at)
  spec tried = before.frame(at).with_word(at - before.sentence_start(at), word)
  prove after.frame(at).lengths == tried.lengths
  prove after.frame(at).placed.size == tried.placed.size
  prove every i in 0..tried.placed.size { after.frame(at).word_at(i) == tried.word_at(i) }
  prove after.frame(at).placed == tried.placed
}

// Two places with no full stop between them are in the same sentence.
pub proof fn same_ending(poem: Poem, at: Int, later: Int) {
  require 0 <= at <= later <= poem.slots.size
  require every between in at..later { not poem.has_stop(between) }
  claim poem.sentence_start(at) == poem.sentence_start(later)
  claim poem.sentence_limit(at) == poem.sentence_limit(later)
  claim has_ending(poem, at) == has_ending(poem, later)

  prove poem.sentence_start(at) == poem.sentence_start(later)
  prove poem.sentence_limit(at) == poem.sentence_limit(later)
  prove poem.frame(at).lengths == poem.frame(later).lengths
  prove poem.frame(at).placed == poem.frame(later).placed
  prove poem.frame(at) == poem.frame(later)
}
