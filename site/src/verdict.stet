// What the grammar makes of the sentences in a poem.
import ./lexicon
import ./lookahead { look_ahead }
import ./poem { Poem }
import ./words { Word }

// There's no room if no sentence at all fits on the digits that are left.
pub type Verdict = unbegun | no_room | unfinished | whole | stuck(at: Int)

// Judges the sentence that `at` is in.
pub fn judge(poem: Poem, at: Int) -> Verdict {
  frame = poem.frame(at)
  match look_ahead(frame, lexicon.shelves) {
    :dead_end(_) if frame.placed.is_empty() => :no_room
    :sentence(_) if frame.placed.is_empty() => :unbegun
    :dead_end(place) => :stuck(poem.sentence_start(at) + place)
    :sentence(words) if words.size == frame.placed.count(word => word is not none) => :whole
    :sentence(_) => :unfinished
  }
}

// The place where each sentence that can't be finished gets stuck.
pub fn stuck_places(poem: Poem) -> List<Int> {
  var places = List<Int>(), start = 0
  while start < poem.slots.size {
    if judge(poem, start) is :stuck(at) { places.push(at) }
    start = poem.sentence_limit(start)
  }

  places
}

pub fn is_dead_end(take poem: Poem, at: Int, word: Word) -> Bool {
  not poem.place(at, word) or judge(poem, at) is :stuck(_)
}

// The poem with a word placed and its sentence finished. Each word gets an ending of its own.
pub fn foresee(take poem: Poem, at: Int, word: Word) -> Poem {
  if not poem.place(at, word) { return poem }
  with_ending(poem, at, word.text.bytes.sum(letter => Int(letter)))
}

// Fills in the rest of the sentence that `at` is in, by the shortest way, if there is one.
pub fn with_ending(take poem: Poem, at: Int, variety: Size) -> Poem {
  start = poem.sentence_start(at)
  :sentence(words) = look_ahead(poem.frame(at), lexicon.shelves, variety) else return poem
  for i, word in words {
    if not poem.place(start + i, word) { panic("the look-ahead's words fit their digits") }
  }

  poem
}
