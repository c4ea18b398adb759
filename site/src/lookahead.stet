// Looks ahead along the digits for a way to finish a sentence.
import ./digits { max_words }
import ./grammar { State, follow, is_sentence, state_after }
import ./lexicon { Shelf }
import ./words { Word }

// A sentence that's being written. `placed` has its words and gaps so far, and `lengths` has a
// length for every place that it could grow to fill. While the box is reading it, `readings`
// has the other ways to take each word.
pub data Frame { placed: List<Word?>, lengths: List<Int>, readings: List<List<Word>> = [] }
  where placed.size <= max_words

pub fn Frame.word_at(self, at: Int) -> Word? {
  if 0 <= at < @placed.size { @placed[at] } else { none }
}

pub fn Frame.with_word(self, at: Int, word: Word) -> Frame {
  require 0 <= at <= @placed.size and at < max_words
  claim result.lengths == @lengths and result.placed.size == max(@placed.size, at + 1)
  claim result.word_at(at) == word and result.readings.is_empty()
  claim every other: Int { other == at or result.word_at(other) == @word_at(other) }

  var placed = copy @placed
  if at == placed.size { placed.push(word) } else { placed[at] = word }
  Frame { placed, lengths: @lengths, readings: [] }
}

// A word that's been placed has to stay, in one of its readings, and any other has to come from the
// shelves.
pub spec fn allows(frame: Frame, shelves: [Shelf], at: Int, word: Word) -> Bool {
  0 <= at < frame.lengths.size
    and word.text.size == frame.lengths[at]
    and if frame.word_at(at) is some(placed) {
      word == placed or (at < frame.readings.size and frame.readings[at].has(word))
    } else {
      any shelf in shelves { shelf.words.has(word) }
    }
}

// Whether the words could stand at the frame's first places, whatever the grammar says of them.
pub spec fn allows_all(frame: Frame, shelves: [Shelf], words: [Word]) -> Bool {
  words.size <= frame.lengths.size
    and every at in 0..words.size { allows(frame, shelves, at, words[at]) }
}

pub spec fn finishes(frame: Frame, shelves: [Shelf], words: [Word]) -> Bool {
  allows_all(frame, shelves, words) and words.size >= frame.placed.size and is_sentence(words)
}

pub spec fn can_finish(frame: Frame, shelves: [Shelf]) -> Bool {
  any words: List<Word> { finishes(frame, shelves, words) }
}

// A dead end has the place in the frame that no sentence gets past, and a way to get that far.
pub type Outlook = sentence(List<Word>) | dead_end(at: Int, beginning: List<Word>)

// One way to begin the sentence.
type Route { words: List<Word>, state: State }
  claim state_after(@words) == @state

// Finds one of the shortest sentences that finish the frame. `variety` picks among words that
// would do equally well.
pub fn look_ahead(frame: Frame, shelves: [Shelf], variety: Size = 0) -> Outlook {
  claim if result is :sentence(words) { finishes(frame, shelves, words) }
  claim if result is :dead_end(_, words) { allows_all(frame, shelves, words) }
  claim (result is :sentence(_)) == can_finish(frame, shelves)
  claim if result is :sentence(shortest) {
    every words: List<Word> {
      words.size >= shortest.size or not finishes(frame, shelves, words)
    }
  }

  var routes: List<Route> = [Route { words: [], state: :start }]
  for at in 0..frame.lengths.size {
    invariant every route in routes {
      route.words.size == at and allows_all(frame, shelves, route.words)
    }

    invariant routes.size > 0 and covers(routes, frame, shelves, at)
    invariant every words: List<Word> {
      if words.size <= at { not finishes(frame, shelves, words) }
    }

    longer = extend(routes, choices(frame, shelves, at, variety))
    if longer.is_empty() {
      prove every words: List<Word> { not finishes(frame, shelves, words) } by {
        grammar.beginnings_are_read(words, at + 1)
      }

      return :dead_end(at, routes[0].words)
    }

    routes = longer
    if at + 1 < frame.placed.size { continue }
    if routes.first_where(route => route.state.can_end()) is some(route) {
      return :sentence(route.words)
    }
  }

  :dead_end(frame.lengths.size - 1, routes[0].words)
}

// Each place starts this much further along a shelf than the one before, so that an ending seldom
// has the same word twice, or words that are neighbors in the list. Any word of a shelf would do as
// well for the grammar.
const shelf_stride = 7

// One word of each kind that could stand at this place.
pub fn choices(frame: Frame, shelves: [Shelf], at: Size, variety: Size) -> List<Word> {
  require at < frame.lengths.size
  claim every word in result { allows(frame, shelves, at, word) }
  claim every word: Word {
    if allows(frame, shelves, at, word) {
      any choice in result { choice.kind == word.kind }
    }
  }

  length = frame.lengths[at]
  if frame.word_at(at) is some(word) {
    readings = if at < frame.readings.size { [word] + frame.readings[at] } else { [word] }
    return readings.filter(reading => reading.text.size == length)
  }

  shelves
    .filter(shelf => shelf.length == length)
    .map(shelf => shelf.words[(variety + at * shelf_stride) % shelf.words.size])
}

// Adds a word to each route in every way. Routes that reach the same state have the same future,
// so only the first is kept, and there are never more routes than the grammar has states.
fn extend(routes: [Route], words: [Word]) -> List<Route> {
  claim every longer in result {
    any route in routes {
      any word in words { longer.words == route.words + [word] }
    }
  }

  claim every route in routes {
    every word in words {
      if follow(route.state, word.kind) is some(state) { reaches(result, state) }
    }
  }

  var extended = List<Route>()
  for route in routes {
    for word in words {
      state = follow(route.state, word.kind) else continue
      if not reaches(extended, state) {
        extended.push(Route { words: route.words + [word], state })
      }
    }
  }

  extended
}

fn reaches(routes: [Route], state: State) -> Bool { routes.any(route => route.state == state) }

// However the first `count` places are filled, one of the routes reaches the same state.
spec fn covers(routes: [Route], frame: Frame, shelves: [Shelf], count: Int) -> Bool {
  every words: List<Word> {
    if words.size >= count
        and allows_all(frame, shelves, words)
        and state_after(words[..count]) is some(state) {
      reaches(routes, state)
    }
  }
}
