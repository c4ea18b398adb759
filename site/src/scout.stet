// Suggests words for each gap of a sentence in turn, from the first to the last. The tray's advice
// would search the rest of the sentence afresh for every shelf at every gap. A scout remembers what
// it has found, so it searches from each state at each place only once.
import ./digits { max_words }
import ./grammar { State, follow, state_after }
import ./lexicon { Shelf }
import ./lookahead { Frame, allows, allows_all, can_finish, finishes }
import ./words { Word }

// `frame` is the sentence before any of its gaps were filled.
pub type Scout {
  pub readonly frame: Frame,
  pub readonly shelves: [Shelf],
  found: Map<(Int, State), Bool>,
}
  claim every key, answer in @found { answer == leads_to_end(@frame, @shelves, key.0, key.1) }

pub fn Scout.new(take frame: Frame, shelves: [Shelf]) -> Scout {
  Scout { frame, shelves, found: Map() }
}

// `now` is the sentence with every gap before `at` filled.
pub fn Scout.suggest(edit self, now: Frame, at: Int) -> List<Word> {
  proved require is_filled_to(@frame, now, at)
  claim @frame == old @frame and @shelves == old @shelves

  // As in the tray, none of these is a dead end, and no other word on the shelves is held back.
  claim every word in result { is_way_on(now, @shelves, at, word) }
  claim every shelf in @shelves {
    every word in shelf.words {
      if is_way_on(now, @shelves, at, word) { result.has(word) }
    }
  }

  (shelves, beginning) = (@shelves, now.placed[..at].map(word => word else panic("a gap is left")))
  prove every word: Word {
    is_way_on(now, shelves, at, word)
      == (word.text.size == now.lengths[at]
        and state_after(beginning) is some(state)
        and follow(state, word.kind) is some(next)
        and leads_to_end(@frame, shelves, at + 1, next))
  } by {
    trying_a_word(@frame, now, shelves, beginning, word)
  }

  state = state_after(beginning) else return []
  var suggested = List<Word>()
  for shelf in shelves {
    if shelf.length != now.lengths[at] { continue }
    next = follow(state, shelf.kind) else continue
    if @can_go_on(at + 1, next) { suggested.extend(shelf.words) }
  }

  suggested
}

fn Scout.can_go_on(edit self, at: Size, state: State) -> Bool {
  claim result == leads_to_end(@frame, @shelves, at, state)
  claim @frame == old @frame and @shelves == old @shelves

  if at >= @frame.placed.size and state.can_end() { return true }
  if at >= @frame.lengths.size { return false }
  if @found.get((at, state)) is some(answer) { return answer }
  words = lookahead.choices(@frame, @shelves, at, 0)
  for done, word in words {
    invariant every tried in words[..done] {
      not (follow(state, tried.kind) is some(next) and leads_to_end(@frame, @shelves, at + 1, next))
    }

    if follow(state, word.kind) is some(next) and @can_go_on(at + 1, next) {
      @found[(at, state)] = true
      return true
    }
  }

  @found[(at, state)] = false
  false
}

// Whether a sentence that's in this state before the place `at` can be finished.
spec fn leads_to_end(frame: Frame, shelves: [Shelf], at: Int, state: State) -> Bool {
  (at >= frame.placed.size and state.can_end())
    or (0 <= at < frame.lengths.size and any word: Word {
      allows(frame, shelves, at, word)
        and follow(state, word.kind) is some(next)
        and leads_to_end(frame, shelves, at + 1, next)
    })
}

// Whether the word fits at `at`, and leaves a way to finish.
pub spec fn is_way_on(now: Frame, shelves: [Shelf], at: Int, word: Word) -> Bool {
  0 <= at <= now.placed.size
    and at < min(now.lengths.size, max_words)
    and word.text.size == now.lengths[at]
    and can_finish(now.with_word(at, word), shelves)
}

pub spec fn is_filled_to(frame: Frame, now: Frame, at: Int) -> Bool {
  0 <= at <= now.placed.size
    and at < now.lengths.size
    and have_same_rest(frame, now, at)
    and every i in 0..at {
      now.word_at(i) is some(word) and word.text.size == now.lengths[i]
    }
}

spec fn have_same_rest(frame: Frame, other: Frame, at: Int) -> Bool {
  other.lengths == frame.lengths
    and frame.lengths.size <= max_words
    and other.readings.is_empty()
    and frame.readings.is_empty()
    and max(other.placed.size, at) == max(frame.placed.size, at)
    and every later: Int { later < at or other.word_at(later) == frame.word_at(later) }
}

// The tray's test of a word comes to the same as the scout's, which goes only by the state.
proof fn trying_a_word(frame: Frame, now: Frame, shelves: [Shelf], beginning: [Word], word: Word) {
  require is_filled_to(frame, now, beginning.size)
  require every i, placed in beginning { now.word_at(i) == placed }
  claim is_way_on(now, shelves, beginning.size, word)
    == (word.text.size == now.lengths[beginning.size]
      and state_after(beginning) is some(state)
      and follow(state, word.kind) is some(next)
      and leads_to_end(frame, shelves, beginning.size + 1, next))

  at = beginning.size
  if word.text.size != now.lengths[at] { return }
  tried = now.with_word(at, word)
  ends_are_real(frame, tried, shelves, beginning + [word])
  prove every words: List<Word> {
    if finishes(tried, shelves, words) {
      state_after(beginning) is some(state)
        and follow(state, word.kind) is some(next)
        and leads_to_end(frame, shelves, at + 1, next)
    }
  } by {
    if finishes(tried, shelves, words) {
      no_end_is_missed(frame, tried, shelves, words, at + 1)
      prove words[..at] == beginning and words[at] == word
    }
  }
}

proof fn ends_are_real(frame: Frame, tried: Frame, shelves: [Shelf], words: [Word]) {
  require have_same_rest(frame, tried, words.size) and allows_all(tried, shelves, words)
  decreases frame.lengths.size - words.size
  claim if state_after(words) is some(state) and leads_to_end(frame, shelves, words.size, state) {
    can_finish(tried, shelves)
  }

  if finishes(tried, shelves, words) { return }
  prove every word: Word {
    if allows(frame, shelves, words.size, word)
        and state_after(words) is some(state)
        and follow(state, word.kind) is some(next)
        and leads_to_end(frame, shelves, words.size + 1, next) {
      can_finish(tried, shelves)
    }
  } by {
    if allows(frame, shelves, words.size, word) {
      ends_are_real(frame, tried, shelves, words + [word])
    }
  }
}

proof fn no_end_is_missed(frame: Frame, tried: Frame, shelves: [Shelf], words: [Word], at: Int) {
  require 0 <= at <= words.size
  require have_same_rest(frame, tried, at) and finishes(tried, shelves, words)
  claim state_after(words[..at]) is some(state) and leads_to_end(frame, shelves, at, state)

  if at < words.size { no_end_is_missed(frame, tried, shelves, words, at + 1) }
}
