import ./helpers { word }

// An underscore stands for a gap.
fn frame_of(text: Str, lengths: [Int]) -> Frame {
  placed = text.words().list().map(part => if part == "_" { none } else { some(word(part)) })
  Frame { placed, lengths }
}

fn few_words() -> List<Word> {
  ["I", "a", "an", "we", "in", "owl", "the", "hug", "nap", "naps", "owls", "pale"].map(
    text => word(text)
  )
}

fn outlook(text: Str, lengths: [Int]) -> Text {
  match look_ahead(frame_of(text, lengths), lexicon.shelve(few_words())) {
    :sentence(words) => words.map(found => found.text).join(" ")
    :dead_end(at, _) => "stuck at {at}"
  }
}

test "a sentence is finished on the coming digits" {
  expect outlook("an", [2, 3, 4, 2]) == "an owl naps"
  expect outlook("a", [1, 4, 3, 4]) == "a pale owl naps"
  expect outlook("we nap", [2, 3, 2, 4]) == "we nap"
}

test "a dead end is seen several words ahead" {
  expect outlook("a", [1, 3, 4]) == "stuck at 1"
  expect outlook("a", [1, 4, 3, 1, 4]) == "stuck at 3"
}

test "a sentence can't run past its last digit" { expect outlook("a", [1, 4, 3]) == "stuck at 2" }

test "a gap is filled to suit the words after it" {
  expect outlook("the _ nap", [3, 4, 3]) == "the owls nap"
  expect outlook("we nap _ owls", [2, 3, 2, 4]) == "we nap in owls"
}

// Tries every word at every place.
fn can_finish_slowly(frame: Frame, so_far: [Word], stock: [Word]) -> Bool {
  at = so_far.size
  if at >= frame.placed.size and is_sentence(so_far) { return true }
  if at == frame.lengths.size { return false }
  stock.any(
    next => next.text.size == frame.lengths[at]
      and (frame.word_at(at) else next) == next
      and can_finish_slowly(frame, so_far + [next], stock)
  )
}

type Pick = Int where 0 <= it < 12

test "the look-ahead agrees with trying everything" (picks: [(Pick, Bool); 6], placed_count: u8) {
  stock = few_words()
  frame = Frame {
    placed: picks[..placed_count % 5].map(((pick, is_gap)) => if is_gap {
      none
    } else {
      some(stock[pick])
    }),
    lengths: picks.map(((pick, _)) => stock[pick].text.size),
  }

  expect (look_ahead(frame, lexicon.shelve(stock)) is :sentence(_))
    == can_finish_slowly(frame, [], stock)
}
