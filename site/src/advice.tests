import ./helpers { birthday, poem_of, word }

fn advice_after(text: Str) -> Advice {
  poem = poem_of(text)
  advise(poem, poem.slots.size, lexicon.shelves)
}

test "after HOW I WISH, a clause can begin with I or a" {
  expect advice_after("how I wish").suggested == [word("I"), word("a")]
}

test "an article is a dead end when a one-letter word has to follow it" {
  advice = advice_after("")
  expect advice.suggested.has(word("how")) and not advice.suggested.has(word("the"))
  expect advice.dead_ends.has(DeadEnd { word: word("the"), stuck_at: 1 })
}

test "a later sentence's dead end is counted from the start of the poem" {
  advice = advise(poem_of("how I wish. I dance."), 4, lexicon.shelves)
  expect advice.dead_ends.has(DeadEnd { word: word("could"), stuck_at: 4 })
  expect advice.suggested.has(word("sleep"))
}

test "a replacement has to suit the words after it" {
  advice = advise(poem_of("how I wish I could recollect pi"), 4, lexicon.shelves)
  expect advice.suggested.has(word("might")) and not advice.suggested.has(word("carry"))
}

fn can_begin_at(source: digits.Source, start: Int) -> Bool {
  lengths = List.filled_by(max_words - start, i => Int(source.letters(start + i)))
  look_ahead(Frame { placed: [], lengths }, lexicon.shelves) is :sentence(_)
}

test "a full stop never strands a poem on pi" {
  for start in 0..max_words { expect can_begin_at(:pi, start) }
}

test "nor does it on an awkward birthday" {
  source = birthday(each("2011-11-11", "2000-01-01", "2022-02-22", "2010-10-10", "1911-11-11"))
  for start in 0..8 { expect can_begin_at(source, start) }
}
