import time
import ./helpers { born_on, poem_of, word }
import ./verdict

fn advice_after(text: Str) -> Advice {
  poem = poem_of(text)
  advise(poem, poem.slots.size, lexicon.shelves)
}

test "after HOW I WISH, a clause can begin with I or a" {
  expect advice_after("how I wish").suggested == [word("I"), word("a")]
}

test "an article is a dead end when a one-letter word has to follow it" {
  advice = advice_after("")
  expect advice.suggested.has(word("how")) and not advice.suggested.has(word("the"))
  expect advice.dead_ends.has(DeadEnd { word: word("the"), stuck_at: 1 })
}

test "a later sentence's dead end is counted from the start of the poem" {
  advice = advise(poem_of("how I wish. I dance."), 4, lexicon.shelves)
  expect advice.dead_ends.has(DeadEnd { word: word("could"), stuck_at: 4 })
  expect advice.suggested.has(word("sleep"))
}

test "a replacement has to suit the words after it" {
  advice = advise(poem_of("how I wish I could recollect pi"), 4, lexicon.shelves)
  expect advice.suggested.has(word("might")) and not advice.suggested.has(word("carry"))
}

fn can_begin_at(source: digits.Source, start: Int) -> Bool {
  lengths = List.filled_by(max_words - start, i => Int(source.letters(start + i)))
  look_ahead(Frame { placed: [], lengths }, lexicon.shelves) is :sentence(_)
}

test "a full stop never strands a poem on pi" {
  for start in 0..max_words { expect can_begin_at(:pi, start) }
}

test "a full stop never strands a poem on an awkward birthday" {
  source = born_on([each("2011-11-11", "2000-01-01", "2022-02-22", "2010-10-10", "1911-11-11")])
  for start in 0..8 { expect can_begin_at(source, start) }
}

type Edit = append(choice: u8) | swap(at: u8, choice: u8) | take_out(at: u8) | stop(at: u8)

// Takes a suggestion, and then really finishes its sentence on a copy of the poem.
fn follow_advice(edit poem: Poem, at: Int, choice: Int) {
  suggested = advise(poem, at, lexicon.shelves).suggested
  if suggested.is_empty() { return }
  expect poem.place(at, suggested[choice % suggested.size])
  sentence = verdict.with_ending(copy poem, at, 0).frame(at).placed
  expect not sentence.has(none) and grammar.is_sentence(sentence.filter_map(placed => placed))
}

test "after any edits, a suggestion never leads to a dead end" (
  edits: [Edit; 8],
  born: time.Date?,
) {
  set_time_limit(120s)
  var poem = Poem(if born is some(date) { born_on(["{date}"]) } else { :pi })
  for at in 0..4 { follow_advice(edit poem, poem.slots.size, at) }
  for step in edits {
    places = poem.slots.size + 1
    match step {
      :append(choice) => follow_advice(edit poem, places - 1, choice)
      :swap(at, choice) => follow_advice(edit poem, at % places, choice)
      :take_out(at) => poem.take_out(at % places)
      :stop(at) => poem.toggle_stop(at % places)
    }
  }
}
