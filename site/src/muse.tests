import ./digits { Source }
import ./helpers { birthday, poem_of, word }
import ./grammar

test "the muse can fill the sheet with whole sentences" {
  set_time_limit(120s)

  // The second has four 1s as its last digits, and no sentence ends in a one-letter word.
  (source, longest) =
    each((Source.pi, 314), (birthday("2011-11-11"), 310), (birthday("2000-10-20"), 314))
  var poem = Poem(source)
  var rng = random.new(1)
  while verdict.judge(poem, poem.slots.size) is not :no_room {
    start = poem.slots.size
    finish_sentence(edit poem, start, edit rng)
    expect grammar.is_sentence(poem.slots[start..].filter_map(slot => slot.word))
    expect poem.has_stop(poem.slots.size - 1)
  }

  expect poem.word_count() == longest
}

test "in an earlier sentence it fills the gaps and nothing else" (seed: u8) {
  original = poem_of("how I wish I could hibernate. we")
  var poem = copy original, rng = random.new(seed)
  poem.lift(4)
  finish_sentence(edit poem, 4, edit rng)
  expect verdict.judge(poem, 0) == :whole
  expect poem.place(4, word("could")) and poem == original
}
