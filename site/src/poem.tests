import ./helpers { poem_of, word }

fn shown(poem: Poem) -> Text {
  poem.slots
    .map(slot => "{slot.word?.text else "x"}{if slot.has_stop { "." } else { "" }}")
    .join(" ")
}

test "a word of the wrong length is refused" {
  var poem = poem_of("how I wish")
  expect not poem.place(3, word("we")) and not poem.place(0, word("moon"))
  expect not poem.place(4, word("could"))
  expect poem.place(3, word("a"))
  expect shown(poem) == "how I wish a"
}

test "taking out a word leaves a gap, and gaps at the end go" {
  var poem = poem_of("how I wish. I could")
  poem.take_out(2)
  poem.take_out(3)
  expect shown(poem) == "how I x. x could"
  expect poem.word_count() == 3
  poem.take_out(4)
  expect shown(poem) == "how I"
}

test "a frame runs from one full stop to the next, or to the last digit" {
  poem = poem_of("how I wish. I could")
  expect poem.frame(each(0, 2)).lengths == [3, 1, 4]
  expect poem.frame(5).placed == [some(word("I")), some(word("could"))]
  expect poem.frame(3).lengths[..4] == [1, 5, 9, 2] and poem.frame(3).lengths.size == 311
}

test "a saved poem reads back, unless a word has been moved off its digit" {
  poem = poem_of("how I wish.")
  expect json.try_decode<Poem>(json.encode(poem)) == poem
  expect json.try_decode<Poem>(json.encode(poem).replace("wish", "dream")) is none
}
