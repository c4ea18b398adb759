import ./helpers { poem_of }

expect lines(poem_of("")).is_empty()
expect lines(poem_of("how I wish. I dance. sometimes")) == ["How I wish!", "I dance.", "Sometimes"]
expect lines(poem_of("yes I wish.")) == ["Yes, I wish!"]
expect lines(poem_of("and O rain")) == ["And, O, rain"]

test "a gap keeps its length" {
  var poem = poem_of("how I wish I could")
  poem.take_out(2)
  expect lines(poem) == ["How I ____ I could"]
}
