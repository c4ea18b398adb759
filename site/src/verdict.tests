import ./helpers { poem_of }

expect judge(poem_of("how I wish."), 3) == :unbegun
expect judge(poem_of("how I wish."), 1) == :whole
expect judge(poem_of("how I wish I could"), 5) == :unfinished
expect judge(poem_of("how I wish. I could."), 3) == :stuck(4)
expect stuck_places(poem_of("the I wish. I dance. beautiful of")) == [1, 6]

test "a sentence with a gap isn't whole until it's filled" {
  var poem = poem_of("how I wish.")
  poem.lift(1)
  expect judge(poem, 0) == :unfinished
  expect with_ending(poem, 0, 0) == poem_of("how I wish.")
}
