import ./helpers { poem_of, word }
import ./kinds { Use }

expect judge(poem_of("how I wish."), 3) == :unbegun
expect judge(poem_of("how I wish."), 1) == :whole
expect judge(poem_of("how I wish I could"), 5) == :unfinished
expect judge(poem_of("how I wish. I could."), 3) == :stuck(4)
expect stuck_places(poem_of("the I wish. I dance. beautiful of")) == [1, 6]

test "a sentence with a gap isn't whole until it's filled" {
  var poem = poem_of("how I wish.")
  poem.take_out(1)
  expect judge(poem, 0) == :unfinished
  expect with_ending(poem, 0, 0) == poem_of("how I wish.")
}

test "a word of one's own is a dead end unless its sentence can be finished" {
  poem = poem_of("how I wish a")
  good = Use.all.filter(use => not is_dead_end(copy poem, 4, use.applied_to("zebra")))
  expect good == [:noun, :adjective]
  expect is_dead_end(copy poem, 4, Use.noun.applied_to(each("yak", "egret")))
}

test "the ending that's foreseen for a swap fills the gaps, and leaves the next sentence alone" {
  var poem = poem_of("how I wish. I dance")
  poem.take_out(1)
  expect foresee(copy poem, 0, word("now")) == poem_of("now I wish. I dance")
}
