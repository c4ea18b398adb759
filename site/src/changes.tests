import ./helpers { poem_of, word }
import ./lexicon

test "typing a word can change what the one before it meant, but choosing one can't" {
  var as_noun = poem_of("how I wish. I could recollect pi. follow.")
  [noun, verb] = lexicon.look_up("dream") else panic("two meanings")
  expect as_noun.place(8, noun)
  the = word("the")
  expect apply(as_noun, 9, :type_in(the)).word_at(8) == verb
  expect apply(as_noun, 9, :choose(the)).word_at(8) == noun
}
