import ./helpers { born_on, poem_of, word }
import ./lexicon
import ./verse

test "typing a word can change what the one before it meant, but choosing one can't" {
  var as_noun = poem_of("how I wish. I could recollect pi. follow.")
  [noun, verb] = lexicon.look_up("dream") else panic("two meanings")
  expect as_noun.place(8, noun)
  the = word("the")
  expect apply(as_noun, 9, :type_in(the)).word_at(8) == verb
  expect apply(as_noun, 9, :choose(the)).word_at(8) == noun
}

fn redated(poem: Poem, date: Str) -> Poem {
  :birthdays(birthdays) = born_on([date]) else panic("not birthdays")
  apply(poem, 0, :redate(birthdays))
}

test "new dates take out the words that don't fit, and move no other word, mark or break" {
  text = "I am here; a beautiful,\nenchanted!\n\nWatermelon\nI go"
  poem = apply(Poem(born_on(["1990-04-12"])), 0, :rewrite(text))
  (date, expected) = each(
    ("1990-04-12", text),
    ("1980-04-12", "I am here; a beautiful,\n________!\n\nWatermelon\nI go"),
    ("1985-04-12", "I am here; a beautiful,\n________!\n\n_____\nI go"),
    ("1990-04-13", "I ___ here; a beautiful,\nenchanted!\n\nWatermelon\nI"),

    // With a digit fewer, "here" would fit one place earlier.
    ("1990-04-01", "I ____ _; _________ beautiful,"),
    ("3333-03-03", ""),
  )
  changed = redated(poem, date)
  expect changed.source == born_on([date]) and verse.text(changed) == expected
}

test "a poem on pi can't be given dates" {
  poem = poem_of("how I wish")
  expect redated(poem, "1990-04-12") == poem
}
