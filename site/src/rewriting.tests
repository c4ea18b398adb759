import ./changes
import ./helpers { poem_of, repeating, word }
import ./verdict

fn guesses(poem: Poem) -> List<Text> {
  poem.slots
    .filter(slot => slot.word?.origin is some(:guessed))
    .map(slot => slot.word?.text else "")
}

test "the page adds no capital, comma, exclamation mark or line to text from the box" {
  text = each("how I wish. i dance", "Yes I wish. O River", "HOW, i\n\n____: a\nZeBra?")
  expect verse.text(rewritten(poem_of("yes I wish."), text)) == text
}

test "editing text from the box with blocks adds no capital, comma, exclamation mark or line to it" {
  var poem = rewritten(Poem(:pi), "How I sing, a\ncomet")
  for (at, change, text) in [
    (2, changes.Change.choose(word("alas")), "How I alas, a\ncomet"),
    (3, :choose(word("O")), "How I alas, O\ncomet"),
    (2, :toggle_stop, "How I alas. O\ncomet"),
    (2, :toggle_stop, "How I alas O\ncomet"),
    (3, :take_out, "How I alas _\ncomet"),
    (4, :punctuate(:closing_question), "How I alas _\ncomet?"),
    (5, :choose(word("hesitated")), "How I alas _\ncomet?\nHesitated"),
  ] {
    poem = changes.apply(poem, at, change)
    expect verse.text(poem) == text
  }
}

test "blocks carry on the box's last line, and no break is left after the last word" {
  poem = changes.apply(rewritten(Poem(:pi), "Now I sing.\n\nI"), 3, :take_out)
  expect verse.text(changes.apply(poem, 3, :choose(word("a")))) == "Now I sing. A"
}

test "a word from the box keeps its capitals when it's reread" {
  poem = rewritten(Poem(repeating([4])), "HOPE")
  carried_on = changes.apply(poem, 1, :type_in(word("sang")))
  expect poem.word_at(0)?.kind.tag is some(:verb(_, _))
  expect carried_on.word_at(0)?.kind.tag is some(:mass) and verse.text(carried_on) == "HOPE sang"
}

test "a sentence that wasn't changed keeps its reading, even one with a cross" {
  var poem = poem_of("now I sing. I adore.")
  expect poem.place(2, Word("love", :mass))
  for text in ["Now I love. I dance.", "NOW, I\nlove? I adore"] {
    expect rewritten(poem, text).word_at(2)?.kind.tag is some(:mass)
  }

  expect verdict.judge(rewritten(poem, "Now I love a comet"), 0) == :whole
}

test "a guess is made again when its sentence changes, and a word that was given is kept" {
  guessed = rewritten(Poem(:pi), "Now I seek a zebra.")
  expect guesses(guessed) == ["zebra"] and guessed.word_at(4)?.kind.tag is some(:noun)
  text = "Now I sing. I Zebra."
  expect rewritten(guessed, text).word_at(4)?.kind.tag is some(:verb(_, _))

  // An earlier release saved it with no origin.
  var given = copy guessed
  expect given.place(4, Word { ..Word("zebra", :noun), origin: each(none, some(:given)) })
  expect rewritten(given, text).word_at(4)?.kind.tag is some(:noun)
  expect guesses(rewritten(given, text)) == []
}

type Spelling = alas | wish | hope | zinc | gap
type Ending = nothing | comma | semicolon | colon | period | exclamation | question
type Space = one | many | line | stanza | wide_stanza

// The text as it's typed, and as it should come back.
fn texts(places: [(Spelling, Ending, Space)]) -> (Text, Text) {
  var typed = "\n ", tidy = "", up_to_last_word = ""
  for (spelling, ending, space) in places {
    mark = ["", ",", ";", ":", ".", "!", "?"][Int(ending)]
    text = ["alas", "WISH", "Hope", "zinc", "____"][Int(spelling)]
    typed.add(text.replace("____", "_") + mark)
    tidy.add(text + mark)
    if spelling is not :gap { up_to_last_word = tidy }
    typed.add([" ", " \t ", " \n ", "\n\n", "\n \n\n\n"][Int(space)])
    tidy.add([" ", " ", "\n", "\n\n", "\n\n"][Int(space)])
  }

  (typed, up_to_last_word)
}

test "any text comes back as it was written, over any other, and then changes nothing" (
  earlier: List<(Spelling, Ending, Space)>,
  places: List<(Spelling, Ending, Space)>,
) {
  set_time_limit(120s)
  (typed, tidy) = texts(places)
  before = rewritten(Poem(repeating([4])), texts(earlier).0)
  poem = rewritten(before, typed)
  if tidy.words().list().size > 314 {
    expect poem == before
    return
  }

  expect verse.text(poem) == tidy
  expect rewritten(poem, tidy) == poem and rewritten(poem, typed) == poem
  expect guesses(poem).size == places.count(place => place.0 is :zinc)
}

test "no new sentence is left with a cross that another reading would spare it" (
  places: [(Spelling, Ending, Space); 12],
) {
  set_time_limit(120s)
  poem = rewritten(Poem(repeating([4])), texts(places).0)
  for at in 0..poem.slots.size {
    if poem.sentence_start(at) != at { continue }
    var again = copy poem
    reading.read_sentence(edit again, at)
    expect verdict.judge(again, at) == verdict.judge(poem, at)
  }
}

test "the page's own marks, capitals and lines don't stop a poem's own text from changing nothing" {
  var poem = poem_of("yes I wish. O river hesitated. go")
  poem.take_out(each(1, 2, 4))
  expect rewritten(poem, each(verse.text(poem), " {verse.text(poem)}\n_")) == poem
}
