import ./grammar { State }

// Tries every reading of each word.
fn is_grammatical(sentence: Str) -> Bool {
  var states: List<State> = [:start]
  for text in sentence.words() {
    readings = look_up(text)
    expect not readings.is_empty()
    states = states.flat_map(state => readings.filter_map(word => grammar.follow(state, word.kind)))
  }

  states.any(state => state.can_end())
}

test "plurals and tenses are spelled properly" {
  right = "foxes skies valleys leaves goes catches carries carried played danced sang hummed"
  wrong = "foxs skys vallies leafs gos carrys carryed danceed singed humed rains"
  for text in right.words() { expect not look_up(text).is_empty() }
  for text in wrong.words() { expect look_up(text).is_empty() }
}

test "no word is listed twice, and every digit has some" {
  words = shelves.flat_map(shelf => shelf.words)
  expect Set.of(words).size == words.size > 1300
  for length in 1..=10 { expect words.any(word => word.text.size == length) }
}

expect look_up("DREAM").map(word => word.part()) == [:noun, :verb]

expect is_grammatical(
  each(
    "How I wish I could recollect pi easily today",
    "the voice of the rivers is very old",
    "O follow me into an endless night",
    "tonight we are not lonely because she brought honey",
    "seven owls never sleep and I am happy",
    "we are rivers and you are a star",
    "you could be my lighthouse",
  )
)

expect not is_grammatical(
  each(
    "how I wish I could",
    "how sing",
    "a kingfisher is hands",
    "valleys into daydreams spin",
    "me sing",
    "owls follow she",
    "I is happy",
    "they was happy",
    "she sing",
    "owl sings",
    "a owl sings",
    "each owls sing",
    "seven rain falls",
    "she could sang",
    "she sleeps beneath",
    "she is very",
  )
)
