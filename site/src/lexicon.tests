import ./helpers { is_grammatical }

test "plurals and tenses are spelled properly" {
  right = "foxes skies valleys leaves goes catches carries carried played danced sang hummed"
  wrong = "foxs skys vallies leafs gos carrys carryed danceed singed humed rains"
  for text in right.words() { expect not look_up(text).is_empty() }
  for text in wrong.words() { expect look_up(text).is_empty() }
}

test "no word is listed twice, and every digit has some" {
  words = shelves.flat_map(shelf => shelf.words)
  expect Set.of(words).size == words.size > 1300
  for length in 1..=10 { expect words.any(word => word.text.size == length) }
}

expect look_up("DREAM").map(word => word.part()) == [:noun, :verb]

expect is_grammatical(
  each(
    "How I wish I could recollect pi easily today",
    "the voice of the rivers is very old",
    "O follow me into an endless night",
    "tonight we are not lonely because she brought honey",
    "seven owls never sleep and I am happy",
    "we are rivers and you are a star",
    "you could be my lighthouse",
  )
)

expect not is_grammatical(
  each(
    "how I wish I could",
    "how sing",
    "a kingfisher is hands",
    "valleys into daydreams spin",
    "me sing",
    "owls follow she",
    "I is happy",
    "they was happy",
    "she sing",
    "owl sings",
    "a owl sings",
    "each owls sing",
    "seven rain falls",
    "she could sang",
    "she sleeps beneath",
    "she is very",
  )
)

test "adjectives can come between any form of be and a noun that needs no article" {
  (opening, takes_plural) = each(
    ("I am", false),
    ("she is not", false),
    ("I was never", false),
    ("we are", true),
    ("you were not", true),
    ("she could never be", true),
    ("be", true),
  )
  start = "{opening} {each("quiet", "old pale quiet")}"
  expect among("rain friends friend Venus me", "{start} _")
    == if takes_plural { "rain friends" } else { "rain" }
  expect is_grammatical("{start} rain of summer softly tonight")
}

expect not is_grammatical(each("I am quiet old", "I am quiet softly", "I am very quiet rain"))

const places =
  "here nearby outside overhead upstairs elsewhere somewhere downstream everywhere underwater"

const times = "now soon again later today forever someday tonight tomorrow meanwhile eventually"

test "a word of place can follow any form of be, and a word of time can't" {
  opening = each("I am", "she is not", "I was never", "we are", "we were", "I could not be", "be")
  expect among("{places} {times}", "{opening} _") == places
}

test "a sentence goes on after a word of place as it does after an adjective" {
  expect among(places, "I am _ {each("tonight", "outside", "with you", "and I sing")}") == places
  expect among(places, "I am _ {each("softly", "rain", "tonight outside")}") == ""
}

test "except after be, a word of place goes where a word of time does" {
  both = "{places} {times}"
  expect among(both, each("_ I sing", "I sing softly _", "I am quiet _")) == both
  expect among(both, each("I _ sing", "I sing _ softly", "I sing tonight _")) == ""
}

// The words of the list that make a sentence when they're put in the blank.
fn that_fit(pattern: Str) -> Text {
  spellings = Set.of(shelves.flat_map(shelf => shelf.words.map(word => "{word.text}"))).keys()
  spellings.filter(text => is_grammatical(pattern.replace("_", text))).sorted().join(" ")
}

// The small words each have a tag of their own, so a wrong one shows up as a wrong pair.
test that_fit {
  "I _ very old"          => "am was"
  "she _ very old"        => "is was"
  "we _ very old"         => "are were"
  "you _ very old"        => "are were"
  "_ am very old"         => "I"
  "we could _ very old"   => "be"
  "she _ not be very old" => "can could may might must shall should will would"
  "_ pale owl sleeps"     => "a another each every her his its my no one our that the their this your"
  "we find _ owl"         => "an another each every her his its my no one our that the their this your"
}

fn among(choices: Str, pattern: Str) -> Text {
  choices.words().list().filter(text => is_grammatical(pattern.replace("_", text))).join(" ")
}

test "a pronoun is a subject or an object, and takes its own form of a verb" {
  pronouns = "I he she it we you they me him her us them"
  expect among(pronouns, "_ sleeps") == "he she it"
  expect among(pronouns, "_ sleep") == "I we you they"
  expect among(pronouns, each("owls find _", "owls sleep beneath _", "the voice of _ slept"))
    == "it you me him her us them"
}

test "a determiner goes with one thing, with several or with both" {
  determiners = "a each every another one this that the my no these those both many several two"
  expect among(determiners, "_ river slept") == "a each every another one this that the my no"
  expect among(determiners, "_ rivers slept") == "the my no these those both many several two"
}

// These are from English and not from the list, so they also check words that are added later.
const irregular_verbs = """
  become/became begin/began bend/bent bite/bit blow/blew break/broke bring/brought build/built
  buy/bought catch/caught choose/chose cling/clung come/came creep/crept cut/cut dig/dug do/did
  draw/drew drink/drank drive/drove eat/ate fall/fell feed/fed feel/felt fight/fought find/found
  flee/fled fly/flew forget/forgot forgive/forgave freeze/froze get/got give/gave go/went grow/grew
  have/had hear/heard hide/hid hold/held keep/kept know/knew lead/led leave/left lose/lost make/made
  meet/met outrun/outran outshine/outshone pay/paid put/put read/read ride/rode ring/rang rise/rose
  run/ran say/said see/saw seek/sought sell/sold send/sent shake/shook shine/shone sing/sang
  sink/sank sit/sat sleep/slept slide/slid speak/spoke spin/spun stand/stood steal/stole sweep/swept
  swim/swam swing/swung take/took teach/taught tell/told think/thought throw/threw
  understand/understood wake/woke wear/wore weave/wove weep/wept win/won write/wrote
  clap/clapped drip/dripped drop/dropped hop/hopped hug/hugged hum/hummed nap/napped nod/nodded
  skip/skipped slip/slipped step/stepped stir/stirred stop/stopped
  """

const irregular_nouns = """
  child/children foot/feet goose/geese knife/knives leaf/leaves life/lives man/men mouse/mice ox/oxen
  person/people piano/pianos sheep/sheep thief/thieves tooth/teeth wolf/wolves woman/women
  """

fn is_listed_as(text: Str, is_wanted: fn(Tag) -> Bool) -> Bool {
  look_up(text).any(word => is_wanted(word.kind.tag))
}

test "an irregular word in the list has its irregular form" {
  for pair in irregular_verbs.words() {
    (plain, some(past)) = pair.cut('/') else panic("no past")
    if is_listed_as(plain, tag => tag is :verb(:plain, _)) {
      expect is_listed_as(past, tag => tag is :verb(:past, _))
    }
  }

  for pair in irregular_nouns.words() {
    (singular, some(plural)) = pair.cut('/') else panic("no plural")
    if is_listed_as(singular, tag => tag is :noun) {
      expect is_listed_as(plural, tag => tag is :plural)
    }
  }
}

expect is_grammatical("she has a river") and look_up("haves").is_empty()
