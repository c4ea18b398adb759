import ./kinds { Use }
import ./lexicon
import ./words { Tag }

fn accepts(tags: [Tag]) -> Bool { is_sentence(tags.map(tag => Word("word", tag))) }

test "a sentence needs a verb, and the verb needs what it takes" {
  expect not accepts([])
  expect not accepts([:the, :noun])
  expect accepts([:the, :noun, :verb(:past, :nothing)])
  expect not accepts([:the, :noun, :verb(:past, :nothing), :mass])
  expect not accepts([:the, :noun, :verb(:past, :object)])
  expect accepts([:the, :noun, :verb(:past, :object), :mass])
}

test "a verb agrees with its subject, and not with the nearest noun" {
  expect accepts([:the, :noun, :of, :plural, :verb(:third_person, :nothing)])
  expect not accepts([:the, :noun, :of, :plural, :verb(:plain, :nothing)])
}

test "a and an go by the sound of the next word" {
  sleeps = Word("sleeps", :verb(:third_person, :nothing))
  (a, an, owl) = (Word("a", :a), Word("an", :an), Word("owl", :noun))
  expect is_sentence([an, owl, sleeps]) and not is_sentence([a, owl, sleeps])
  expect is_sentence([a, Word("pale", :adjective), owl, sleeps])
  expect not is_sentence([an, Word("pale", :adjective), owl, sleeps])
}

const phrases_text: Str = embed "phrases.txt"

// The ways to spell out each phrase.
type Phrases = Map<Text, List<Text>>

fn read_phrases() -> Phrases {
  var phrases = Phrases()
  for line in phrases_text.lines() {
    (name, some(ways)) = line.cut('=') else continue
    for way in ways.split('|') {
      phrases.get_or_insert(name.trim(), []).push(way.replace("-", "").trim())
    }
  }

  phrases
}

// Spells out the first phrase in what's left of a sentence, until a word comes first or nothing
// does.
fn spell_out(rest: Str, phrases: Phrases) -> List<Text> {
  (first, later) = rest.cut(' ')
  ways = phrases.get(first) else return [rest]
  ways.flat_map(way => spell_out("{way} {later else ""}".trim(), phrases))
}

// All that could be left of the sentence once this word has been read.
fn read_on(rests: [Text], text: Str, phrases: Phrases) -> List<Text> {
  var left = Set<Text>()
  for rest in rests {
    (first, later) = rest.cut(' ')
    if first != text { continue }
    for way in spell_out(later else "", phrases) { left.add(way) }
  }

  left.keys().sorted()
}

fn words_in(phrases: Phrases) -> List<Word> {
  var found = Set<Word>()
  for text in phrases.values().flat_map(ways => ways).join(" ").words() {
    if phrases.has(text) { continue }
    [word] = lexicon.look_up(text) else panic("a word in phrases.txt needs just one meaning")
    found.add(word)
  }

  found.keys()
}

test "the phrases have a word of every kind that can be placed" {
  kinds = words_in(read_phrases()).map(word => word.kind)
  for shelf in lexicon.shelves { expect kinds.has(shelf.kind) }
  for use in Use.all {
    expect kinds.has(use.applied_to(each("zebra", "egret")).kind)
  }
}

// The same words, as the grammar and the phrases have each read them.
data Reading { text: Text, state: State, rests: List<Text> }

// There are only so many ways for the two to stand, so this covers sentences of every length.
test "the grammar accepts the sentences that the phrases spell out, and no others" {
  phrases = read_phrases()
  samples = words_in(phrases)
  var readings: List<Reading> = [
    Reading { text: "", state: :start, rests: spell_out("Sentence", phrases) },
  ]
  var seen = Set<(State, List<Text>)>(), disputed = List<Text>(), at = 0
  while at < readings.size {
    reading = copy readings[at]
    at += 1
    if reading.state.can_end() != reading.rests.has("") { disputed.push("{reading.text}.") }
    for word in samples {
      text = "{reading.text} {word.text}"
      rests = read_on(reading.rests, word.text, phrases)
      next = follow(reading.state, word.kind)
      if (next is none) != rests.is_empty() {
        disputed.push("{text} …")
      } else if next is some(state) and seen.add((state, rests)) {
        readings.push(Reading { text, state, rests })
      }
    }
  }

  expect disputed == []
  expect readings.size > 40
}
