// The built-in words. lexicon.txt lists them under a heading for each tag. It gives a noun's
// plural or a verb's past only where that's irregular, as in "leaf/leaves" and "sing/sang".
import ./words { Kind, Letters, Tag, Word }

const listing: Str = embed "lexicon.txt"

pub const shelves: List<Shelf> = shelve(read_words(listing))

// Words that can stand in for each other, since neither a digit nor the grammar can tell them
// apart. The look-ahead only has to try one word from each shelf.
pub type Shelf { pub readonly length: Int, pub readonly kind: Kind, pub readonly words: List<Word> }
  claim @words.size > 0
  claim every word in @words { word.text.size == @length and word.kind == @kind }

// Some spellings are several words. "Dream" is a noun and a verb.
pub fn look_up(text: Str) -> List<Word> {
  claim every word in result { word.text.equals_no_case_ascii(text) }
  claim every shelf in shelves {
    every word in shelf.words { result.has(word) == word.text.equals_no_case_ascii(text) }
  }

  shelves.flat_map(shelf => shelf.words.filter(word => word.text.equals_no_case_ascii(text)))
}

pub fn shelve(words: [Word]) -> List<Shelf> {
  claim every word in words {
    any shelf in result { shelf.words.has(word) }
  }

  var shelved = List<Shelf>()
  for word in words {
    (length, kind) = (word.text.size, word.kind)
    if shelved.any(shelf => shelf.length == length and shelf.kind == kind) { continue }
    alike = words.filter(other => other.text.size == length and other.kind == kind)
    shelved.push(Shelf { length, kind, words: alike })
  }

  shelved
}

fn read_words(text: Str) -> List<Word> {
  var words = List<Word>(), tag = Tag.noun
  for line in text.lines() {
    if line.strip_prefix("# ") is some(heading) {
      tag = tag_for(heading) else panic("lexicon.txt has an unknown heading")
    } else {
      for entry in line.words() { words.append(forms_of(entry, tag)) }
    }
  }

  words.filter(word => word.text.size <= 10)
}

fn forms_of(entry: Str, tag: Tag) -> List<Word> {
  (plain, irregular) = entry.cut('/')
  match tag {
    :noun => [spelled(plain, :noun), spelled(irregular else with_s(plain), :plural)]
    :verb(_, takes) => [
      spelled(plain, tag),
      spelled(with_s(plain), :verb(:third_person, takes)),
      spelled(irregular else with_ed(plain), :verb(:past, takes)),
    ]
    else => [spelled(plain, tag)]
  }
}

fn spelled(text: Str, tag: Tag) -> Word {
  Word(Letters.of(text) else panic("lexicon.txt has a word that isn't all letters"), tag)
}

fn with_s(plain: Str) -> Text {
  if plain == "have" { return "has" }
  if before_final_y(plain) is some(stem) { return "{stem}ies" }
  if ["s", "x", "z", "o", "ch", "sh"].any(end => plain.ends_with(end)) { return "{plain}es" }
  "{plain}s"
}

fn with_ed(plain: Str) -> Text {
  if before_final_y(plain) is some(stem) { return "{stem}ied" }
  if plain.ends_with("e") { "{plain}d" } else { "{plain}ed" }
}

// A final y turns into i only after a consonant, so "carry" has a stem here and "play" doesn't.
fn before_final_y(plain: Str) -> Str? {
  if ["ay", "ey", "oy"].any(end => plain.ends_with(end)) { none } else { plain.strip_suffix("y") }
}

table tag_for(heading: Str) -> Tag? {
  "noun"                           => :noun
  "mass"                           => :mass
  "name"                           => :name
  "verb"                           => :verb(:plain, :nothing)
  "verb with an object"            => :verb(:plain, :object)
  "verb with or without an object" => :verb(:plain, :maybe_object)
  "verb with or without a clause"  => :verb(:plain, :maybe_clause)
  "adjective"                      => :adjective
  "adverb"                         => :adverb
  "setting"                        => :setting
  "location"                       => :location
  "frequency"                      => :frequency
  "degree"                         => :degree
  "preposition"                    => :preposition
  "direction"                      => :direction
  "interjection"                   => :interjection
  "subordinator"                   => :subordinator
  "conjunction"                    => :conjunction
  "modal"                          => :modal
  "the"                            => :the
  "each"                           => :each
  "several"                        => :several
  "object"                         => :object
  "I"                              => :subject(:i)
  "he"                             => :subject(:one)
  "we"                             => :subject(:many)
  "it"                             => :pronoun(:one)
  "you"                            => :pronoun(:many)
  "am"                             => :be(:i)
  "is"                             => :be(:one)
  "are"                            => :be(:many)
  "was"                            => :was
  "be"                             => :plain_be
  "not"                            => :negation
  "a"                              => :a
  "an"                             => :an
  "of"                             => :of
  "how"                            => :how
  else                             => none
}
