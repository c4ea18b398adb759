// A word, and the tag that tells the grammar what it can do.
import json { Json }

// With nothing but these letters in it, a word's size is its count of letters.
pub type Letters = Text where it.size > 0 and it.bytes.all(c => c is 'a'..='z' | 'A'..='Z')

// What a verb agrees with: "I am", "it is" or "we are".
pub type Person = i | one | many

// "sing", "sings" and "sang".
pub type Form = plain | third_person | past

// What follows a verb: "I sleep", "I find it", "I sing" or "I sing it", and "I hope it rains".
pub type Takes = nothing | object | maybe_object | maybe_clause

pub type Tag =
  | noun             // river
  | plural           // rivers
  | mass             // rain
  | name             // Venus
  | subject(Person)  // I, she, we
  | object           // me
  | pronoun(Person)  // it, you
  | verb(Form, Takes)
  | be(Person)  // am, is, are
  | was
  | plain_be
  | modal      // could
  | adjective  // quiet
  | adverb     // softly
  | setting    // tonight
  | location   // here
  | frequency  // never
  | degree     // very
  | negation   // not
  | a
  | an
  | the          // the, my
  | each         // each, another
  | several      // these, seven
  | preposition  // beneath
  | direction    // toward
  | of
  | conjunction   // and
  | subordinator  // because
  | interjection  // alas
  | how

// This is all that the grammar sees of a word.
pub data Kind { tag: Tag, takes_an: Bool }

// Whether the box guessed a word's kind, or its writer gave it. Many words have no origin saved, so
// ask kinds.stet whose choice a kind is.
pub type Origin = guessed | given

// A word from the box is as written, so the page gives it no capital.
pub data Word { text: Letters, kind: Kind, origin: Origin? = none, is_as_written: Bool = false }
pub Word is Json { omits_defaults = true }

pub fn Word.new(take text: Letters, tag: Tag) -> Word {
  takes_an = tag is :noun | :adjective and starts_with_vowel_sound(text.lower_ascii())
  Word { text, kind: Kind { tag, takes_an } }
}

// Spelling can't settle "a" or "an", so a writer may overrule the guess.
pub fn Word.with_other_article(take self) -> Word {
  if @kind.tag is :noun | :adjective { @kind.takes_an = not @kind.takes_an }
  self
}

fn starts_with_vowel_sound(text: Str) -> Bool {
  if ["hour", "honest", "honor", "heir"].any(start => text.starts_with(start)) { return true }
  like_you = [
    "eu", "ewe", "ubi", "uk", "unan", "unic", "unif", "unio", "uniq", "unit", "univ", "ura", "uri",
    "usa", "use", "usu", "ute", "uti", "uto",
  ]
  text[0] is 'a' | 'e' | 'i' | 'o' | 'u' and not like_you.any(start => text.starts_with(start))
}

pub fn capitalized(text: Letters) -> Text { text[..1].upper_ascii() + text[1..] }

// The parts of speech, as the tray groups and colors them.
pub table Part | label: Str     | paint: Literal {
  noun         | "Nouns"        | "#f1cd7b"
  verb         | "Verbs"        | "#f2a189"
  adjective    | "Adjectives"   | "#b5d59b"
  adverb       | "Adverbs"      | "#9fcfe0"
  pronoun      | "Pronouns"     | "#d2b8e8"
  determiner   | "Determiners"  | "#eadfc8"
  preposition  | "Prepositions" | "#93d6c1"
  conjunction  | "Conjunctions" | "#b4bff0"
  exclamation  | "Exclamations" | "#f3b3cb"
}

pub fn Word.part(self) -> Part {
  match @kind.tag {
    :noun | :plural | :mass | :name => :noun
    :verb(_, _) | :be(_) | :was | :plain_be | :modal => :verb
    :adjective => :adjective
    :adverb | :setting | :location | :frequency | :degree | :negation => :adverb
    :subject(_) | :object | :pronoun(_) => :pronoun
    :a | :an | :the | :each | :several => :determiner
    :preposition | :direction | :of => :preposition
    :conjunction | :subordinator => :conjunction
    :interjection | :how => :exclamation
  }
}

expect ["owl", "hour", "umbrella", "urn", "usher"].all(text => starts_with_vowel_sound(text))

expect not ["house", "universe", "year", "utensil", "usable"].any(
  text => starts_with_vowel_sound(text)
)

expect ["", "don't", "café", "a b", "r2"].all(text => Letters.of(text) is none)
