// The kinds that a word of the poem could be, whose choice its kind is, and what the page calls
// them.
import ./lexicon
import ./words { Kind, Letters, Tag, Word }

// The ways to use a word of one's own.
pub table Use  | tag: Tag {
  a_name       | :name
  noun         | :noun
  plural       | :plural
  mass         | :mass
  adjective    | :adjective
  adverb       | :adverb
  verb         | :verb(:plain, :maybe_object)
  third_person | :verb(:third_person, :maybe_object)
  past         | :verb(:past, :maybe_object)
  preposition  | :preposition
}

pub fn Use.applied_to(self, text: Letters) -> Word {
  claim result.text.size == text.size

  spelling = if self is :a_name { words.capitalized(text) } else { text.lower_ascii() }
  letters = Letters.of(spelling) else panic("a change of case keeps letters")
  Word { ..Word(letters, @tag), origin: :given }
}

// Whether the word's kind and article are its writer's own choice, which only its writer may
// change.
//
// Saved poems force the second test. Earlier releases saved no origin, and none is saved for a
// listed word whose article was switched as it was typed. But only a writer could give such a word
// a kind that isn't listed.
pub fn is_given(word: Word) -> Bool {
  if word.origin is some(origin) { return origin is :given }
  not is_listed(word.text.lower_ascii(), word.kind)
}

// Whether they're the box's guess, which the writer hasn't answered yet.
pub fn is_guessed(word: Word) -> Bool { word.origin is some(:guessed) }

// Whether typing or a mark may give the word another of the meanings that are listed for it.
pub fn may_reread(word: Word) -> Bool {
  claim if is_given(word) { not result }

  // Every listed meaning has the usual article, so rereading would undo any other. That's so even
  // if the box chose it, and the word isn't given.
  claim if result {
    word.kind.takes_an == Word(word.text, word.kind.tag).kind.takes_an
  }

  not is_given(word) and has_usual_article(word)
}

// The usual article is the one that goes with the word's spelling.
fn has_usual_article(word: Word) -> Bool { word.kind == Word(word.text, word.kind.tag).kind }

// The kind that the word would have under another tag. An article that was switched stays so, even
// under a tag that has no use for one, in case the writer goes back to a noun.
pub fn under_tag(word: Word, tag: Tag) -> Kind {
  usual = Word(word.text, tag).kind
  Kind { tag, takes_an: usual.takes_an == has_usual_article(word) }
}

fn is_listed(text: Str, kind: Kind) -> Bool {
  lexicon.look_up(text).any(meaning => meaning.kind == kind)
}

// What a writer can say that this word is: one of its meanings, or anything that an own word can
// be.
pub fn tags_for(word: Word) -> List<Tag> {
  listed = lexicon.look_up(word.text).map(meaning => meaning.kind.tag)
  Set.of(listed + Use.all.map(use => use.tag) + [word.kind.tag]).keys()
}

pub table hint(tag: Tag) -> Str {
  :noun                               => "a noun, like river"
  :plural                             => "a plural, like rivers"
  :mass                               => "a noun, like rain"
  :name                               => "a name, like Venus"
  :subject(:i)                        => "a pronoun, like I"
  :subject(:one)                      => "a pronoun, like she"
  :subject(:many)                     => "a pronoun, like we"
  :object                             => "a pronoun, like me"
  :pronoun(:many)                     => "a pronoun, like you"
  :pronoun(_)                         => "a pronoun, like it"
  :verb(:plain, :nothing)             => "a verb, like sleep"
  :verb(:third_person, :nothing)      => "a verb, like sleeps"
  :verb(:past, :nothing)              => "a verb, like slept"
  :verb(:plain, :object)              => "a verb, like find"
  :verb(:third_person, :object)       => "a verb, like finds"
  :verb(:past, :object)               => "a verb, like found"
  :verb(:plain, :maybe_object)        => "a verb, like sing"
  :verb(:third_person, :maybe_object) => "a verb, like sings"
  :verb(:past, :maybe_object)         => "a verb, like sang"
  :verb(:plain, :maybe_clause)        => "a verb, like know"
  :verb(:third_person, :maybe_clause) => "a verb, like knows"
  :verb(:past, :maybe_clause)         => "a verb, like knew"
  :be(:i)                             => "a verb, like am"
  :be(:one)                           => "a verb, like is"
  :be(:many)                          => "a verb, like are"
  :was                                => "a verb, like was"
  :plain_be                           => "a verb, like be"
  :modal                              => "a verb, like could"
  :adjective                          => "an adjective, like quiet"
  :adverb                             => "an adverb, like softly"
  :setting                            => "an adverb, like tonight"
  :location                           => "an adverb, like here"
  :frequency                          => "an adverb, like never"
  :degree                             => "an adverb, like very"
  :negation                           => "an adverb, like not"
  :a                                  => "a determiner, like a"
  :an                                 => "a determiner, like an"
  :the                                => "a determiner, like the"
  :each                               => "a determiner, like each"
  :several                            => "a determiner, like these"
  :preposition                        => "a preposition, like beneath"
  :direction                          => "a preposition, like toward"
  :of                                 => "a preposition, like of"
  :conjunction                        => "a conjunction, like and"
  :subordinator                       => "a conjunction, like because"
  :interjection                       => "an exclamation, like alas"
  :how                                => "an exclamation, like how"
}
