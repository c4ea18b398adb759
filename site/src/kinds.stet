// The kinds that a word of the poem could be, and what the page calls them.
import ./entry { Use }
import ./lexicon
import ./words { Kind, Tag, Word }

// Earlier releases saved no origin, but only a writer could give a word a kind that isn't listed.
pub fn is_given(word: Word) -> Bool {
  if word.origin is some(origin) { return origin is :given }
  not is_listed(word.text.lower_ascii(), word.kind)
}

fn is_listed(text: Str, kind: Kind) -> Bool {
  lexicon.look_up(text).any(meaning => meaning.kind == kind)
}

// What a writer can say that this word is: one of its meanings, or anything that an own word can
// be.
pub fn tags_for(word: Word) -> List<Tag> {
  listed = lexicon.look_up(word.text).map(meaning => meaning.kind.tag)
  Set.of(listed + Use.all.map(use => use.tag) + [word.kind.tag]).keys()
}

pub table hint(tag: Tag) -> Str {
  :noun                               => "a noun, like river"
  :plural                             => "a plural, like rivers"
  :mass                               => "a noun, like rain"
  :name                               => "a name, like Venus"
  :subject(:i)                        => "a pronoun, like I"
  :subject(:one)                      => "a pronoun, like she"
  :subject(:many)                     => "a pronoun, like we"
  :object                             => "a pronoun, like me"
  :pronoun(:many)                     => "a pronoun, like you"
  :pronoun(_)                         => "a pronoun, like it"
  :verb(:plain, :nothing)             => "a verb, like sleep"
  :verb(:third_person, :nothing)      => "a verb, like sleeps"
  :verb(:past, :nothing)              => "a verb, like slept"
  :verb(:plain, :object)              => "a verb, like find"
  :verb(:third_person, :object)       => "a verb, like finds"
  :verb(:past, :object)               => "a verb, like found"
  :verb(:plain, :maybe_object)        => "a verb, like sing"
  :verb(:third_person, :maybe_object) => "a verb, like sings"
  :verb(:past, :maybe_object)         => "a verb, like sang"
  :verb(:plain, :maybe_clause)        => "a verb, like know"
  :verb(:third_person, :maybe_clause) => "a verb, like knows"
  :verb(:past, :maybe_clause)         => "a verb, like knew"
  :be(:i)                             => "a verb, like am"
  :be(:one)                           => "a verb, like is"
  :be(:many)                          => "a verb, like are"
  :was                                => "a verb, like was"
  :plain_be                           => "a verb, like be"
  :modal                              => "a verb, like could"
  :adjective                          => "an adjective, like quiet"
  :adverb                             => "an adverb, like softly"
  :setting                            => "an adverb, like tonight"
  :location                           => "an adverb, like here"
  :frequency                          => "an adverb, like never"
  :degree                             => "an adverb, like very"
  :negation                           => "an adverb, like not"
  :a                                  => "a determiner, like a"
  :an                                 => "a determiner, like an"
  :the                                => "a determiner, like the"
  :each                               => "a determiner, like each"
  :several                            => "a determiner, like these"
  :preposition                        => "a preposition, like beneath"
  :direction                          => "a preposition, like toward"
  :of                                 => "a preposition, like of"
  :conjunction                        => "a conjunction, like and"
  :subordinator                       => "a conjunction, like because"
  :interjection                       => "an exclamation, like alas"
  :how                                => "an exclamation, like how"
}
