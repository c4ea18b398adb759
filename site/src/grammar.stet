// A small grammar of English. It reads a sentence one word at a time, and a State is all that it
// remembers of the words so far. phrases.txt spells out the sentences that it should accept.
import ./words { Form, Kind, Person, Takes, Word }

// What a noun phrase is for. An aside describes the subject, as in "the sound of rain fades". A
// likeness says what a singular subject is, so it can't be plural.
pub type Role = subject | aside(Person) | object | likeness

// How a noun phrase began, which decides the nouns that can end it.
pub type Opener = not_yet | a | an | the | one | many | adjective

pub type State =
  | start
  | joined                 // and …
  | clause                 // how …
  | phrase(Role, Opener)   // the quiet …
  | after_noun(Person)     // the river …
  | after_subject(Person)  // she …
  | after_adverb(Person)   // she softly …
  | after_modal            // she could …
  | infinitive             // she could never …
  | after_be(Person)       // she is …
  | complement(Person)     // she is not …
  | after_degree           // she is very …
  | after_quality(Person)  // she is quiet
  | maybe_object           // she sings
  | maybe_clause           // she hopes
  | after_object           // she finds a river
  | complete               // she sleeps
  | described              // she sleeps softly
  | situated               // she sleeps tonight

pub fn State.can_end(self) -> Bool {
  self is :after_quality(_)
    | :maybe_object
    | :maybe_clause
    | :after_object
    | :complete
    | :described
    | :situated
}

pub fn is_sentence(words: [Word]) -> Bool { state_after(words) is some(state) and state.can_end() }

// Returns none if one of the words can't follow those before it.
pub fn state_after(words: [Word]) -> State? {
  last = words.last() else return State.start
  follow(try state_after(words[..words.size - 1]), last.kind)
}

// No later word can mend a beginning that the grammar has refused.
pub proof fn beginnings_are_read(words: [Word], count: Int) {
  claim if 0 <= count <= words.size and state_after(words) is not none {
    state_after(words[..count]) is not none
  }

  if 0 <= count < words.size { beginnings_are_read(words[..words.size - 1], count) }
}

pub proof fn only_kinds_matter(words: [Word], others: [Word]) {
  claim if words.size == others.size and every at, word in words { word.kind == others[at].kind } {
    state_after(words) == state_after(others)
  }

  if words.size == others.size > 0 {
    only_kinds_matter(words[..words.size - 1], others[..words.size - 1])
  }
}

// Returns none if this kind of word can't come next.
pub fn follow(state: State, kind: Kind) -> State? {
  match state {
    :start => begin_sentence(kind)
    :joined => set_scene(kind)
    :clause => begin_clause(kind)
    :phrase(role, :not_yet) => begin_phrase(role, kind)
    :phrase(role, opener) => continue_phrase(role, opener, kind)
    :after_noun(person) if kind.tag is :of | :preposition => :phrase(:aside(person), :not_yet)
    :after_noun(person) | :after_subject(person) => begin_predicate(person, kind)
    :after_adverb(person) => main_verb(person, kind)
    :after_modal if kind.tag is :negation | :frequency | :adverb => :infinitive
    :after_modal | :infinitive => plain_verb(kind)
    :after_be(person) if kind.tag is :negation | :frequency => :complement(person)
    :after_be(person) | :complement(person) => begin_complement(person, kind)
    :after_degree => if kind.tag is :adjective { :described } else { none }
    :after_quality(person) =>
      continue_phrase(role_after_be(person), :adjective, kind) else follow_description(kind)
    :maybe_object => begin_phrase(:object, kind) else carry_on(kind)
    :maybe_clause => begin_phrase(:subject, kind) else carry_on(kind)
    :after_object if kind.tag is :of => :phrase(:object, :not_yet)
    :described => follow_description(kind)
    :situated if kind.tag is :adverb | :setting | :location => none
    :after_object | :complete | :situated => carry_on(kind)
  }
}

// A sentence that begins with a verb is a command.
fn begin_sentence(kind: Kind) -> State? {
  match kind.tag {
    :interjection => :start
    :how => :clause
    :conjunction => :joined
    else => plain_verb(kind) else set_scene(kind)
  }
}

fn set_scene(kind: Kind) -> State? {
  if kind.tag is :adverb | :setting | :location { :clause } else { begin_clause(kind) }
}

fn begin_clause(kind: Kind) -> State? {
  if kind.tag is :interjection { :clause } else { begin_phrase(:subject, kind) }
}

fn begin_phrase(role: Role, kind: Kind) -> State? {
  match kind.tag {
    :a => :phrase(role, :a)
    :an => :phrase(role, :an)
    :the => :phrase(role, :the)
    :each => :phrase(role, :one)
    :several if role is not :likeness => :phrase(role, :many)
    :name => end_with_pronoun(role, :one)
    :pronoun(person) => end_with_pronoun(role, person)
    :subject(person) if role is :subject => :after_subject(person)
    :object if role is not :subject => end_with_pronoun(role, :one)
    else => continue_phrase(role, :adjective, kind)
  }
}

fn continue_phrase(role: Role, opener: Opener, kind: Kind) -> State? {
  is_article = opener is :a | :an
  if is_article and kind.takes_an != (opener is :an) { return none }

  match kind.tag {
    :adjective => :phrase(role, if is_article { :one } else { opener })
    :noun if opener is :a | :an | :one | :the => end_with_noun(role, :one)
    :plural if role is :likeness => none
    :plural if opener is :many | :the | :adjective => end_with_noun(role, :many)
    :mass if opener is :the | :adjective => end_with_noun(role, :one)
    else => none
  }
}

fn end_with_noun(role: Role, person: Person) -> State {
  match role {
    :subject => :after_noun(person)
    :aside(subject) => :after_subject(subject)
    :object | :likeness => :after_object
  }
}

// Unlike a noun, a pronoun or a name can't be followed by "of".
fn end_with_pronoun(role: Role, person: Person) -> State {
  match role {
    :subject => :after_subject(person)
    :aside(subject) => :after_subject(subject)
    :object | :likeness => :complete
  }
}

fn begin_predicate(person: Person, kind: Kind) -> State? {
  match kind.tag {
    :adverb | :frequency => :after_adverb(person)
    :modal => :after_modal
    :be(agrees_with) if agrees_with == person => :after_be(person)
    :was if person != :many => :after_be(person)
    else => main_verb(person, kind)
  }
}

fn main_verb(person: Person, kind: Kind) -> State? {
  if kind.tag is :verb(form, takes) and agrees(person, form) { after_verb(takes) } else { none }
}

fn plain_verb(kind: Kind) -> State? {
  match kind.tag {
    :verb(:plain, takes) => after_verb(takes)
    :plain_be => :complement(:many)
    else => none
  }
}

table agrees(person: Person, form: Form) -> Bool {
  _           | :past         => true
  :one        | :third_person => true
  :i or :many | :plain        => true
  _           | _             => false
}

table after_verb(takes: Takes) -> State {
  :nothing      => :complete
  :object       => :phrase(:object, :not_yet)
  :maybe_object => :maybe_object
  :maybe_clause => :maybe_clause
}

fn begin_complement(person: Person, kind: Kind) -> State? {
  match kind.tag {
    :adjective => :after_quality(person)
    :location => :described
    :degree => :after_degree
    :preposition => :phrase(:object, :not_yet)
    else => begin_phrase(role_after_be(person), kind)
  }
}

fn role_after_be(person: Person) -> Role {
  if person is :many { :object } else { :likeness }
}

fn follow_description(kind: Kind) -> State? {
  if kind.tag is :adverb { none } else { carry_on(kind) }
}

// These can follow a clause that's already whole.
fn carry_on(kind: Kind) -> State? {
  match kind.tag {
    :adverb => :described
    :setting | :location => :situated
    :preposition | :direction => :phrase(:object, :not_yet)
    :conjunction | :subordinator => :joined
    else => none
  }
}
