// Mistakes that no sentence may have, whatever the grammar says. They're worded from English, and
// know nothing of the grammar's states.
import ./grammar { is_sentence }
import ./words { Kind, Person, Tag, Word }

pub proof fn sentences_avoid_common_mistakes(words: [Word]) {
  claim if is_sentence(words) {
    words.any(word => is_verb(word.kind.tag))
      and not leaves_hanging(words[words.size - 1].kind.tag)
      and words[0].kind.tag is not :object
  }

  claim if is_sentence(words) {
    every at in 1..words.size { not clashes(words[at - 1].kind, words[at].kind) }
  }

  if is_sentence(words) { has_no_mistake_so_far(words) }
}

spec fn is_verb(tag: Tag) -> Bool { tag is :verb(_, _) | :be(_) | :was | :plain_be }

spec fn is_determiner(tag: Tag) -> Bool { tag is :a | :an | :the | :each | :several }

spec fn is_preposition(tag: Tag) -> Bool { tag is :preposition | :direction | :of }

// "She sleeps beneath", "she finds" or "she sleeps and".
spec fn leaves_hanging(tag: Tag) -> Bool {
  is_determiner(tag)
    or is_preposition(tag)
    or tag is :verb(_, :object) | :modal | :degree | :conjunction | :subordinator | :subject(_)
}

// Whether these two can never be next to each other.
spec fn clashes(first: Kind, second: Kind) -> Bool {
  match first.tag {
    // "She are" or "we sings".
    :subject(person) => disagrees(person, second.tag)

    // "Of she" or "finds she".
    :preposition | :direction | :of | :verb(_, :object | :maybe_object) => second.tag is :subject(_)

    // "And me".
    :conjunction | :subordinator | :how => second.tag is :object

    // "Could sang" or "could is".
    :modal => second.tag is :verb(:third_person | :past, _) | :be(_) | :was | :modal

    // "Am soon".
    :be(_) | :was | :plain_be => second.tag is :setting

    // "A owl", "each owls" or "seven owl".
    :a => second.takes_an or second.tag is not :noun | :adjective
    :an => not second.takes_an or second.tag is not :noun | :adjective
    :each => second.tag is not :noun | :adjective
    :several => second.tag is not :plural | :adjective
    :the => second.tag is not :noun | :plural | :mass | :adjective
    else => false
  }
}

spec fn disagrees(subject: Person, tag: Tag) -> Bool {
  match tag {
    :be(person) => person != subject
    :was => subject is :many
    :verb(:plain, _) => subject is :one
    :verb(:third_person, _) => subject is not :one
    :plain_be => true
    else => false
  }
}

proof fn has_no_mistake_so_far(words: [Word]) {
  claim if grammar.state_after(words) is some(state) {
    (every at in 1..words.size { not clashes(words[at - 1].kind, words[at].kind) })
      and (words.is_empty() or words[0].kind.tag is not :object)
      and (is_before_verb(state) or words.any(word => is_verb(word.kind.tag)))
  }

  if words.size > 0 { has_no_mistake_so_far(words[..words.size - 1]) }
}

spec fn is_before_verb(state: grammar.State) -> Bool {
  state is :start
    | :joined
    | :clause
    | :phrase(:subject | :aside(_), _)
    | :after_noun(_)
    | :after_subject(_)
    | :after_adverb(_)
    | :after_modal
    | :infinitive
}
