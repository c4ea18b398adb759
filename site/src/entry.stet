// Makes sense of what someone types.
import ./digits { max_words }
import ./kinds
import ./lexicon
import ./marks { Mark }
import ./poem { Poem }
import ./verdict { can_suggest, has_ending }
import ./words { Letters, Tag, Word }

pub type Entry = not_letters | wrong_length(Int) | listed(Word) | unlisted(Letters)

// The ways to use a word of one's own.
pub table Use  | tag: Tag {
  a_name       | :name
  noun         | :noun
  plural       | :plural
  mass         | :mass
  adjective    | :adjective
  adverb       | :adverb
  verb         | :verb(:plain, :maybe_object)
  third_person | :verb(:third_person, :maybe_object)
  past         | :verb(:past, :maybe_object)
  preposition  | :preposition
}

pub fn Use.applied_to(self, text: Letters) -> Word {
  claim result.text.size == text.size

  spelling = if self is :a_name { words.capitalized(text) } else { text.lower_ascii() }
  letters = Letters.of(spelling) else panic("a change of case keeps letters")
  Word { ..Word(letters, @tag), origin: :given }
}

// A spelling with several meanings is read as one that isn't a dead end, if it has one.
pub fn read_entry(text: Str, poem: Poem, at: Int) -> Entry {
  require 0 <= at <= poem.slots.size and at < max_words
  claim if result is :listed(word) {
    word.text.equals_no_case_ascii(text) and word.text.size == poem.source.letters(at)
  }

  claim if result is :listed(word) and not can_suggest(poem, at, word) {
    every meaning in lexicon.look_up(text) { not can_suggest(poem, at, meaning) }
  }

  // Nothing that fits is refused, and nothing in the list is asked about.
  claim (result is :not_letters) == (Letters.of(text) is none)
  claim if result is :wrong_length(count) {
    count == text.size and count != poem.source.letters(at)
  }

  claim if result is :unlisted(own) {
    own == text and text.size == poem.source.letters(at) and lexicon.look_up(text).is_empty()
  }

  letters = Letters.of(text) else return :not_letters
  if text.size != poem.source.letters(at) { return :wrong_length(text.size) }
  meanings = lexicon.look_up(text)
  first = meanings.first() else return :unlisted(letters)
  :listed(meanings.first_where(word => not verdict.is_dead_end(copy poem, at, word)) else first)
}

// What a typed word meant may only be clear from what comes next, as with "love me" and "love
// fades". If the sentence is stuck, this finds another meaning of the word at `at` that frees it.
pub fn better_meaning(poem: Poem, at: Int) -> Word? {
  claim if result is some(word) {
    poem.word_at(at) is some(was)
      and was.has_guessed_article()
      and not kinds.is_given(was)
      and word == (Word { ..was, kind: word.kind })
      and not has_ending(poem, at)
      and can_suggest(poem, at, word)
  }

  word = try poem.word_at(at)

  // The list's meanings would undo the kind or the article that the writer chose.
  if kinds.is_given(word) or not word.has_guessed_article() { return none }
  if verdict.judge(poem, at) is not :stuck(_) { return none }
  lexicon.look_up(word.text)
    .map(meaning => Word { ..word, kind: meaning.kind })
    .first_where(other => not verdict.is_dead_end(copy poem, at, other))
}

const separators = ascii_set(" ,;:.!?")

// The word that's typed before a space or a punctuation mark, and what's left after that.
pub data Piece { text: Text, mark: Mark?, rest: Text }

// Returns none while the first word is still being typed.
pub fn first_piece(typed: Str) -> Piece? {
  end = try typed.bytes.find_in(separators)
  Piece { text: typed[..end], mark: marks.typed(typed[end]), rest: typed[end + 1..] }
}

pub fn first_word(typed: Str) -> Text { first_piece(typed)?.text else typed }

expect first_piece("moon") is none
expect first_piece("moon. a") == Piece { text: "moon", mark: :full_stop, rest: " a" }

// The field held `before`, which began with a refused word, and an edit has made it `after`. This
// gives what now stands in that word's place. The words that came after it are never part of that,
// even once there's no mark left between them.
pub fn replacement(refused: Str, before: Str, after: Str, inserted: Str) -> Text {
  require before.starts_with(refused)

  later = before.bytes.skip(refused.size, separators)
  end = if after.ends_with(before[later..]) {
    after.size - (before.size - later)
  } else if inserted.is_empty() {
    min(later, shared_start(before, after))
  } else if after.starts_with(before[..later]) and inserted != after {
    later
  } else {
    // The writer has typed over both the refused word and the next one.
    after.size
  }

  first_word(after.first_bytes(end))
}

// Whether `after` is `before` with at most one stretch taken out of it.
pub fn only_deletes(before: [u8], after: [u8]) -> Bool {
  after.size <= before.size and before.ends_with(after[shared_start(before, after)..])
}

fn shared_start(first: [u8], second: [u8]) -> Int {
  var count = 0
  while count < min(first.size, second.size) and first[count] == second[count] { count += 1 }
  count
}
