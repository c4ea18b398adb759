// Makes sense of what someone types.
import ./digits { max_words }
import ./kinds
import ./lexicon
import ./poem { Poem }
import ./verdict { can_suggest, has_ending }
import ./words { Letters, Word }

pub type Entry = not_letters | wrong_length(Int) | listed(Word) | unlisted(Letters)

// A spelling with several meanings is read as one that isn't a dead end, if it has one.
pub fn read_entry(text: Str, poem: Poem, at: Int) -> Entry {
  require 0 <= at <= poem.slots.size and at < max_words
  claim if result is :listed(word) {
    word.text.equals_no_case_ascii(text) and word.text.size == poem.source.letters(at)
  }

  claim if result is :listed(word) and not can_suggest(poem, at, word) {
    every meaning in lexicon.look_up(text) { not can_suggest(poem, at, meaning) }
  }

  // Nothing that fits is refused, and nothing in the list is asked about.
  claim (result is :not_letters) == (Letters.of(text) is none)
  claim if result is :wrong_length(count) {
    count == text.size and count != poem.source.letters(at)
  }

  claim if result is :unlisted(own) {
    own == text and text.size == poem.source.letters(at) and lexicon.look_up(text).is_empty()
  }

  letters = Letters.of(text) else return :not_letters
  if text.size != poem.source.letters(at) { return :wrong_length(text.size) }
  meanings = lexicon.look_up(text)
  first = meanings.first() else return :unlisted(letters)
  :listed(meanings.first_where(word => not verdict.is_dead_end(copy poem, at, word)) else first)
}

// What a typed word meant may only be clear from what comes next, as with "love me" and "love
// fades". If the sentence is stuck, this finds another meaning of the word at `at` that frees it.
pub fn better_meaning(poem: Poem, at: Int) -> Word? {
  claim if result is some(word) {
    poem.word_at(at) is some(was)
      and kinds.may_reread(was)
      and word == (Word { ..was, kind: word.kind })
      and not has_ending(poem, at)
      and can_suggest(poem, at, word)
  }

  word = try poem.word_at(at)
  if not kinds.may_reread(word) { return none }
  if verdict.judge(poem, at) is not :stuck(_) { return none }
  lexicon.look_up(word.text)
    .map(meaning => Word { ..word, kind: meaning.kind })
    .first_where(other => not verdict.is_dead_end(copy poem, at, other))
}
