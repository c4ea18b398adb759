// Writes the rest of a sentence by taking the tray's own advice at random.
import random { Rng }
import ./advice
import ./lexicon
import ./poem { Poem }
import ./verdict
import ./words { Part, Word }

// Finishes the sentence that `at` is in, and gives it a full stop. A dead end is left as it is.
pub fn finish_sentence(edit poem: Poem, at: Int, edit rng: Rng) {
  if verdict.judge(poem, at) is :no_room | :stuck(_) { return }
  (start, limit) = (poem.sentence_start(at), poem.sentence_limit(at))

  // It wanders for a few words, and then takes the shortest way home.
  for next in start..min(poem.slots.size + rng.between(3, 6), limit) {
    if poem.word_at(next) is not none { continue }
    word = choose_word(poem, next, edit rng) else break
    _ = poem.place(next, word)
  }

  poem = verdict.with_ending(poem, at, rng.below(1000))
  last = min(limit, poem.slots.size) - 1
  if not poem.has_stop(last) { poem.toggle_stop(last) }
}

// The part of speech is drawn first, or the many nouns would crowd out the few small words.
fn choose_word(poem: Poem, at: Int, edit rng: Rng) -> Word? {
  suggested = advice.advise(poem, at, lexicon.shelves).suggested
  parts = Part.all.filter(part => suggested.any(word => word.part() == part))
  part = parts[try rng.weighted(parts.map(it => fondness(it)))]
  choices = suggested.filter(word => word.part() == part)
  choices[try rng.weighted(choices.map(word => freshness(poem, word)))]
}

table fondness(part: Part) -> F64 {
  :verb or :determiner or :preposition => 8.0
  :noun or :adjective                  => 5.0
  :pronoun                             => 3.0
  else                                 => 1.0
}

fn freshness(poem: Poem, word: Word) -> F64 {
  if poem.slots.any(slot => slot.word == word) {
    0.05
  } else if word.kind.tag is :name {
    0.3
  } else {
    1.0
  }
}
