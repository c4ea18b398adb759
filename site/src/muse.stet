// Writes the rest of a sentence at random. It asks a scout for each word, which offers what the
// tray would suggest, and is quicker over many gaps.
import random { Rng }
import ./lexicon
import ./poem { Poem, keeps_marks, keeps_spacing, keeps_stops, only_adds_words, same_sentence }
import ./scout { Scout }
import ./verdict { has_ending, is_whole }
import ./words { Part, Word }

// Finishes the sentence that `at` is in, and gives it a full stop. A dead end is left as it is.
pub fn finish_sentence(edit poem: Poem, at: Int, edit rng: Rng) {
  require 0 <= at <= poem.slots.size
  spec first = (old poem).sentence_start(at)
  claim only_adds_words(old poem, poem)
  claim if not has_ending(old poem, at) { identical(poem, old poem) }
  claim if has_ending(old poem, at) {
    is_whole(poem, first) and poem.has_stop(poem.sentence_limit(first) - 1)
  }

  claim every other: Int {
    other == poem.sentence_limit(first) - 1 or poem.has_stop(other) == (old poem).has_stop(other)
  }

  claim keeps_spacing(old poem, poem)
  claim every other: Int {
    other == poem.sentence_limit(first) - 1 or poem.mark(other) == (old poem).mark(other)
  }

  if verdict.judge(poem, at) is :no_room | :stuck(_) { return }
  (start, limit) = (poem.sentence_start(at), poem.sentence_limit(at))
  spec before = poem
  proof verdict.same_ending(poem, start, at)

  // It wanders for a few words, and then takes the shortest way home.
  wander(edit poem, start, min(poem.slots.size + rng.between(3, 6), limit), edit rng)
  poem = verdict.with_ending(poem, start, rng.below(1000))
  proof same_sentence(before, poem, start)
  last = min(limit, poem.slots.size) - 1

  // The full stop goes after the last word, so the sentence keeps the words that made it whole.
  prove start <= last and keeps_marks(before, poem) and keeps_spacing(before, poem)
  if not poem.has_stop(last) { poem.toggle_stop(last) }
  prove poem.has_stop(last) and every other in start..last { not poem.has_stop(other) }
  prove poem.sentence_limit(start) - 1 == last
}

// Fills each place from the start of a sentence up to `end`, or as far as any word can follow.
fn wander(edit poem: Poem, start: Int, end: Int, edit rng: Rng) {
  proved require has_ending(poem, start) and poem.sentence_start(start) == start
  proved require end <= poem.sentence_limit(start)
  claim only_adds_words(old poem, poem) and keeps_stops(old poem, poem)
  claim keeps_marks(old poem, poem) and keeps_spacing(old poem, poem)
  claim has_ending(poem, start)

  spec before = poem
  var guide = Scout(poem.frame(start), lexicon.shelves)
  for next in start..end {
    invariant only_adds_words(before, poem) and keeps_stops(before, poem)
    invariant poem.slots.size == max(before.slots.size, next) and has_ending(poem, start)
    invariant guide.frame == before.frame(start) and guide.shelves == lexicon.shelves
    invariant every filled in start..next { poem.word_at(filled) is not none }
    invariant every later: Int { later < next or poem.word_at(later) == before.word_at(later) }

    if poem.word_at(next) is not none { continue }
    proof same_sentence(before, poem, start)
    proof verdict.same_ending(poem, start, next)
    suggested = guide.suggest(poem.frame(next), next - start)
    word = choose_word(poem, suggested, edit rng) else break
    spec unplaced = poem
    _ = poem.place(next, word)
    proof verdict.taking_advice(unplaced, poem, next, word)
    proof verdict.same_ending(poem, start, next)
  }
}

// The part of speech is drawn first, or the many nouns would crowd out the few small words.
fn choose_word(poem: Poem, suggested: [Word], edit rng: Rng) -> Word? {
  claim if result is some(word) { suggested.has(word) }

  parts = Part.all.filter(part => suggested.any(word => word.part() == part))
  part = parts[try rng.weighted(parts.map(it => fondness(it)))]
  choices = suggested.filter(word => word.part() == part)
  choices[try rng.weighted(choices.map(word => freshness(poem, word)))]
}

table fondness(part: Part) -> F64 {
  :verb or :determiner or :preposition => 8.0
  :noun or :adjective                  => 5.0
  :pronoun                             => 3.0
  else                                 => 1.0
}

fn freshness(poem: Poem, word: Word) -> F64 {
  if poem.slots.any(
    slot => slot.word is some(used)
      and used.kind == word.kind
      and used.text.equals_no_case_ascii(word.text)
  ) {
    0.05
  } else if word.kind.tag is :name {
    0.3
  } else {
    1.0
  }
}
