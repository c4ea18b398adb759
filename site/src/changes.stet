// Every change that the page can make to a poem, other than Undo and Redo. They all go through
// `apply`, so its claims cover one that's added later too.
import random
import ./digits { Birthdays, Source, max_words }
import ./entry
import ./kinds
import ./marks { Mark }
import ./muse
import ./poem { Poem, keeps_marks, keeps_other_words, keeps_stops, only_adds_words, same_sentence }
import ./rewriting
import ./verdict
import ./words { Kind, Word }

pub type Change =
  | choose(Word)
  | type_in(Word)
  | give_kind(Kind)
  | take_out
  | toggle_stop
  | punctuate(Mark)
  | surprise(seed: Int)
  | rewrite(Text)
  | redate(Birthdays)

// Returns the poem as it is after a change at one of its places.
pub fn apply(poem: Poem, at: Int, change: Change) -> Poem {
  require change is not :surprise(_) or 0 <= at <= poem.slots.size

  // Only new dates change the digits, and a poem on pi stays on pi.
  claim if change is :redate(birthdays) and poem.source is not :pi {
    result.source == Source.birthdays(birthdays)
  } else {
    result.source == poem.source
  }

  // They take out just the words that don't fit, and the rest stay as they were, in their places.
  claim if change is :redate(_) {
    every other: Int {
      if poem.word_at(other) is some(word) and word.text.size == result.source.letters(other) {
        result.word_at(other) == word
      } else {
        result.word_at(other) is none
      }
    }
  }

  claim if change is :redate(_) and result.source == poem.source { result == poem }

  // The box replaces the whole poem, and has shown each word with its digit.
  claim change is :rewrite(_) | :redate(_) or shifts_no_word(poem, result, at)
  claim if change is :rewrite(text) and rewriting.rewritten(poem, text) returns same {
    result == same
  }

  // Apart from that, only a surprise puts words where it wasn't aimed.
  claim change is :surprise(_) | :rewrite(_) | :redate(_) or every other: Int {
    other == at or (result.word_at(other) is none) == (poem.word_at(other) is none)
  }

  // And each does what it's for.
  claim if change is :choose(word) | :type_in(word) {
    keeps_stops(poem, result)
      and if can_place(poem, at, word) { result.word_at(at) == word } else { result == poem }
  }

  // The tray's promise still holds once its word is taken.
  claim if change is :choose(word) | :type_in(word) and verdict.can_suggest(poem, at, word) {
    verdict.has_ending(result, at)
  }

  // A word whose writer has given its kind or its article stays just as it is, until a change is
  // aimed at that word.
  claim every other: Int {
    if poem.word_at(other) is some(word)
        and not kinds.may_reread(word)
        and change is not :rewrite(_) | :redate(_)
        and (other != at or change is :toggle_stop | :punctuate(_) | :surprise(_)) {
      result.word_at(other) == word
    }
  }

  claim if change is :give_kind(kind) and poem.word_at(at) is some(word) {
    result.word_at(at) == (Word { ..word, kind, origin: :given }) and keeps_stops(poem, result)
  }

  // Only typing and full stops give another word a new meaning.
  claim if change is :choose(_) | :give_kind(_) | :take_out { keeps_other_words(poem, result, at) }
  claim if change is :surprise(_) {
    only_adds_words(poem, result) and every other: Int {
      other == result.sentence_limit(poem.sentence_start(at)) - 1
        or (result.has_stop(other) == poem.has_stop(other)
          and result.mark(other) == poem.mark(other))
    }
  }

  claim if change is :take_out {
    result.word_at(at) is none
      and every other in 0..result.slots.size { result.has_stop(other) == poem.has_stop(other) }
  }

  claim if change is :toggle_stop {
    every other in 0..poem.slots.size {
      result.has_stop(other) == (poem.has_stop(other) != (other == at))
    }
  }

  // A mark stays in its place until it's replaced, or there's no word left at it or after it.
  claim if change is :choose(_) | :type_in(_) | :give_kind(_) { keeps_marks(poem, result) }
  claim if change is :take_out | :toggle_stop | :punctuate(_) | :redate(_) {
    every other in 0..result.slots.size {
      result.mark(other) == poem.mark(other)
        or (other == at and change is not :take_out | :redate(_))
    }
  }

  // So does a line break, while there's a word after it.
  claim change is :rewrite(_)
    or every other in 0..result.slots.size - 1 { result.spacing(other) == poem.spacing(other) }

  claim if change is :punctuate(mark) and 0 <= at < poem.slots.size { result.mark(at) == mark }
  claim if change is :toggle_stop and 0 <= at < poem.slots.size {
    if poem.has_stop(at) { result.mark(at) is none } else { result.mark(at) is some(:full_stop) }
  }

  claim if change is :surprise(_) and verdict.has_ending(poem, at) {
    verdict.is_whole(result, poem.sentence_start(at))
  }

  claim if change is :toggle_stop | :punctuate(_) | :surprise(_)
      and poem.word_at(at) is some(word) {
    is_spelled(result, at, word)
  }

  var changed = copy poem
  match change {
    :choose(word) => _ = changed.place(at, word)
    :type_in(word) => if changed.place(at, word) {
      proof verdict.taking_advice(poem, changed, at, word)
      spec placed = changed
      reread(edit changed, at - 1)
      proof rereading_keeps_ending(placed, changed, at)
    }
    :give_kind(kind) => if poem.word_at(at) is some(word) {
      _ = changed.place(at, Word { ..word, kind, origin: :given })
    }
    :take_out => changed.take_out(at)
    :toggle_stop => {
      changed.toggle_stop(at)
      reread(edit changed, at)
    }
    :punctuate(mark) => {
      changed.set_mark(at, mark)
      if changed.has_stop(at) != poem.has_stop(at) { reread(edit changed, at) }
    }
    :surprise(seed) => {
      var rng = random.new(seed)
      muse.finish_sentence(edit changed, at, edit rng)
    }
    :rewrite(text) => changed = rewriting.rewritten(poem, text)
    :redate(birthdays) => if poem.source is not :pi {
      changed = poem.moved_to(:birthdays(birthdays))
    }
  }

  changed
}

spec fn can_place(poem: Poem, at: Int, word: Word) -> Bool {
  0 <= at <= poem.slots.size and at < max_words and word.text.size == poem.source.letters(at)
}

// Every word, but for the one at `at`, is still in its place and on the same digit.
spec fn shifts_no_word(before: Poem, after: Poem, at: Int) -> Bool {
  after.source == before.source and every other: Int {
    if other != at and before.word_at(other) is some(word) { is_spelled(after, other, word) }
  }
}

// Rereading may change a word's part of speech, and so its capitals, but never its letters.
spec fn is_spelled(poem: Poem, at: Int, word: Word) -> Bool {
  poem.word_at(at) is some(there) and there.text.equals_no_case_ascii(word.text)
}

fn reread(edit poem: Poem, at: Int) {
  if entry.better_meaning(poem, at) is some(word) { _ = poem.place(at, word) }
}

// A word is only reread in a sentence that's stuck, so it's not in this one.
proof fn rereading_keeps_ending(before: Poem, after: Poem, at: Int) {
  require 0 <= at <= before.slots.size and after.slots.size == before.slots.size
  require keeps_other_words(before, after, at - 1) and keeps_stops(before, after)
  require identical(after, before) or (at > 0 and not verdict.has_ending(before, at - 1))
  claim if verdict.has_ending(before, at) { verdict.has_ending(after, at) }

  if identical(after, before) { return }
  if not before.has_stop(at - 1) {
    verdict.same_ending(before, at - 1, at)
    return
  }

  same_sentence(before, after, at)
  prove before.sentence_start(at) == at
  prove after.frame(at).lengths == before.frame(at).lengths
  prove after.frame(at).placed == before.frame(at).placed
  prove after.frame(at) == before.frame(at)
}
