// Every change that the page can make to a poem, other than Undo and Redo. They all go through
// `apply`, so its claims cover one that's added later too.
import random
import ./digits { Birthdays, Source, max_words }
import ./entry
import ./kinds
import ./marks { Mark }
import ./muse
import ./poem { Poem, keeps_marks, keeps_other_words, keeps_stops, only_adds_words, same_sentence }
import ./rewriting
import ./verdict
import ./words { Kind, Word }

pub type Change =
  | choose(Word)
  | type_in(Word)
  | give_kind(Kind)
  | take_out
  | toggle_stop
  | punctuate(Mark)
  | surprise(seed: Int)
  | rewrite(Text)
  | redate(Birthdays)

// Returns the poem as it is after a change at one of its places. Its claims say first what every
// change keeps, and then what each one does, in the order of `Change`.
pub fn apply(poem: Poem, at: Int, change: Change) -> Poem {
  require change is not :surprise(_) or 0 <= at <= poem.slots.size

  // Every change keeps the digits, unless it gives new dates. A poem on pi stays on pi.
  claim if change is :redate(birthdays) and poem.source is not :pi {
    result.source == Source.birthdays(birthdays)
  } else {
    result.source == poem.source
  }

  // Every change keeps each word that it isn't aimed at in its place, and so on its digit. Unless
  // the word may be reread, it keeps its kind and its article too.
  claim every other: Int {
    if poem.word_at(other) is some(word) and not is_aimed_at(change, at, other) {
      is_spelled(result, other, word) and (kinds.may_reread(word) or result.word_at(other) == word)
    }
  }

  // Every change keeps the gaps that it isn't aimed at, unless it's a surprise.
  claim change is :surprise(_) | :rewrite(_) | :redate(_) or every other: Int {
    other == at or (result.word_at(other) is none) == (poem.word_at(other) is none)
  }

  // Every change but a new text keeps each line break, while there's a word after it.
  claim change is :rewrite(_)
    or every other in 0..result.slots.size - 1 { result.spacing(other) == poem.spacing(other) }

  // Choosing or typing a word places it if it fits, and changes no mark. Only typing may reread
  // another word.
  claim if change is :choose(word) | :type_in(word) {
    keeps_marks(poem, result)
      and keeps_stops(poem, result)
      and (change is :type_in(_) or keeps_other_words(poem, result, at))
      and if can_place(poem, at, word) { result.word_at(at) == word } else { result == poem }
  }

  // Either way, the tray's promise still holds once its word is taken.
  claim if change is :choose(word) | :type_in(word) and verdict.can_suggest(poem, at, word) {
    verdict.has_ending(result, at)
  }

  // Giving a word a kind makes that its writer's own, and changes no other word and no mark.
  claim if change is :give_kind(kind) {
    keeps_other_words(poem, result, at)
      and keeps_marks(poem, result)
      and keeps_stops(poem, result)
      and if poem.word_at(at) is some(word) {
        result.word_at(at) == (Word { ..word, kind, origin: :given })
      }
  }

  // Taking a word out changes no other word, and no mark of a place that's left.
  claim if change is :take_out {
    result.word_at(at) is none
      and keeps_other_words(poem, result, at)
      and every other in 0..result.slots.size {
        result.mark(other) == poem.mark(other) and result.has_stop(other) == poem.has_stop(other)
      }
  }

  // *Full stop* removes a mark that ends a sentence, or else puts a full stop.
  claim if change is :toggle_stop and 0 <= at < poem.slots.size {
    if poem.has_stop(at) { result.mark(at) is none } else { result.mark(at) is some(:full_stop) }
  }

  // It changes no other mark, and so the end of no other sentence.
  claim if change is :toggle_stop {
    keeps_other_marks(poem, result, at) and every other in 0..poem.slots.size {
      result.has_stop(other) == (poem.has_stop(other) != (other == at))
    }
  }

  // A typed mark replaces the one that's there, and no other.
  claim if change is :punctuate(mark) {
    keeps_other_marks(poem, result, at) and if 0 <= at < poem.slots.size { result.mark(at) == mark }
  }

  // A surprise makes its sentence whole, if there's a way to.
  claim if change is :surprise(_) and verdict.has_ending(poem, at) {
    verdict.is_whole(result, poem.sentence_start(at))
  }

  // It only adds words, and changes no mark but the one that ends that sentence.
  claim if change is :surprise(_) {
    only_adds_words(poem, result) and every other: Int {
      other == result.sentence_limit(poem.sentence_start(at)) - 1
        or (result.has_stop(other) == poem.has_stop(other)
          and result.mark(other) == poem.mark(other))
    }
  }

  // A new text does just what `rewritten` claims.
  claim if change is :rewrite(text) and rewriting.rewritten(poem, text) returns same {
    result == same
  }

  // New dates take out just the words that don't fit them, and the rest stay as they were.
  claim if change is :redate(_) {
    every other: Int {
      if poem.word_at(other) is some(word) and word.text.size == result.source.letters(other) {
        result.word_at(other) == word
      } else {
        result.word_at(other) is none
      }
    }
  }

  // They change no mark of a place that's left, and the poem's own dates change nothing.
  claim if change is :redate(_) {
    (result.source != poem.source or result == poem)
      and every other in 0..result.slots.size { result.mark(other) == poem.mark(other) }
  }

  var changed = copy poem
  match change {
    :choose(word) => _ = changed.place(at, word)
    :type_in(word) => if changed.place(at, word) {
      proof verdict.taking_advice(poem, changed, at, word)
      spec placed = changed
      reread(edit changed, at - 1)
      proof rereading_keeps_ending(placed, changed, at)
    }
    :give_kind(kind) => if poem.word_at(at) is some(word) {
      _ = changed.place(at, Word { ..word, kind, origin: :given })
    }
    :take_out => changed.take_out(at)
    :toggle_stop => {
      changed.toggle_stop(at)
      reread(edit changed, at)
    }
    :punctuate(mark) => {
      changed.set_mark(at, mark)
      if changed.has_stop(at) != poem.has_stop(at) { reread(edit changed, at) }
    }
    :surprise(seed) => {
      var rng = random.new(seed)
      muse.finish_sentence(edit changed, at, edit rng)
    }
    :rewrite(text) => changed = rewriting.rewritten(poem, text)
    :redate(birthdays) => if poem.source is not :pi {
      changed = poem.moved_to(:birthdays(birthdays))
    }
  }

  changed
}

spec fn can_place(poem: Poem, at: Int, word: Word) -> Bool {
  0 <= at <= poem.slots.size and at < max_words and word.text.size == poem.source.letters(at)
}

// Whether a change at `at` is meant to replace or remove the word at `other`. The box and the form
// for dates may do that to any word, so each shows the writer what will happen first.
spec fn is_aimed_at(change: Change, at: Int, other: Int) -> Bool {
  change is :rewrite(_) | :redate(_)
    or (other == at and change is :choose(_) | :type_in(_) | :give_kind(_) | :take_out)
}

spec fn keeps_other_marks(before: Poem, after: Poem, at: Int) -> Bool {
  every other in 0..after.slots.size { other == at or after.mark(other) == before.mark(other) }
}

// Rereading may change a word's part of speech, and so its capitals, but never its letters.
spec fn is_spelled(poem: Poem, at: Int, word: Word) -> Bool {
  poem.word_at(at) is some(there) and there.text.equals_no_case_ascii(word.text)
}

fn reread(edit poem: Poem, at: Int) {
  if entry.better_meaning(poem, at) is some(word) { _ = poem.place(at, word) }
}

// A word is only reread in a sentence that's stuck, so it's not in this one.
proof fn rereading_keeps_ending(before: Poem, after: Poem, at: Int) {
  require 0 <= at <= before.slots.size and after.slots.size == before.slots.size
  require keeps_other_words(before, after, at - 1) and keeps_stops(before, after)
  require identical(after, before) or (at > 0 and not verdict.has_ending(before, at - 1))
  claim if verdict.has_ending(before, at) { verdict.has_ending(after, at) }

  if identical(after, before) { return }
  if not before.has_stop(at - 1) {
    verdict.same_ending(before, at - 1, at)
    return
  }

  same_sentence(before, after, at)
  prove before.sentence_start(at) == at
  prove after.frame(at).lengths == before.frame(at).lengths
  prove after.frame(at).placed == before.frame(at).placed
  prove after.frame(at) == before.frame(at)
}
