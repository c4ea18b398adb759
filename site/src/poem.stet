// A poem is a row of slots, one for each place along the digits. The edits here change what's in a
// slot, and never add or remove one in the middle, so none shifts a word onto another digit. The
// box may move words, since it builds a whole new row with `from_slots`, and so it shows their
// digits first.
import json { Json }
import ./digits { Source, max_words }
import ./lookahead { Frame }
import ./marks { Mark, Spacing }
import ./words { Word }

// What's at one place of a poem. A slot with no word is a gap, and only one that has come through
// the box has a spacing.
//
// Saved poems force the two fields for its mark. The first releases had only `has_stop`, which
// meant a full stop, and their poems still have to open. So a full stop is `has_stop` alone. Only
// `Slot.new` and `Slot.mark` convert, and other files see one `Mark?`.
pub type Slot {
  pub readonly word: Word? = none,
  has_stop: Bool = false,
  other_mark: Mark? = none,
  spacing: Spacing? = none,
} where other_mark is none or other_mark?.ends_sentence == has_stop

pub Slot is Json { other_mark as "mark" }

pub fn Slot.new(take word: Word?, mark: Mark? = none, spacing: Spacing? = none) -> Slot {
  claim result.word == word and result.mark() == mark and result.spacing == spacing

  Slot {
    word,
    has_stop: mark?.ends_sentence else false,
    other_mark: if mark is some(:full_stop) { none } else { mark },
    spacing,
  }
}

fn Slot.mark(self) -> Mark? {
  if @has_stop { @other_mark else :full_stop } else { @other_mark }
}

pub type Poem { pub readonly source: Source, pub readonly slots: List<Slot> }
  claim @slots.size <= max_words
  // Every word has exactly as many letters as its digit asks for.
  claim every at, slot in @slots {
    if slot.word is some(word) { word.text.size == @source.letters(at) }
  }

pub Poem is Json

pub fn Poem.new(take source: Source) -> Poem { Poem { source, slots: [] } }

pub fn Poem.from_slots(take source: Source, take slots: List<Slot>) -> Poem {
  require slots.size <= max_words
  proved require every at, slot in slots {
    if slot.word is some(word) { word.text.size == source.letters(at) }
  }

  Poem { source, slots }
}

pub fn Poem.word_at(self, at: Int) -> Word? {
  if 0 <= at < @slots.size { @slots[at].word } else { none }
}

// Whether the mark at this place ends a sentence.
pub fn Poem.has_stop(self, at: Int) -> Bool { 0 <= at < @slots.size and @slots[at].has_stop }

pub fn Poem.mark(self, at: Int) -> Mark? {
  claim @has_stop(at) == (result is some(mark) and mark.ends_sentence)

  if 0 <= at < @slots.size { @slots[at].mark() } else { none }
}

pub fn Poem.spacing(self, at: Int) -> Spacing? {
  if 0 <= at < @slots.size { @slots[at].spacing } else { none }
}

pub fn Poem.is_from_box(self, at: Int) -> Bool { @spacing(at) is not none }

pub fn Poem.word_count(self) -> Int { @slots.count(slot => slot.word is not none) }

pub fn Poem.gap_after(self, at: Int) -> Int? {
  claim if result is some(gap) { at < gap < @slots.size and @word_at(gap) is none }
  claim every skipped in at + 1..(result else @slots.size) { @word_at(skipped) is not none }

  for later in at + 1..@slots.size {
    if @word_at(later) is none { return later }
  }

  none
}

// Puts a word in a slot, or just after the last one. Returns false if it doesn't fit there.
pub fn Poem.place(edit self, at: Int, word: Word) -> Bool {
  claim result
    == (0 <= at <= old @slots.size and at < max_words and word.text.size == @source.letters(at))
  claim if result { @word_at(at) == word } else { identical(self, old self) }
  claim keeps_other_words(old self, self, at)
  claim keeps_stops(old self, self)
    and keeps_marks(old self, self)
    and keeps_spacing(old self, self)
  claim if result { @slots.size == max(old @slots.size, at + 1) }

  if not (0 <= at <= @slots.size and at < max_words) { return false }
  if word.text.size != @source.letters(at) { return false }
  if at == @slots.size { @slots.push(Slot(word)) } else { @slots[at].word = word }
  true
}

// Leaves a gap where the word was, unless no word comes after it.
pub fn Poem.take_out(edit self, at: Int) {
  claim @word_at(at) is none
  claim keeps_other_words(old self, self, at)
  claim if not (0 <= at < old @slots.size) { identical(self, old self) }

  // The gaps at the end go, and only their marks go with them.
  claim if 0 <= at < old @slots.size { @slots.is_empty() or @word_at(@slots.size - 1) is not none }
  claim every other: Int {
    @has_stop(other) == (other < @slots.size and (old self).has_stop(other))
  }

  claim every other in 0..@slots.size { @mark(other) == (old self).mark(other) }

  claim every other in 0..@slots.size - 1 { @spacing(other) == (old self).spacing(other) }

  if not (0 <= at < @slots.size) { return }
  @slots[at].word = none
  last = @slots.find_last_where(slot => slot.word is not none)
  @slots.truncate(if last is some(position) { position + 1 } else { 0 })

  // No break is left after the last word.
  if @is_from_box(@slots.size - 1) { @slots[@slots.size - 1].spacing = :space }
}

// The places whose words wouldn't fit on other digits.
pub fn Poem.misfits(self, source: Source) -> List<Int> {
  claim every at: Int {
    result.has(at) == (@word_at(at) is some(word) and word.text.size != source.letters(at))
  }

  var found = List<Int>()
  for at, slot in @slots {
    if slot.word is some(word) and word.text.size != source.letters(at) { found.push(at) }
  }

  found
}

// The poem on other digits, with the words that don't fit them taken out.
pub fn Poem.moved_to(self, take source: Source) -> Poem {
  claim result.source == source

  // No word is lost unless the writer was told of it, and none moves.
  claim every at: Int {
    result.word_at(at) == if @misfits(source).has(at) { none } else { @word_at(at) }
  }

  claim if @misfits(source).is_empty() { result.slots == @slots }
  claim every at in 0..result.slots.size { result.mark(at) == @mark(at) }
  claim every at in 0..result.slots.size - 1 { result.spacing(at) == @spacing(at) }

  var kept = copy self
  for at in @misfits(source) { kept.take_out(at) }
  Poem { source, slots: kept.slots }
}

pub fn Poem.toggle_stop(edit self, at: Int) {
  claim @source == old @source and @slots.size == old @slots.size
  claim every other: Int { @word_at(other) == (old self).word_at(other) }
  claim @has_stop(at) == (0 <= at < @slots.size and not (old self).has_stop(at))
  claim every other: Int {
    other == at or @has_stop(other) == (old self).has_stop(other)
  }

  claim every other: Int { other == at or @mark(other) == (old self).mark(other) }
  claim keeps_spacing(old self, self)

  @set_mark(at, if @has_stop(at) { none } else { :full_stop })
}

pub fn Poem.set_mark(edit self, at: Int, mark: Mark?) {
  claim @source == old @source and @slots.size == old @slots.size
  claim every other: Int { @word_at(other) == (old self).word_at(other) }
  claim if 0 <= at < @slots.size { @mark(at) == mark }
  claim keeps_spacing(old self, self)
  claim every other: Int { other == at or @mark(other) == (old self).mark(other) }

  if not (0 <= at < @slots.size) { return }
  @slots[at] = Slot(@slots[at].word, mark: mark, spacing: @slots[at].spacing)
}

pub spec fn keeps_other_words(before: Poem, after: Poem, at: Int) -> Bool {
  after.source == before.source
    and every other: Int { other == at or after.word_at(other) == before.word_at(other) }
}

pub spec fn only_adds_words(before: Poem, after: Poem) -> Bool {
  after.source == before.source and after.slots.size >= before.slots.size and every at: Int {
    before.word_at(at) is none or after.word_at(at) == before.word_at(at)
  }
}

pub spec fn keeps_stops(before: Poem, after: Poem) -> Bool {
  every at: Int { after.has_stop(at) == before.has_stop(at) }
}

pub spec fn keeps_marks(before: Poem, after: Poem) -> Bool {
  every at: Int { after.mark(at) == before.mark(at) }
}

pub spec fn keeps_spacing(before: Poem, after: Poem) -> Bool {
  every at: Int { after.spacing(at) == before.spacing(at) }
}

// Where the sentence that `at` is in begins.
pub fn Poem.sentence_start(self, at: Int) -> Int {
  require 0 <= at <= @slots.size
  claim 0 <= result <= at and (result == 0 or @has_stop(result - 1))
  claim every other in result..at { not @has_stop(other) }

  if @slots[..at].find_last_where(slot => slot.has_stop) is some(stop) { stop + 1 } else { 0 }
}

// The first place that the sentence can't reach, because of its full stop or the last digit.
pub fn Poem.sentence_limit(self, at: Int) -> Int {
  require 0 <= at <= @slots.size
  claim result == max_words or (at < result <= @slots.size and @has_stop(result - 1))
  claim every other in at..result - 1 { not @has_stop(other) }

  if @slots[at..].find_where(slot => slot.has_stop) is some(stop) {
    at + stop + 1
  } else {
    max_words
  }
}

// Only the full stops decide where a sentence begins and ends.
pub proof fn same_sentence(before: Poem, after: Poem, at: Int) {
  require 0 <= at <= before.slots.size <= after.slots.size
  require keeps_stops(before, after)
  claim after.sentence_start(at) == before.sentence_start(at)
  claim after.sentence_limit(at) == before.sentence_limit(at)
}

// The sentence that `at` is in, as the look-ahead sees it.
pub fn Poem.frame(self, at: Int) -> Frame {
  require 0 <= at <= @slots.size
  spec first = @sentence_start(at)
  claim result.lengths.size == @sentence_limit(at) - first
  claim result.placed.size == min(@sentence_limit(at), @slots.size) - first
  claim every i, length in result.lengths { length == @source.letters(first + i) }
  claim every i, word in result.placed { word == @word_at(first + i) }
  claim result.readings.is_empty()

  (start, limit) = (@sentence_start(at), @sentence_limit(at))
  Frame {
    placed: @slots[start..min(limit, @slots.size)].map(slot => slot.word),
    lengths: List.filled_by(limit - start, i => Int(@source.letters(start + i))),
    readings: [],
  }
}
