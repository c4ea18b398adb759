// The cursor in the poem that's being written, and the edits that are made there.
import extra/undo
import widgets/toasts
import ./advice { Advice }
import ./changes { Change }
import ./digits { Birthdays, Source, max_words }
import ./lexicon
import ./marks { Mark }
import ./notebook { Leaf }
import ./poem { Poem }
import ./saving
import ./sliding
import ./verdict
import ./words { Kind, Word }

pub live poems = saving.saved_poems(on.turn: start_afresh())
pub live draft = @poems.leaf.poem

pub var history = undo.History<Poem>.new(max_steps: 200)

// The slot that was picked for editing, or none to carry on at the end. Most of the page is drawn
// from this, so a handler that gives it a place before the first is stopped and undone.
var picked: Size? = none

// The word in the tray that has the pointer or the focus.
var considered: Word? = none

// Where a word has just been placed, until the cursor is moved. By then the cursor has gone on, so
// this is where a mark that was typed with that word goes.
var just_placed: Int? = none

// This gives each visit its own order of words in the tray.
pub var seed = Random.below(1_000_000)

pub live cursor = min(@picked else max_words, @draft.slots.size)

// The slot that a mark on its own or a removal applies to. At the end, that's the last word.
pub live selected = min(@cursor, @draft.slots.size - 1)

pub live is_at_end = @cursor == @draft.slots.size
pub live is_full = @cursor == max_words

pub live advised = if @is_full {
  Advice {}
} else {
  advice.advise(@draft, @cursor, lexicon.shelves)
}

pub live judged = verdict.judge(@draft, @cursor)

// The poem as it could turn out with the word that's being considered.
pub live foreseen = if @considered is some(word) {
  verdict.foresee(@draft, @cursor, word)
} else {
  @draft
}

pub live stuck_places = verdict.stuck_places(@foreseen)

pub fn consider(take word: Word?) { @considered = word }

pub fn pick(at: Int) {
  move_to(if at < @draft.slots.size and at != @cursor { at } else { none })
}

fn move_to(slot: Int?) {
  @picked = slot
  @considered = none
  @just_placed = none
  sliding.settle()
}

pub fn place(word: Word) { put(word, :choose(word)) }

pub fn place_typed(word: Word) { put(word, :type_in(word)) }

fn put(word: Word, change: Change) {
  at = @cursor
  commit(at, change)
  if @draft.word_at(at) != word { return }
  move_to(@draft.gap_after(at))
  @just_placed = at
  sliding.strike(at - 1)
}

pub fn give_kind(kind: Kind) { commit(@cursor, :give_kind(kind)) }

pub fn finish_sentence() {
  at = @cursor
  commit(at, :surprise(Random.below(1_000_000_000)))
  move_to(@draft.gap_after(at))
}

pub fn take_out() {
  at = @selected
  if @draft.word_at(at) is none { return }
  commit(at, :take_out)
  move_to(if at < @draft.slots.size { at } else { none })
}

pub fn toggle_stop() { commit(@selected, :toggle_stop) }

pub fn mark_selected(mark: Mark) { commit(@selected, :punctuate(mark)) }

pub fn mark_just_placed(mark: Mark) { commit(@just_placed else @selected, :punctuate(mark)) }

pub fn use_text(seen: Leaf, text: Str) {
  if @poems.leaf != seen and changes.apply(seen.poem, 0, :rewrite(text)) == seen.poem { return }
  commit_to(seen, :rewrite(text))
  move_to(none)
}

pub fn use_dates(seen: Leaf, birthdays: Birthdays) {
  source = Source.birthdays(birthdays)
  if source == seen.poem.source { return }
  commit_to(seen, :redate(birthdays))
  misfits = seen.poem.misfits(source)
  move_to(misfits.first_where(at => at < @draft.slots.size))

  // Enter sends the form even while its warning is scrolled out of sight.
  if not misfits.is_empty() {
    toasts.show("Took out {misfits.size.with_noun("word", "words")} that didn't fit the new dates.")
  }
}

// `seen` is the poem that a dialog was opened on. Another tab may have changed or deleted it since,
// and the change mustn't be written over what has taken its place.
fn commit_to(seen: Leaf, change: Change) {
  @poems.go_back_to(seen)
  commit(0, change)
}

fn commit(at: Int, change: Change) {
  changed = changes.apply(@draft, at, change)
  if changed == @draft { return }
  @history.record(@draft)
  sliding.show_change(@draft, changed, at, change)
  save(changed)
}

// The claims in app.stet say who may call this.
fn save(poem: Poem) { @poems.save(poem) }

pub fn step_back() {
  var earlier = copy @draft
  if @history.undo(edit earlier) { save(earlier) }
  move_to(none)
}

pub fn step_forward() {
  var later = copy @draft
  if @history.redo(edit later) { save(later) }
  move_to(none)
}

pub fn begin_poem(source: Source) {
  blank = Poem(source)
  if blank == @draft { return }

  // The opening poem isn't saved until it's changed or put away.
  if @poems.leaves.is_empty() { save(@draft) }
  @poems.add(blank)
}

pub fn open_poem(id: Int) { @poems.open(id) }

pub fn delete_poem(id: Int) { @poems.delete(id) }

// Undo is cleared for another poem, or one that another tab has changed, since it would erase that.
fn start_afresh() {
  @history.clear()
  move_to(none)
}
