// The poem that's being written, and the place in it where the next word goes.
import storage
import extra/undo
import widgets/toasts
import ./advice { Advice }
import ./changes { Change }
import ./digits { Birthdays, Source, max_words }
import ./lexicon
import ./marks { Mark }
import ./notebook { Leaf, Notebook }
import ./poem { Poem }
import ./sliding
import ./verdict
import ./words { Kind, Word }

// Earlier releases kept the notebook here. It stands in until the first save, and is then removed.
live left_by_earlier_release = storage.slot("notebook", Notebook(), from_text: read_notebook)

// Unlike `:local`, this area outlasts a browser that's killed.
live saved = storage.slot(
  "notebook",
  @left_by_earlier_release.value,
  from_text: read_notebook,
  area: :unsent,
  on.outside_change: turn_to(@leaf.id),
)

pub live leaves = @saved.value.leaves
pub live unread = @saved.value.unread
pub live has_unsaved_changes = @saved.has_failed

// What was stored when the latest save failed, which tells this tab's changes from another's.
var stored_at_failure: Notebook? = none

// The open poem, as this tab last read or wrote it.
pub var leaf: Leaf = @saved.value.open_at(@saved.value.last_used)
pub live draft = @leaf.poem

pub var history = undo.History<Poem>.new(max_steps: 200)

// The slot that was picked for editing, or none to carry on at the end. Most of the page is drawn
// from this, so a handler that gives it a place before the first is stopped and undone.
var picked: Size? = none

// The word in the tray that has the pointer or the focus.
var considered: Word? = none

// Where a word has just been placed, until the cursor is moved. By then the cursor has gone on, so
// this is where a mark that was typed with that word goes.
var just_placed: Int? = none

// This gives each visit its own order of words in the tray.
pub var seed = Random.below(1_000_000)

pub live cursor = min(@picked else max_words, @draft.slots.size)

// The slot that a mark on its own or a removal applies to. At the end, that's the last word.
pub live selected = min(@cursor, @draft.slots.size - 1)

pub live is_at_end = @cursor == @draft.slots.size
pub live is_full = @cursor == max_words

pub live advised = if @is_full {
  Advice {}
} else {
  advice.advise(@draft, @cursor, lexicon.shelves)
}

pub live judged = verdict.judge(@draft, @cursor)

// The poem as it could turn out with the word that's being considered.
pub live foreseen = if @considered is some(word) {
  verdict.foresee(@draft, @cursor, word)
} else {
  @draft
}

pub live stuck_places = verdict.stuck_places(@foreseen)

task tidy_storage {
  restart on @saved.found, @saved.has_failed

  remove_old_copies()
}

// These would keep poems that have been deleted. A slot makes a ".replaced" copy of any text that
// it doesn't write back as it was, such as one with old tags.
fn remove_old_copies() {
  claim before Storage.set(_, _, _) { Storage.get(:unsent, "notebook") returned some(_) }

  if Storage.get(:unsent, "notebook") is none { return }
  _ = Storage.set(:local, "notebook", none)
  _ = Storage.set(:local, "notebook.replaced", none)
  _ = Storage.set(:unsent, "notebook.replaced", none)
}

fn read_notebook(text: Str) -> Notebook? { notebook.read_saved(text) }

pub fn consider(take word: Word?) { @considered = word }

pub fn pick(at: Int) {
  move_to(if at < @draft.slots.size and at != @cursor { at } else { none })
}

fn move_to(slot: Int?) {
  @picked = slot
  @considered = none
  @just_placed = none
  sliding.settle()
}

pub fn place(word: Word) { put(word, :choose(word)) }

pub fn place_typed(word: Word) { put(word, :type_in(word)) }

fn put(word: Word, change: Change) {
  at = @cursor
  commit(at, change)
  if @draft.word_at(at) != word { return }
  move_to(@draft.gap_after(at))
  @just_placed = at
  sliding.strike(at - 1)
}

pub fn give_kind(kind: Kind) { commit(@cursor, :give_kind(kind)) }

pub fn finish_sentence() {
  at = @cursor
  commit(at, :surprise(Random.below(1_000_000_000)))
  move_to(@draft.gap_after(at))
}

pub fn lift() {
  at = @selected
  if @draft.word_at(at) is none { return }
  commit(at, :lift)
  move_to(if at < @draft.slots.size { at } else { none })
}

pub fn toggle_stop() { commit(@selected, :toggle_stop) }

pub fn mark_selected(mark: Mark) { commit(@selected, :punctuate(mark)) }

pub fn mark_just_placed(mark: Mark) { commit(@just_placed else @selected, :punctuate(mark)) }

pub fn use_text(seen: Leaf, text: Str) {
  if @leaf != seen and changes.apply(seen.poem, 0, :rewrite(text)) == seen.poem { return }
  commit_to(seen, :rewrite(text))
  move_to(none)
}

pub fn use_dates(seen: Leaf, birthdays: Birthdays) {
  source = Source.birthdays(birthdays)
  if source == seen.poem.source { return }
  commit_to(seen, :redate(birthdays))
  misfits = seen.poem.misfits(source)
  move_to(misfits.first_where(at => at < @draft.slots.size))

  // Enter sends the form even while its warning is scrolled out of sight.
  if not misfits.is_empty() {
    toasts.show("Took out {misfits.size.with_noun("word", "words")} that didn't fit the new dates.")
  }
}

// `seen` is the poem that a dialog was opened on. Another tab may have changed or deleted it since,
// and the change mustn't be written over what has taken its place.
fn commit_to(seen: Leaf, change: Change) {
  @leaf = seen
  commit(0, change)
}

fn commit(at: Int, change: Change) {
  changed = changes.apply(@draft, at, change)
  if changed == @draft { return }
  @history.record(@draft)
  sliding.show_change(@draft, changed, at, change)
  save(changed)
}

fn save(poem: Poem) {
  seen = @leaf
  @leaf = @saved.change(it => it.save(seen, poem))
  if @leaf.id != seen.id { tell_of_both_versions() }
  recover_from_failure()
}

fn tell_of_both_versions() {
  toasts.show("Another tab had changed this poem, so both versions are in My poems.")
}

// This has to follow every change to the notebook. After a failed save, the slot refuses to save
// over what another tab stores, so the two have to be merged.
fn recover_from_failure() {
  earlier = @stored_at_failure.take()
  if not @saved.has_failed { return }
  text = Storage.get(:unsent, "notebook") else Storage.get(:local, "notebook")
  stored = text.map(it => notebook.read_saved(it)) else Notebook()
  if earlier is some(base) {
    id = @leaf.id
    @saved.set(notebook.merge(base, @saved.value, stored, id))
    @leaf.id = @saved.value.last_used
    if @leaf.id != id and base.open_at(id).id == id { tell_of_both_versions() }
    turn_to(@leaf.id)
  }

  if @saved.has_failed { @stored_at_failure = stored }
}

pub fn step_back() {
  var earlier = copy @draft
  if @history.undo(edit earlier) { save(earlier) }
  move_to(none)
}

pub fn step_forward() {
  var later = copy @draft
  if @history.redo(edit later) { save(later) }
  move_to(none)
}

pub fn begin_poem(source: Source) {
  blank = Poem(source)
  if blank == @draft { return }

  // The opening poem isn't saved until it's changed or put away.
  if @leaves.is_empty() { save(@draft) }
  open_poem(@saved.change(it => it.add(blank)))
}

pub fn open_poem(id: Int) {
  @saved.change(it => it.bookmark(id))
  turn_to(id)
  recover_from_failure()
}

pub fn delete_poem(id: Int) {
  @saved.change(it => it.remove(id))
  turn_to(@leaf.id)
  recover_from_failure()
}

// Undo is cleared for another poem, or one that another tab has changed, since it would erase that.
fn turn_to(id: Int) {
  newest = @saved.value.open_at(id)
  if newest == @leaf { return }
  @leaf = newest
  @history.clear()
  move_to(none)
}
