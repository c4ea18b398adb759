// The new blocks that slide along the rails, and the one that they run into.
import ./changes { Change }
import ./digits { Length }
import ./poem { Poem }
import ./sound

// This many blocks slide in within two seconds.
const most_sliding = 10

// The places whose blocks are sliding in together, in the order that they arrive.
pub var arriving: List<Int> = []

// The place whose block is jolted by the word that has just been put next to it.
pub var struck: Int? = none

pub fn strike(at: Int) { @struck = at }

pub fn settle() { @struck = none }

// Slides in the blocks that a change at `at` has brought.
pub fn show_change(before: Poem, after: Poem, at: Int, change: Change) {
  if is_instant(before, after, change) { return }
  for other, slot in after.slots {
    // A word that has only been reread doesn't slide in again.
    is_new = before.word_at(other) is none or (other == at and change is :choose(_) | :type_in(_))
    if is_new and slot.word != before.word_at(other) {
      slide_in(other, after.source.letters(other))
    }
  }
}

// The blocks of a whole text, or of a long surprise, would take up to a minute to slide in.
fn is_instant(before: Poem, after: Poem, change: Change) -> Bool {
  change is :rewrite(_)
    or (change is :surprise(_) and after.word_count() - before.word_count() > most_sliding)
}

action slide_in(at: Int, letters: Length) {
  restart if running

  sound.clack(letters, @arriving.size)
  @arriving.push(at)
  await next_draw()
  @arriving.clear()
}
