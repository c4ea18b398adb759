// The field for typing words, which also narrows the tray. typed_line.stet has its states.
import ./desk
import ./entry { Entry }
import ./marks { Mark }
import ./typed_line { Edit, TypedLine }
import ./words { Word }

var typed = TypedLine()

pub live first_word = @typed.word()

// How long that word has to be, or none if the poem is full.
live letters: Int? = if desk.is_full { none } else { desk.draft.source.letters(desk.cursor) }

pub live entered: Entry? = if @first_word.is_empty() or desk.is_full {
  none
} else {
  entry.read_entry(@first_word, desk.draft, desk.cursor)
}

pub live complaint: Text? = match @entered {
  some(:not_letters) => "A word can only have the letters A to Z."
  some(:wrong_length(count)) if @typed.is_waiting() or is_too_long(count) =>
    "“{@first_word}” has {count.with_noun("letter", "letters")}, so it doesn't fit here."
  else => none
}

fn is_too_long(count: Int) -> Bool { @letters is some(letters) and count > letters }

pub fn switch_article() {
  desk.consider(none)
  @typed.switch_article()
}

// Gives a reading of the word in the field the article that's shown for it.
pub fn with_chosen_article(take word: Word) -> Word {
  if @typed.is_article_switched { word.with_other_article() } else { word }
}

// Moves all that's ready from the field to the poem, up to the first word that can't be placed.
fn take_in() {
  desk.consider(none)
  while @typed.ready() is some(next) {
    match next {
      :word => if @entered is some(:listed(word)) {
        desk.place_typed(with_chosen_article(word))
        @typed.pass_word()
      } else {
        @typed.hold()
      }
      :separator(mark) => {
        if mark is some(it) { put_mark(it) }
        @typed.pass_separator()
      }
    }
  }
}

fn put_mark(mark: Mark) {
  if @typed.is_begun { desk.mark_just_placed(mark) } else { desk.mark_selected(mark) }
}

fn retype(text: Str, event: TextEvent) {
  // A phone's keyboard reports all of the word that it's composing, even after a Backspace.
  is_deletion = event.is_composing and typed_line.only_deletes(@typed.text(), text)
  inserted = if is_deletion { "" } else { event.text }
  @typed.retype(Edit { text, inserted, at: (event.selection?.1 else 0) - inserted.size })
  take_in()
}

// Drops the typed word once one has been chosen for it from the tray, and goes on with the rest.
pub fn skip_word() {
  @typed.pass_word()
  take_in()
}

fn send() {
  @typed.send(@letters)
  take_in()
}

fn clear() {
  desk.consider(none)
  @typed.clear()
}

pub view WordField() {
  <form class.refused={@typed.is_waiting()} on.submit={send()}>
    <input
      aria-label="Type a word"
      placeholder="Type or search for a word"
      autocomplete="off"
      autocapitalize="none"
      spellcheck="false"
      value={@typed.text()}
      on.input={retype(value, event)}
      on.keydown={
        if event.key == "Escape" { clear() }

        // A key that's held down to clear the field mustn't go on to eat the poem.
        if event.key == "Backspace" and @typed.text().is_empty() and not event.repeat {
          desk.take_out()
        }
      }
    />
  </form>
}
