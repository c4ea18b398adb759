// The field for typing words, which also narrows the tray.
import ./desk
import ./entry { Entry }

var typed = ""

// Whether the word in the field was sent, and wasn't placed.
var was_refused = false

pub live first_word = entry.first_piece(@typed)?.text else @typed

pub live entered: Entry? = if @first_word.is_empty() or desk.is_full {
  none
} else {
  entry.read_entry(@first_word, desk.draft, desk.cursor)
}

pub live complaint: Text? = match @entered {
  some(:not_letters) => "A word can only have the letters A to Z."
  some(:wrong_length(count)) if @was_refused or count > desk.draft.source.letters(desk.cursor) =>
    "“{@first_word}” has {count.with_noun("letter", "letters")}, so it doesn't fit here."
  else => none
}

// Places each word that's been typed in full, and stops at the first one that can't be placed.
fn take_in(text: Str) {
  desk.consider(none)
  @typed = text
  @was_refused = false
  while entry.first_piece(@typed) is some(piece) {
    if @entered is some(:listed(word)) {
      desk.place_typed(word)
    } else if not piece.text.is_empty() {
      @was_refused = true
      return
    }

    if piece.has_stop { desk.stop_after_latest() }
    @typed = piece.rest
  }
}

// While a refused word is being replaced, what follows it has to wait, or it would take its digit.
fn retype(text: Str) {
  is_rubbed_out = @was_refused and entry.first_piece(text)?.text == "" and not text.is_blank()
  if is_rubbed_out { @typed = text } else { take_in(text) }
}

// Drops the typed word once one has been chosen for it from the tray, and goes on with the rest.
pub fn skip_word() {
  piece = entry.first_piece(@typed) else return take_in("")
  if piece.has_stop { desk.stop_after_latest() }
  take_in(piece.rest)
}

fn send() {
  take_in("{@typed} ")
  @typed = @typed.trim()
}

pub view WordField() {
  <form class.refused={@was_refused} on.submit={send()}>
    <input
      aria-label="Type a word"
      placeholder="Type or search for a word"
      autocomplete="off"
      autocapitalize="none"
      spellcheck="false"
      value={@typed}
      on.input={retype(value)}
      on.keydown={
        if event.key == "Escape" { take_in("") }

        // A key that's held down to clear the field mustn't go on to eat the poem.
        if event.key == "Backspace" and @typed.is_empty() and not event.repeat { desk.lift() }
      }
    />
  </form>
}
