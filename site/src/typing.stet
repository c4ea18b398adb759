// The field for typing words, which also narrows the tray.
import ./desk
import ./entry { Entry }
import ./words { Word }

var typed = ""

// Whether the word in the field was sent, and wasn't placed.
var was_refused = false

// Whether the writer has overruled the guess at that word's article.
var is_article_switched = false

pub live first_word = entry.first_word(@typed)

pub live entered: Entry? = if @first_word.is_empty() or desk.is_full {
  none
} else {
  entry.read_entry(@first_word, desk.draft, desk.cursor)
}

pub live complaint: Text? = match @entered {
  some(:not_letters) => "A word can only have the letters A to Z."
  some(:wrong_length(count)) if @was_refused or count > desk.draft.source.letters(desk.cursor) =>
    "“{@first_word}” has {count.with_noun("letter", "letters")}, so it doesn't fit here."
  else => none
}

pub fn switch_article() {
  desk.consider(none)
  @is_article_switched = not @is_article_switched
}

// Gives a reading of the word in the field the article that's shown for it.
pub fn with_chosen_article(take word: Word) -> Word {
  if @is_article_switched { word.with_other_article() } else { word }
}

// Places each word that's been typed in full, and stops at the first one that can't be placed.
fn take_in(text: Str) {
  desk.consider(none)
  @typed = text
  @was_refused = false
  while entry.first_piece(@typed) is some(piece) {
    if @entered is some(:listed(word)) {
      desk.place_typed(with_chosen_article(word))
      @is_article_switched = false
    } else if not piece.text.is_empty() {
      @was_refused = true
      return
    }

    if piece.has_stop { desk.stop_after_latest() }
    @typed = piece.rest
  }
}

// While a refused word is being replaced, what follows it has to wait, or it would take its digit.
fn retype(text: Str) {
  is_rubbed_out = @was_refused and entry.first_piece(text)?.text == "" and not text.is_blank()
  if entry.first_word(text) != @first_word { @is_article_switched = false }
  if is_rubbed_out { @typed = text } else { take_in(text) }
}

// Drops the typed word once one has been chosen for it from the tray, and goes on with the rest.
pub fn skip_word() {
  @is_article_switched = false
  piece = entry.first_piece(@typed) else return take_in("")
  if piece.has_stop { desk.stop_after_latest() }
  take_in(piece.rest)
}

fn send() {
  take_in("{@typed} ")
  @typed = @typed.trim()
}

pub view WordField() {
  <form class.refused={@was_refused} on.submit={send()}>
    <input
      aria-label="Type a word"
      placeholder="Type or search for a word"
      autocomplete="off"
      autocapitalize="none"
      spellcheck="false"
      value={@typed}
      on.input={retype(value)}
      on.keydown={
        if event.key == "Escape" { retype("") }

        // A key that's held down to clear the field mustn't go on to eat the poem.
        if event.key == "Backspace" and @typed.is_empty() and not event.repeat { desk.lift() }
      }
    />
  </form>
}
