// The field for typing words, which also narrows the tray.
import ./desk
import ./entry { Entry }
import ./words { Word }

var typed = ""

// The word at the start of the field that was sent and wasn't placed, or what has been made of it
// since. The rest of the field waits, or it would take that word's digit.
var refused: Text? = none
live was_refused = @refused is not none

// Whether a word of the line in the field has been placed. A mark later in that line goes with it.
var is_line_begun = false

// Whether the writer has overruled the guess at that word's article.
var is_article_switched = false

pub live first_word = @refused else entry.first_word(@typed)
live rest_of_line: Text = @typed[@first_word.size..]

pub live entered: Entry? = if @first_word.is_empty() or desk.is_full {
  none
} else {
  entry.read_entry(@first_word, desk.draft, desk.cursor)
}

pub live complaint: Text? = match @entered {
  some(:not_letters) => "A word can only have the letters A to Z."
  some(:wrong_length(count)) if @was_refused or count > desk.draft.source.letters(desk.cursor) =>
    "“{@first_word}” has {count.with_noun("letter", "letters")}, so it doesn't fit here."
  else => none
}

pub fn switch_article() {
  desk.consider(none)
  @is_article_switched = not @is_article_switched
}

// Gives a reading of the word in the field the article that's shown for it.
pub fn with_chosen_article(take word: Word) -> Word {
  if @is_article_switched { word.with_other_article() } else { word }
}

// Places each word that's been typed in full, and stops at the first one that can't be placed.
fn take_in(text: Str) {
  desk.consider(none)
  @typed = text
  @refused = none
  while entry.first_piece(@typed) is some(piece) {
    if @entered is some(:listed(word)) {
      desk.place_typed(with_chosen_article(word))
      @is_article_switched = false
      @is_line_begun = true
    } else if not piece.text.is_empty() {
      @refused = piece.text
      return
    }

    if piece.mark is some(mark) {
      if @is_line_begun { desk.mark_latest(mark) } else { desk.mark_selected(mark) }
    }

    @typed = piece.rest
  }
}

fn hear_edit(text: Str, event: TextEvent) {
  // A phone's keyboard reports all of the word that it's composing, even after a Backspace.
  inserted = if event.is_composing and entry.only_deletes(@typed, text) { "" } else { event.text }
  retype(text, inserted, (event.selection?.1 else 0) - inserted.size)
}

// `inserted` is what this edit has typed or pasted, and `at` is where that begins.
fn retype(text: Str, inserted: Str, at: Int) {
  was = @first_word
  word = if @was_refused {
    entry.replacement(was, @typed, text, inserted)
  } else {
    entry.first_word(text)
  }

  if word != was { @is_article_switched = false }
  if @typed.is_empty() or inserted == text { @is_line_begun = false }

  // A replacement is ready once the writer has typed one, and it no longer runs into the next word.
  // What a deletion leaves isn't one, even if it would fit.
  is_typed = not inserted.is_empty() and at <= word.size
  is_ready = is_typed and not word.is_empty() and word == entry.first_word(text)
  has_line_to_hold = @was_refused and word != text and not text.is_blank()
  if is_ready or not has_line_to_hold { return take_in(text) }
  desk.consider(none)
  @typed = text
  @refused = word
}

// Drops the typed word once one has been chosen for it from the tray, and goes on with the rest.
pub fn skip_word() {
  @is_article_switched = false
  @is_line_begun = true
  take_in(@rest_of_line)
}

// A word that runs into the next is sent apart from it, unless the two make one word that fits.
fn send() {
  joined = entry.first_word(@typed)
  is_apart = joined != @first_word
    and (desk.is_full or joined.size != desk.draft.source.letters(desk.cursor))
  take_in(if is_apart { "{@first_word} {@rest_of_line} " } else { "{@typed} " })
  @typed = @typed.trim()
  if @was_refused { @refused = entry.first_word(@typed) }
}

pub view WordField() {
  <form class.refused={@was_refused} on.submit={send()}>
    <input
      aria-label="Type a word"
      placeholder="Type or search for a word"
      autocomplete="off"
      autocapitalize="none"
      spellcheck="false"
      value={@typed}
      on.input={hear_edit(value, event)}
      on.keydown={
        if event.key == "Escape" { retype("", "", 0) }

        // A key that's held down to clear the field mustn't go on to eat the poem.
        if event.key == "Backspace" and @typed.is_empty() and not event.repeat { desk.lift() }
      }
    />
  </form>
}
