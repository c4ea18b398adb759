// The line of text in the word field, and all that moves it from one state to another.
import ./marks { Mark }

const separators = ascii_set(" ,;:.!?")

// A line moves between its states by these methods:
//
//   send       Enter is pressed            typing or waiting -> sent
//   hold       the word is refused         typing or sent -> waiting
//   pass_word  a word is placed or chosen  waiting -> typing, and sent -> typing at the line's end
//   retype     the text is edited          waiting -> typing, if `ends_wait` says so
//   clear      Escape is pressed           any -> typing, with nothing typed
type State =
  // Each word is tried as soon as a space or a mark ends it.
  | typing(Text)
  // The last word is tried too, though nothing ends it. There's always some text left to try.
  | sent(Text)
  // `word` was refused, or is what has been made of it since. No word is tried, or the rest of the
  // line would take its digit.
  | waiting(word: Text, rest: Text)

pub type TypedLine {
  state: State = :typing(""),
  // Whether a word of this line has been placed. A mark later in the line then goes with that word.
  pub readonly is_begun: Bool = false,
  // Whether the writer has overruled the guess at the first word's article.
  pub readonly is_article_switched: Bool = false,
}

pub fn TypedLine.new() -> TypedLine { TypedLine {} }

pub fn TypedLine.is_waiting(self) -> Bool { @state is :waiting(_, _) }

pub fn TypedLine.text(self) -> Text {
  match @state {
    :typing(text) | :sent(text) => text
    :waiting(word, rest) => word + rest
  }
}

// The word that's meant for the place at the cursor.
pub fn TypedLine.word(self) -> Text {
  match @state {
    :typing(text) | :sent(text) => first_word(text)
    :waiting(word, _) => word
  }
}

// What's at the start of the line, if it's ready for the poem. A space is a separator with no mark.
pub type Ready = word | separator(Mark?)

pub fn TypedLine.ready(self) -> Ready? {
  match @state {
    :waiting(_, _) => none
    :typing(text) | :sent(text) => match text.bytes.find_in(separators) {
      some(0) => :separator(marks.typed(text[0]))
      some(_) => :word
      none => if @state is :sent(_) { :word } else { none }
    }
  }
}

// The line's word has been placed, or one from the tray has been placed instead.
pub fn TypedLine.pass_word(edit self) {
  @is_begun = true
  @is_article_switched = false
  @skip(@word().size)
}

pub fn TypedLine.pass_separator(edit self) { @skip(1) }

fn TypedLine.skip(edit self, count: Int) {
  rest: Text = @text()[count..]
  @state = if @state is :sent(_) and not rest.is_empty() { :sent(rest) } else { :typing(rest) }
}

// The line's word can't be placed. A line that was sent also loses the space at its ends.
pub fn TypedLine.hold(edit self) {
  text: Text = if @state is :sent(sent) { sent.trim() } else { @text() }
  @state = waiting_at(first_word(text), text)
}

fn waiting_at(word: Str, text: Str) -> State { :waiting(word, text[word.size..]) }

// `letters` is the length that's needed at the cursor, or none if the poem is full.
pub fn TypedLine.send(edit self, letters: Int?) {
  (word, text) = (@word(), @text())
  if text.is_empty() { return }

  // A waiting word that runs into the next is sent apart from it, unless the two make one that
  // fits.
  joined = first_word(text)
  is_apart = joined != word and joined.size != letters
  @state = :sent(if is_apart { "{word} {text[word.size..]}" } else { text })
}

pub fn TypedLine.clear(edit self) { self = TypedLine() }

pub fn TypedLine.switch_article(edit self) { @is_article_switched = not @is_article_switched }

// The field now holds `text`. `inserted` is what was typed or pasted, and `at` is where that
// begins.
pub data Edit { text: Text, inserted: Text, at: Int }

pub fn TypedLine.retype(edit self, change: Edit) {
  (before, after) = (@text(), change.text)
  word = match @state {
    :waiting(refused, _) => replacement(refused, before, after, change.inserted)
    :typing(_) | :sent(_) => first_word(after)
  }

  if word != @word() { @is_article_switched = false }

  // Typing into an empty field, or over all of it, starts another line.
  if before.is_empty() or change.inserted == after { @is_begun = false }
  @state = if @is_waiting() and not ends_wait(change, word) {
    waiting_at(word, after)
  } else {
    :typing(after)
  }
}

// `word` is what the edit has left in the refused word's place.
fn ends_wait(change: Edit, word: Str) -> Bool {
  // There's no line left to hold back.
  if word == change.text or change.text.is_blank() { return true }

  // What a deletion leaves isn't a replacement, even if it would fit. Typing further along the line
  // doesn't make it one.
  if change.inserted.is_empty() or change.at > word.size { return false }

  // A replacement is ready once it no longer runs into the next word.
  not word.is_empty() and word == first_word(change.text)
}

fn first_word(text: Str) -> Text { text[..text.bytes.find_in(separators) else text.size] }

// The field held `before`, which began with a refused word, and an edit has made it `after`. This
// gives what now stands in that word's place. The words that came after it are never part of that,
// even once there's no mark left between them.
fn replacement(refused: Str, before: Str, after: Str, inserted: Str) -> Text {
  require before.starts_with(refused)

  later = before.bytes.skip(refused.size, separators)
  end = if after.ends_with(before[later..]) {
    after.size - (before.size - later)
  } else if inserted.is_empty() {
    min(later, shared_start(before, after))
  } else if after.starts_with(before[..later]) and inserted != after {
    later
  } else {
    // The writer has typed over both the refused word and the next one.
    after.size
  }

  first_word(after.first_bytes(end))
}

// Whether `after` is `before` with at most one stretch taken out of it.
pub fn only_deletes(before: [u8], after: [u8]) -> Bool {
  after.size <= before.size and before.ends_with(after[shared_start(before, after)..])
}

fn shared_start(first: [u8], second: [u8]) -> Int {
  var count = 0
  while count < min(first.size, second.size) and first[count] == second[count] { count += 1 }
  count
}
