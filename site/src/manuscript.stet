// The text in the box, cut into a piece for each place, and what stops it from being a poem.
import ./digits { Source, max_words }
import ./marks { Mark, Spacing }
import ./words { Letters }

// The text for one place: a word or a gap, and what comes after it. A gap has no text. `strays` are
// the marks that come next and have no word of their own.
pub data Piece { text: Text, mark: Mark? = none, strays: Text = "", spacing: Spacing = :space }

// These strays come before the first piece.
pub data Manuscript { strays: Text = "", pieces: List<Piece> = [] }

// Any text can be read, so that the box can show what's wrong with it.
pub fn read(text: Str) -> Manuscript {
  var found = Manuscript {}, previous: Char = ' ', new_lines = 0
  for character in text.chars {
    if is_line_end(character) {
      if previous != '\r' or character != '\n' { new_lines += 1 }
    } else if marks.plain(character) is some(mark) {
      found.add_mark(mark, is_on_new_line: new_lines > 0)
    } else if not character.is_space() {
      if not are_joined(previous, character) { found.begin_piece(new_lines) }
      if character != '_' {
        found.pieces[found.pieces.size - 1].text.push_char(character)
      }

      new_lines = 0
    }

    previous = character
  }

  while found.pieces.last() is some(last) and last.text.is_empty() and last.strays.is_empty() {
    _ = found.pieces.pop()
  }

  if not found.pieces.is_empty() { found.pieces[found.pieces.size - 1].spacing = :space }
  found
}

// Word processors end lines with some of these.
fn is_line_end(character: Char) -> Bool {
  character is '\n'..='\r' | '\u{85}' | '\u{2028}' | '\u{2029}'
}

// Whether a character of a word or a gap carries on the one before it.
fn are_joined(previous: Char, character: Char) -> Bool {
  not previous.is_space()
    and marks.plain(previous) is none
    and (previous == '_') == (character == '_')
}

fn Manuscript.begin_piece(edit self, new_lines: Int) {
  if new_lines > 0 and not @pieces.is_empty() {
    @pieces[@pieces.size - 1].spacing = if new_lines == 1 { :line } else { :stanza }
  }

  @pieces.push(Piece { text: "" })
}

fn Manuscript.add_mark(edit self, mark: Mark, is_on_new_line: Bool = false) {
  if @pieces.is_empty() { return @strays.add(mark.text) }
  edit last = @pieces[@pieces.size - 1]
  if last.mark is none and not is_on_new_line {
    last.mark = mark
  } else {
    last.strays.add(mark.text)
  }
}

// Whether this is a gap, or a word that can stand on that digit.
pub fn Piece.fits(self, source: Source, at: Size) -> Bool {
  at < max_words
    and (@text.is_empty() or (Letters.of(@text) is not none and @text.size == source.letters(at)))
}

pub spec fn is_usable(manuscript: Manuscript, source: Source) -> Bool {
  manuscript.strays.is_empty()
    and every at, piece in manuscript.pieces { piece.fits(source, at) and piece.strays.is_empty() }
}

// Explains the first thing that stops the text from being used.
pub fn Manuscript.problem(self, source: Source) -> Text? {
  claim (result is none) == is_usable(self, source)

  if not @strays.is_empty() {
    return "The “{@strays[..1]}” before word 1 has no word of its own."
  }

  for at, piece in @pieces {
    if piece.problem(source, at) is some(problem) { return problem }
  }

  none
}

fn Piece.problem(self, source: Source, at: Size) -> Text? {
  claim (result is none) == (@fits(source, at) and @strays.is_empty())

  if at >= max_words {
    return "Word {at + 1} is one too many. A poem has {max_words} places."
  }

  if not @text.is_empty() and Letters.of(@text) is none {
    return "Word {at + 1}, “{@text}”, can only have the letters A to Z, and one of , ; : . ! ? after it."
  }

  if not @fits(source, at) {
    letters = @text.size.with_noun("letter", "letters")
    return "Word {at + 1}, “{@text}”, has {letters} and needs {source.letters(at)}."
  }

  if @strays.is_empty() { return none }
  "The “{@strays[..1]}” after word {at + 1} has no word of its own."
}
