// The rails that the poem's blocks sit on, with a digit over each place.
import ./desk
import ./digits { max_words }

const places_ahead = 26

task follow_cursor {
  restart on desk.cursor

  await next_draw()
  Window.scroll_into_view("place-{min(desk.cursor, max_words - 1)}")
}

pub view Board() {
  <ol class="board" aria-label="Your poem">
    for at in 0..min(desk.draft.slots.size + places_ahead, max_words) { <Place at={at}/> }
  </ol>
}

// A place is as wide as its digit, whatever is in it, so the poem never moves under an edit.
view Place(at: Int) {
  live letters = desk.draft.source.letters(at)

  <li id="place-{at}" class="place" class.current={at == desk.cursor} style.--letters={@letters}>
    <span class="digit">"{desk.draft.source.digit(at)}"</span>
    if desk.draft.word_at(at) is some(word) {
      <span key={word.text} class="block" style.--paint={word.part().paint}>{word.text}</span>
    } else {
      <span class="socket"></span>
    }
  </li>
}
