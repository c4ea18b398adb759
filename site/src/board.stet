// The rails that the poem's blocks sit on, with a digit over each place.
import icons { Icon }
import ./desk
import ./digits { max_words }
import ./kinds
import ./sliding
import ./sound
import ./words { Word }

const places_ahead = 26

task follow_cursor {
  restart on desk.cursor

  await next_draw()
  Window.scroll_into_view("place-{min(desk.cursor, max_words - 1)}")
}

pub view Board() {
  <ol class="board" aria-label="Your poem">
    for at in 0..min(desk.draft.slots.size + places_ahead, max_words) { <RailSection at={at}/> }
  </ol>
}

// A place is as wide as its digit, whatever is in it, so the poem never moves under an edit.
view RailSection(at: Int) {
  live letters = desk.draft.source.letters(at)
  live is_stuck = desk.stuck_places.has(at)

  <li
    id="place-{at}"
    class="place"
    class.stuck={@is_stuck}
    class.current={at == desk.cursor}
    style.--letters={@letters}
  >
    <span class="digit">"{desk.draft.source.digit(at)}"</span>
    if desk.draft.word_at(at) is some(word) {
      <Block key={word} at={at} word={word}/>
    } else {
      <Socket at={at} letters={@letters}/>
    }
    if desk.draft.word_at(at) is some(word) and kinds.is_guessed(word) {
      <span class="guessed" role="img" aria-label="Its kind is guessed">
        <Icon name={icons.circle_question_mark}/>
      </span>
    }
    if @is_stuck {
      <span class="barrier" role="img" aria-label="Dead end"><Icon name={icons.x}/></span>
    }
    if desk.draft.has_stop(at) {
      <span class="stop" role="img" aria-label="Sentence ends">"."</span>
    }
  </li>
}

view Block(at: Int, word: Word) {
  var turn = sliding.arriving.find(at)

  <button
    class="plain block"
    class.arriving={@turn is not none}
    class.struck={sliding.struck == at}
    style.--paint={word.part().paint}
    style.--delay="{F64(@turn else 0) * sound.time_between_blocks}s"
    aria-label="Word {at + 1}: {word.text}"
    aria-pressed={at == desk.cursor}
    on.click={desk.pick(at)}
  >
    {word.text}
  </button>
}

view Socket(at: Int, letters: Int) {
  <button
    class="plain socket"
    aria-label="Word {at + 1}: a space for {letters.with_noun("letter", "letters")}"
    tabindex={if at <= desk.draft.slots.size { 0 } else { -1 }}
    on.click={desk.pick(at)}
  >
    if desk.foreseen.word_at(at) is some(word) {
      <span class="foreseen" style.--paint={word.part().paint}>{word.text}</span>
    }
  </button>
}
