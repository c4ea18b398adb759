// The words that could come next, with a row for each part of speech, and one for dead ends.
import random
import ./choice { Choice }
import ./desk
import ./kinds { Use }
import ./tips { Tips }
import ./typing
import ./verdict
import ./words { Letters, Part, Word }

live suggested = mixed(desk.advised.suggested.filter(word => matches_search(word)))
live parts = Part.all.filter(part => @suggested.any(word => word.part() == part))

// A word that can't even follow the last one is no temptation, so only a search shows it.
live tempting =
  desk.advised.dead_ends.filter(it => it.stuck_at > desk.cursor or not typing.first_word.is_empty())

live dead_ends = mixed(@tempting.map(it => it.word).filter(word => matches_search(word)))

pub view Tray() {
  <div class="tray" role="group" aria-label="Words to choose from" id="tray" tabindex="-1">
    <div key={desk.cursor}>
      for part in @parts {
        <Row
          title={part.label}
          offered={@suggested.filter(word => word.part() == part)}
          lines={if @parts.size > 3 { 1 } else { 2 }}
        />
      }
      if @suggested.is_empty() { <WayOut/> }
      if not @dead_ends.is_empty() {
        <Row title="Dead ends" offered={@dead_ends} lines={1} is_dead_end={true}/>
      }
    </div>
    if desk.draft.slots.size < 6 { <Tips/> }
  </div>
}

// What to do when there's no word to suggest.
view WayOut() {
  if desk.is_full {
    <p class="note">"Your poem has filled the spiral. You can still click a word to change it."</p>
  } else if typing.entered is some(:unlisted(text)) {
    <p class="note">"“{text}” isn't in the list, but it fits. What kind of word is it?"</p>
    <Uses text={text}/>
  } else if typing.entered is some(:listed(word)) {
    <p class="note">"As it's listed, “{word.text}” is a dead end. Do you mean it another way?"</p>
    <Uses text={word.text}/>
  } else if not typing.first_word.is_empty() {
    <p class="note">
      "No suggestion begins like that. Any word of the right length can be typed in."
    </p>
  } else if desk.judged is :whole and desk.is_at_end {
    <button class="primary only-way" on.click={desk.toggle_stop()}>"End the sentence here"</button>
  } else {
    <p class="note">"No word here would let this sentence be finished."</p>
  }
}

view Uses(text: Letters) {
  live noun = typing.with_chosen_article(Use.noun.applied_to(text))
  live article = if @noun.kind.takes_an { "an" } else { "a" }
  live other_article = if @noun.kind.takes_an { "a" } else { "an" }

  <p class="note article">
    <span>"Would you say " <strong aria-live="polite">"{@article} {@noun.text}"</strong>"?"</span>
    <button class="small" on.click={typing.switch_article()}>"Switch to “{@other_article}”"</button>
  </p>
  <div class="uses">
    for use in Use.all {
      word = typing.with_chosen_article(use.applied_to(text))
      <div class="use">
        <Choice
          word={word}
          is_dead_end={verdict.is_dead_end(desk.draft, desk.cursor, word)}
          aria-label="{word.text} as {kinds.hint(use.tag)}"
        />
        <small>{kinds.hint(use.tag)}</small>
      </div>
    }
  </div>
}

fn matches_search(word: Word) -> Bool {
  word.text.lower_ascii().starts_with(typing.first_word.lower_ascii())
}

task scroll_to_top {
  restart on desk.cursor

  Window.scroll("tray", 0, 0)
}

// Shuffles the words, so that a short row isn't always the start of the alphabet.
fn mixed(take offered: List<Word>) -> List<Word> {
  var rng = random.new(desk.seed + desk.cursor)
  rng.shuffle(edit offered)
  offered
}

// These are rough, and in letters. They're how much a line of the tray holds in a wide window, and
// how much a block takes besides its word, for its padding and the gap after it.
const line_width = 64
const block_margin = 3

// At first a row shows about as many words as fill its lines. Opened, it has them all, in order.
view Row(title: Str, offered: [Word], lines: Int, is_dead_end: Bool = false) {
  var is_open = false
  live room = lines * line_width / ((offered.first()?.text.size else 1) + block_margin)
  live shown = if @is_open or offered.size <= @room + 1 {
    offered.sorted_by(word => word.text.lower_ascii())
  } else {
    offered[..@room].sorted_by(word => word.text.lower_ascii())
  }

  <section class.dead-ends={is_dead_end}>
    <h3>{title}</h3>
    <div class="choices">
      for word in @shown key word { <Choice word={word} is_dead_end={is_dead_end}/> }
      hidden = offered.size - @shown.size
      if hidden > 0 {
        <button
          class="ghost small more"
          aria-label="{hidden} more {title.lower_ascii()}"
          on.click={@is_open = true}
        >
          "{hidden} more"
        </button>
      }
    </div>
  </section>
}
