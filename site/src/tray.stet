// The words that could come next, with a row for each part of speech, and one for dead ends.
import icons { Icon }
import random
import ./desk
import ./words { Part, Word }

pub view Tray() {
  live suggested = mixed(desk.advised.suggested)
  live parts = Part.all.filter(part => @suggested.any(word => word.part() == part))

  // A word that can't even follow the last one is no temptation, so it's left out.
  live dead_ends =
    mixed(desk.advised.dead_ends.filter(it => it.stuck_at > desk.cursor).map(it => it.word))

  <div class="tray" role="group" aria-label="Words to choose from" id="tray" tabindex="-1">
    <div key={desk.cursor}>
      if desk.judged is :whole and @suggested.is_empty() and desk.is_at_end {
        <button class="primary only-way" on.click={desk.toggle_stop()}>
          "End the sentence here"
        </button>
      }
      for part in @parts {
        <Row
          title={part.label}
          offered={@suggested.filter(word => word.part() == part)}
          lines={if @parts.size > 3 { 1 } else { 2 }}
        />
      }
      if not @dead_ends.is_empty() {
        <Row title="Dead ends" offered={@dead_ends} lines={1} is_dead_end={true}/>
      }
    </div>
  </div>
}

task scroll_to_top {
  restart on desk.cursor

  Window.scroll("tray", 0, 0)
}

// Shuffles the words, so that a short row isn't always the start of the alphabet.
fn mixed(take offered: List<Word>) -> List<Word> {
  var rng = random.new(desk.seed + desk.cursor)
  rng.shuffle(edit offered)
  offered
}

// At first a row shows about as many words as fill its lines. Opened, it has them all, in order.
view Row(title: Str, offered: [Word], lines: Int, is_dead_end: Bool = false) {
  var is_open = false
  live room = lines * 64 / ((offered.first()?.text.size else 1) + 3)
  live shown = if @is_open or offered.size <= @room + 1 {
    offered.sorted_by(word => word.text.lower_ascii())
  } else {
    offered[..@room].sorted_by(word => word.text.lower_ascii())
  }

  <section class.dead-ends={is_dead_end}>
    <h3>{title}</h3>
    <div class="choices">
      for word in @shown key word { <Choice word={word} is_dead_end={is_dead_end}/> }
      hidden = offered.size - @shown.size
      if hidden > 0 {
        <button
          class="ghost small more"
          aria-label="{hidden} more {title.lower_ascii()}"
          on.click={@is_open = true}
        >
          "{hidden} more"
        </button>
      }
    </div>
  </section>
}

view Choice(word: Word, is_dead_end: Bool) {
  <button
    class="plain choice {if is_dead_end { "dead-end" } else { "block" }}"
    style.--paint={word.part().paint}
    on.click={desk.place(word)}
    on.pointerenter={desk.consider(word)}
    on.pointerleave={desk.consider(none)}
    on.focus={desk.consider(word)}
    on.blur={desk.consider(none)}
  >
    {word.text}
    if is_dead_end { <Icon name={icons.x}/> }
  </button>
}
