// The words that could come next, with a row for each part of speech.
import ./desk
import ./words { Part, Word }

const words_in_row = 12

pub view Tray() {
  <div class="tray" role="group" aria-label="Words to choose from" tabindex="-1">
    for part in Part.all {
      offered = desk.advised.suggested.filter(word => word.part() == part)
      if not offered.is_empty() {
        <Row key={desk.cursor} title={part.label} offered={offered}/>
      }
    }
  </div>
}

view Row(title: Str, offered: [Word]) {
  var shows_all = false
  live hidden = if @shows_all { 0 } else { max(offered.size - words_in_row, 0) }

  <section>
    <h3>{title}</h3>
    <div class="choices">
      for word in offered[..offered.size - @hidden] key word { <Choice word={word}/> }
      if @hidden > 0 {
        <button
          class="ghost small"
          aria-label="{@hidden} more {title.lower_ascii()}"
          on.click={@shows_all = true}
        >
          "{@hidden} more"
        </button>
      }
    </div>
  </section>
}

view Choice(word: Word) {
  <button class="plain choice block" style.--paint={word.part().paint} on.click={desk.place(word)}>
    {word.text}
  </button>
}
