// The sheet of paper that gets printed, and the buttons for taking a poem away.
import browser
import icons { Icon }
import widgets/toasts
import ./desk
import ./spiral { Spiral }
import ./verse

live lines = verse.lines(desk.draft)
live word_count = desk.draft.word_count()

// Only a poem that's longer than a sonnet may give up its lines to stay on one sheet.
live runs_on = @lines.count(line => not line.is_empty()) > 14 or @word_count > 100

pub view Sheet() {
  <section class="result" aria-label="The printable spiral">
    <figure class="paper" tabindex="0">
      <Spiral poem={desk.draft}/>
      <figcaption>
        <div
          class="verse"
          class.long={@lines.size > 6 or desk.draft.slots.size > 50}
          class.dense={@runs_on or desk.draft.slots.size > 100}
          class.run-on={@runs_on}
        >
          for i, line in @lines key i {
            if line.is_empty() { continue }
            if i > 0 and @runs_on { <span class="slash">" / "</span> }
            <p class.new-stanza={i > 0 and @lines[i - 1].is_empty()}>{line}</p>
          }
        </div>
        <p class="colophon">{verse.colophon(desk.draft)}</p>
      </figcaption>
    </figure>
    <div class="take-away">
      <button disabled={@word_count == 0} on.click={Window.print()}>
        <Icon name={icons.printer}/>"Print"
      </button>
      <button disabled={@word_count == 0} on.click={save_picture()}>
        <Icon name={icons.download}/>"Save SVG"
      </button>
      <button disabled={@word_count == 0} on.click={copy_text()}>
        <Icon name={icons.clipboard}/>"Copy text"
      </button>
    </div>
  </section>
}

fn save_picture() {
  drawing = document.query_selector("#spiral") else return
  Files.download(File([XMLSerializer().serialize_to_string(drawing)], "poem-spiral.svg"))
}

action copy_text() {
  skip if running

  if await Clipboard.write(@lines.join("\n")) {
    toasts.show("Copied the poem.")
  } else {
    toasts.show("This browser wouldn't copy the poem.", kind: :error)
  }
}
