// The box for writing the whole poem as text.
import widgets/dialog
import ./desk
import ./digits { Source, max_words }
import ./manuscript { Piece }
import ./verse

pub view TextBox(on.close) {
  var seen = desk.poems.leaf
  live opened_with = verse.text(@seen.poem)
  var text = @opened_with
  live is_changed = @text != @opened_with
  live source = @seen.poem.source
  live found = manuscript.read(@text)
  live problem = @found.problem(@source)

  // The digits keep up with the writer in a poem that's longer than the box.
  action retype(typed: Text) {
    restart if running

    before = copy @found.pieces
    @text = typed
    var at = 0
    while at < min(@found.pieces.size - 1, max_words)
        and before.get(at)?.text == @found.pieces[at].text {
      at += 1
    }

    await next_draw()
    Window.scroll_into_view("tallied-{at}")
  }

  fn use_text() {
    desk.use_text(@seen, @text)
    on.close()
  }

  // Unlike a plain dialog, this doesn't lose the text to a click outside it. Without `closedby`,
  // a second Escape would close it for a moment, but not every browser knows that attribute.
  <dialog.AlertDialog
    class="box"
    aria-label="Your poem as text"
    closedby={if @is_changed { "none" } else { "closerequest" }}
    on.close={if not @is_changed { on.close() }}
  >
    <form on.submit={use_text()}>
      <h2>"Edit as text"</h2>
      <p class="muted">
        "Type or paste your poem. A word may have one mark after it, and _ leaves a gap."
      </p>
      <div class="sides">
        <textarea
          aria-label="Poem text"
          aria-describedby="box-remark"
          aria-invalid={@problem is not none}
          autocapitalize="none"
          autocorrect="off"
          spellcheck="false"
          autofocus
          value={@text}
          on.input={retype(value)}
        ></textarea>
        <div class="tally" role="group" aria-label="Each word with its digit" tabindex="0">
          if not @found.strays.is_empty() { <b class="stray">{@found.strays}</b> }
          for at, piece in @found.pieces[..min(@found.pieces.size, max_words + 1)] key at {
            <Tallied piece={piece} at={at} source={@source}/>
          }
          if @found.pieces.size > max_words + 1 {
            <b class="stray">"and {(@found.pieces.size - max_words - 1).with_commas()} more"</b>
          }
        </div>
      </div>
      <p id="box-remark" role="status" class.problem={@problem is not none}>
        {@problem else next_need(@source, @found.pieces.size)}
      </p>
      <footer>
        <p class="warning" aria-live="polite">
          if @is_changed { "Cancel drops your changes." }
        </p>
        <button type="button" on.click={on.close()}>"Cancel"</button>
        <button class="primary" disabled={@problem is not none}>"Use this text"</button>
      </footer>
    </form>
  </dialog.AlertDialog>
}

fn next_need(source: Source, at: Int) -> Text {
  if at == max_words { return "That's the last digit that fits on the sheet." }
  "Word {at + 1} would have {source.letters(at).with_noun("letter", "letters")}."
}

view Tallied(piece: Piece, at: Size, source: Source) {
  spelling = if piece.text.is_empty() { "_" } else { piece.text }

  <span id="tallied-{at}" class="tallied" class.misfit={not piece.fits(source, at)}>
    <small>
      if at < max_words { "{source.digit(at)}" } else { "–" }
    </small>
    <span>"{spelling}{piece.mark?.text else ""}"</span>
  </span>
  if not piece.strays.is_empty() { <b class="stray">{piece.strays}</b> }
  if piece.spacing is not :space {
    <span class="break" class.stanza={piece.spacing is :stanza}></span>
  }
}
