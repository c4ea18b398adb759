// The buttons between the board and the tray.
import icons { Icon }
import ./box { TextBox }
import ./desk
import ./typing { WordField }

pub view Controls() {
  var is_box_open = false
  live has_stop = desk.draft.has_stop(desk.selected)
  live can_finish = match desk.judged {
    :unbegun | :unfinished => true
    :whole => desk.is_at_end
    :no_room | :stuck(_) => false
  }

  <div class="controls">
    <WordField/>
    <button
      class="full-stop"
      class.primary={desk.judged is :whole and desk.is_at_end}
      disabled={desk.draft.slots.is_empty()}
      on.click={desk.toggle_stop()}
    >
      if @has_stop { "Remove full stop" } else { "Full stop" }
    </button>
    <button disabled={desk.draft.word_at(desk.selected) is none} on.click={desk.take_out()}>
      <Icon name={icons.delete}/>"Take out"
    </button>
    <button disabled={not @can_finish} on.click={desk.finish_sentence()}>
      <Icon name={icons.sparkles}/>"Surprise me"
    </button>
    <button on.click={@is_box_open = true}>"Edit as text"</button>
    <div class="history">
      <button
        class="ghost icon"
        aria-label="Undo"
        data-tip="Undo"
        disabled={not desk.history.can_undo()}
        on.click={desk.step_back()}
      >
        <Icon name={icons.undo_2}/>
      </button>
      <button
        class="ghost icon"
        aria-label="Redo"
        data-tip="Redo"
        disabled={not desk.history.can_redo()}
        on.click={desk.step_forward()}
      >
        <Icon name={icons.redo_2}/>
      </button>
    </div>
  </div>
  if @is_box_open { <TextBox on.close={@is_box_open = false}/> }
}
