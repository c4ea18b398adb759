// One block in the tray, which can be clicked, or dragged to the board.
import icons { Icon }
import page
import extra/sortable/dragging
import ./desk
import ./typing
import ./words { Word }

var held: Word? = none

// A drag that ends where it began is followed by a click, which mustn't place the word.
var was_dragged = false

live drag = dragging.drag<Word>(
  on.lift: pick_up(value),
  on.follow: desk.consider(@held),
  on.drop: put_down(),
  on.cancel: let_go(),
)

task cancel_on_escape {
  run while @held is not none

  await Window.wait_for_key("Escape")
  @drag.stop()
  let_go()
}

pub view Choice(word: Word, is_dead_end: Bool, ...button) {
  <button
    class="plain choice {if is_dead_end { "dead-end" } else { "block" }}"
    style.--paint={word.part().paint}
    on.click={click(word, event)}
    on.pointerdown={
      @was_dragged = false
      @drag.begin(word, event.handle)
    }
    on.touchmove={if @drag.is_lifted { event.prevent_default() }}
    on.pointerenter={desk.consider(word)}
    on.pointerleave={desk.consider(none)}
    on.focus={desk.consider(word)}
    on.blur={desk.consider(none)}
    ...
  >
    {word.text}
    if is_dead_end { <Icon name={icons.x}/> }
  </button>
}

pub view HeldBlock() {
  word = @held else return

  <div
    class="choice block held"
    style.--paint={word.part().paint}
    style.left="{@drag.pointer.x}px"
    style.top="{@drag.pointer.y}px"
  >
    {word.text}
  </div>
}

// A key's click has a count of 0. The second half of a double click is ignored, since it would
// land on a word that nobody had seen.
fn click(word: Word, event: PointerEvent) {
  if event.click_count == 0 or (event.click_count == 1 and not @was_dragged) { choose(word) }
}

fn pick_up(word: Word) {
  @held = word
  @was_dragged = true
}

// Wherever a block lands on the board, it slides to the lit place.
fn put_down() {
  pointer = page.Rect { x: @drag.pointer.x, y: @drag.pointer.y, width: 1.0, height: 1.0 }
  if @held is some(word) and page.rect(".board") is some(board) and board.overlaps(pointer) {
    choose(word)
  }

  let_go()
}

fn let_go() {
  @held = none
  desk.consider(none)
}

fn choose(word: Word) {
  desk.place(word)
  typing.skip_word()
}
