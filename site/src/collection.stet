// The header's buttons for starting a poem, changing its dates, and going back to an earlier one.
import browser
import icons { Icon }
import widgets/dialog
import ./birthdays { BirthdayDialog, ChangeDatesDialog }
import ./desk
import ./notebook { Leaf }
import ./verse

pub view Collection() {
  var is_choosing_birthdays = false
  var is_listing = false
  var redating: Leaf? = none

  <button class="ghost" on.click={desk.begin_poem(:pi)}><Icon name={icons.pi}/>"New poem"</button>
  <button class="ghost" on.click={@is_choosing_birthdays = true}>
    <Icon name={icons.cake}/>"Birthdays"
  </button>
  <button class="ghost" on.click={@is_listing = true}>
    <Icon name={icons.book_open}/>"My poems"
  </button>
  if desk.draft.source is :birthdays(_) {
    <button class="ghost" on.click={@redating = desk.poems.leaf}>
      <Icon name={icons.calendar}/>"Change dates"
    </button>
  }
  if @is_choosing_birthdays {
    <BirthdayDialog on.close={@is_choosing_birthdays = false}/>
  }
  if @redating is some(seen) and seen.poem.source is :birthdays(birthdays) {
    <ChangeDatesDialog seen={seen} birthdays={birthdays} on.close={@redating = none}/>
  }
  if @is_listing { <PoemList on.close={@is_listing = false}/> }
  <dialog.ConfirmDialog/>
}

view PoemList(on.close) {
  <dialog.Dialog aria-label="Saved poems" on.close={on.close()}>
    <div class="stack">
      <h2>"My poems"</h2>
      if desk.poems.has_unsaved_changes {
        <p>"Your latest changes couldn't be saved. Copy the text before you leave this page."</p>
      } else {
        <p class="muted">"Poems are saved in this browser as you write them."</p>
      }
      <ul class="list" tabindex="-1">
        for leaf in desk.poems.leaves.reversed() {
          <PoemRow leaf={leaf} on.open={on.close()}/>
        }
      </ul>
      if not desk.poems.unread.is_empty() {
        <p>"Some of what was saved couldn't be read, and has been set aside."</p>
        <button on.click={Files.download(File([desk.poems.unread.join("\n")], "unread-poems.txt"))}>
          <Icon name={icons.download}/>"Download it"
        </button>
      }
      <button on.click={on.close()}>"Close"</button>
    </div>
  </dialog.Dialog>
}

view PoemRow(leaf: Leaf, on.open) {
  live title = verse.lines(leaf.poem).first() else "An empty poem"

  <li>
    <button
      class="plain open"
      on.click={
        desk.open_poem(leaf.id)
        on.open()
      }
    >
      <span>{@title}</span>
      <small class="muted">{verse.colophon(leaf.poem)}</small>
    </button>
    <button
      class="ghost icon"
      aria-label="Delete {@title}"
      on.click={ask_to_delete(leaf.id, @title)}
    >
      <Icon name={icons.trash}/>
    </button>
  </li>
}

action ask_to_delete(id: Int, title: Text) {
  skip if running

  if await dialog.confirm(
    "Delete this poem?",
    detail: title,
    accept: "Delete",
    is_destructive: true,
  ) {
    desk.delete_poem(id)
  }
}
