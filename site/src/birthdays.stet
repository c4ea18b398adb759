// The dialogs that start a poem on birthdays, and change the dates of one.
import icons { Icon }
import time { Date }
import widgets/dialog
import ./desk
import ./digits { Birthdays, DateOrder, Source }
import ./notebook { Leaf }

pub view BirthdayDialog(on.close) {
  var dates: List<Date?> = [none]
  var order = DateOrder.day_first
  live source = digits.of_birthdays(@dates.filter_map(date => date), @order)

  fn begin() {
    desk.begin_poem(@source else return)
    on.close()
  }

  <dialog.Dialog aria-label="Write on birthdays" on.close={on.close()}>
    <form on.submit={begin()}>
      <h2>"Write on birthdays"</h2>
      <p class="muted">
        "Their digits take the place of pi's in a new poem. The one you're writing is kept."
      </p>
      <DateFields dates={edit @dates} order={edit @order} source={@source}/>
      <footer>
        <button type="button" on.click={on.close()}>"Cancel"</button>
        <button class="primary" disabled={@source is none}>"Start the poem"</button>
      </footer>
    </form>
  </dialog.Dialog>
}

// `seen` is the poem as it was when this was opened, and `birthdays` are its dates.
pub view ChangeDatesDialog(seen: Leaf, birthdays: Birthdays, on.close) {
  var dates = birthdays.as_entered().0
  var order = birthdays.as_entered().1
  live source = digits.of_birthdays(@dates.filter_map(date => date), @order)
  live misfits = @source.map(it => seen.poem.misfits(it)) else []

  fn use_dates() {
    some(:birthdays(chosen)) = @source else return
    desk.use_dates(seen, chosen)
    on.close()
  }

  <dialog.Dialog aria-label="This poem's dates" on.close={on.close()}>
    <form on.submit={use_dates()}>
      <h2>"Change dates"</h2>
      <p class="muted">"This poem will follow their digits. Clear a date to leave it out."</p>
      <DateFields dates={edit @dates} order={edit @order} source={@source}/>
      <div class="outcome" role="status">
        if @source is none {
          <p class="muted">"At least one date is needed."</p>
        } else if not @misfits.is_empty() {
          <p class="loss">
            "{@misfits.size.with_noun("word doesn't", "words don't")} fit these digits, "
            "and will be taken out. No other word moves."
          </p>
          <p class="misfits" tabindex="0">
            {@misfits.filter_map(at => seen.poem.word_at(at)?.text).join(", ")}
          </p>
        } else if seen.poem.word_count() > 0 {
          <p class="muted">"Every word fits these digits."</p>
        }
      </div>
      <footer>
        <button type="button" on.click={on.close()}>"Cancel"</button>
        <button class="primary" disabled={@source is none}>"Use these dates"</button>
      </footer>
    </form>
  </dialog.Dialog>
}

view DateFields(edit dates: List<Date?>, edit order: DateOrder, source: Source?) {
  // The focus starts in the first field, and goes to each one that's added.
  var first_added = @dates.size

  for i in 0..@dates.size {
    <label>
      "Birthday {i + 1}"
      <input
        type="date"
        max="9999-12-31"
        autofocus={i == 0 or i >= @first_added}
        value={edit @dates[i]}
      />
    </label>
  }
  <button
    type="button"
    class="small"
    disabled={@dates.any(date => date is none)}
    on.click={@dates.push(none)}
  >
    <Icon name={icons.plus}/>"Add someone else"
  </button>
  <label>
    "How you write dates"
    <select value={edit @order}>
      for choice in DateOrder.all { <option value={choice.name}>{choice.label}</option> }
    </select>
  </label>
  if source is some(:birthdays(birthdays)) {
    <p class="round">
      for i, digit in birthdays.digits key i { <b>"{digit}"</b> }
      <span class="muted">"and round again"</span>
    </p>
  }
}
