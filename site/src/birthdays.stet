// The dialog that starts a poem on birthdays.
import icons { Icon }
import time { Date }
import widgets/dialog
import ./desk
import ./digits { DateOrder }

pub view BirthdayDialog(on.close) {
  var dates: List<Date?> = [none]
  var order = DateOrder.day_first
  live source = digits.of_birthdays(@dates.filter_map(date => date), @order)

  fn begin() {
    desk.begin_poem(@source else return)
    on.close()
  }

  <dialog.Dialog aria-label="Write on birthdays" on.close={on.close()}>
    <form on.submit={begin()}>
      <h2>"Write on birthdays"</h2>
      <p class="muted">
        "Their digits take the place of pi's in a new poem. The one you're writing is kept."
      </p>
      for i in 0..@dates.size {
        <label>
          "Birthday {i + 1}" <input type="date" max="9999-12-31" autofocus value={edit @dates[i]}/>
        </label>
      }
      <button
        type="button"
        class="small"
        disabled={@dates.any(date => date is none)}
        on.click={@dates.push(none)}
      >
        <Icon name={icons.plus}/>"Add someone else"
      </button>
      <label>
        "How you write dates"
        <select value={edit @order}>
          for choice in DateOrder.all { <option value={choice.name}>{choice.label}</option> }
        </select>
      </label>
      if @source is some(:birthdays(birthdays)) {
        <p class="round">
          for i, digit in birthdays.digits key i { <b>"{digit}"</b> }
          <span class="muted">"and round again"</span>
        </p>
      }
      <footer>
        <button type="button" on.click={on.close()}>"Cancel"</button>
        <button class="primary" disabled={@source is none}>"Start the poem"</button>
      </footer>
    </form>
  </dialog.Dialog>
}
