// Two tabs that share one notebook, even when a save fails.
import test_tabs { BrowserTab, css }
import ./helpers { poem_of }
import ./page_helpers {
  begin, board, choose, delete, field, notebook_text, open, open_muted, select, titles,
}

with test_tabs

fn says_saved(tab: BrowserTab) -> Bool {
  tab.click("My poems")
  is_saved = tab.has_text(css("dialog"), "Poems are saved")
  tab.click("Close")
  is_saved
}

test "two tabs share a poem, and neither can undo the other's words" {
  (first, second) = (open_muted(), open_muted())
  choose(first, "a")
  choose(second, "comet")
  expect board(first) == "3how 1I 4wish 1a 5comet" and first.is_disabled("Undo")
}

test "two tabs can write different poems at once" {
  (first, second) = (open_muted(), open_muted())
  second.click("New poem")
  choose(first, "a")
  choose(second, "now")
  expect board(first) == "3how 1I 4wish 1a" and board(second) == "3now"
}

test "writing another poem in another tab doesn't move the cursor, or take away Undo" {
  (first, second) = (open_muted(), open_muted())
  second.click("New poem")
  first.type(field, "I could ")
  select(first, 2)
  choose(second, "now")
  expect first.is_enabled("Undo")
  first.click("Take out")
  expect board(first) == "3how 1I 4 1I 5could"
}

test "after deleting its poem, a tab isn't carried off to one that another tab begins" {
  (first, second) = (open_muted(), open_muted())
  first.click("New poem")
  delete(first, "An empty poem")
  second.click("New poem")
  expect board(first) == "3how 1I 4wish"
}

test "when another tab deletes the open poem, Undo can't write it over the next one" {
  (first, second) = (open_muted(), open_muted())
  begin(first, "now I")
  delete(second, "Now I")
  expect board(first) == "3how 1I 4wish" and first.is_disabled("Undo")
}

type Arrival = begun | opened | reloaded | by_deleting
type Errand = begin | open | write | delete

test "nothing that's done to other poems in another tab changes what a tab shows" {
  set_time_limit(120s)
  (first, second) = (open_muted(), open_muted())
  begin(second, "see")
  begin(first, "hum")
  match each(Arrival.all) {
    :begun => {}
    :opened => open(first, "Hum")
    :reloaded => first.reload()
    :by_deleting => {
      begin(first, "may")
      delete(first, "May")
    }
  }

  if each(false, true) {
    first.type(field, "a song ")
    first.click("Undo")
    select(first, 0)
  }

  before = first.screen()
  match each(Errand.all) {
    :begin => begin(second, "now")
    :open => open(second, "How I wish")
    :write => second.type(field, "a ")
    :delete => delete(second, "See")
  }

  expect first.screen() == before
}

test "a tab that has missed another's words doesn't write over them" {
  tab = open_muted()
  tab.type(field, "I ")
  missed = notebook_text(poem_of("how I wish I could recollect pi"))
  tab.store(:unsent, "notebook", missed, is_heard: false)
  tab.type(field, "dance ")
  expect board(tab) == "3how 1I 4wish 1I 5dance" and tab.screen().contains("both versions")
  expect titles(tab) == ["How I wish I dance", "How I wish I could recollect pi"]
}

test "a tab that has missed another's words doesn't write over them by Undo or by New poem" {
  tab = open_muted()
  tab.type(field, "I ")
  tab.store(:unsent, "notebook", notebook_text(poem_of("how I wish a comet")), is_heard: false)
  (button, newest) = each(("Undo", "How I wish"), ("New poem", "An empty poem"))
  tab.click(button)
  expect titles(tab) == [newest, "How I wish a comet"]
}

test "a tab whose save failed keeps its words when another moves the notebook" {
  first = open_muted()
  first.store(:local, "notebook", notebook_text(poem_of("now I sing.")))
  first.reload()
  second = open_muted()
  first.set_storage_full(true)
  first.type(field, "a ")
  first.set_storage_full(false)
  begin(second, "hum")
  expect second.stored(:local, "notebook") is none
  first.type(field, "comet ")
  first.reload()
  expect board(first) == "3now 1I 4sing. 1a 5comet" and titles(first) == ["Hum", "Now I sing."]
}

test "once there's room, a tab whose save failed saves again, and keeps what another wrote" {
  (first, second) = (open_muted(), open_muted())
  is_begun_early = each(true, false)
  if is_begun_early { second.click("New poem") }
  first.set_storage_full(true)
  first.type(field, "I ")
  first.set_storage_full(false)
  if not is_begun_early { second.click("New poem") }
  second.type(field, "now ")
  first.type(field, "could ")
  expect says_saved(first) and first.is_enabled("Undo")
  first.reload()
  expect titles(first) == ["Now", "How I wish I could"]
}

// What a tab does, and the titles that it takes out of the notebook and puts in.
table Unsaved  | gone: Str | made: Str {
  write        | "Hum"     | "Hum a."
  begin        | ""        | "May."
  write_and_go | "Hum"     | "Hum a,May."
  delete       | "Hum,See" | "Hum."
}

table Meanwhile | gone: Str | made: Str {
  write_other   | "See"     | "See I"
  write_same    | "Hum"     | "Hum I"
  begin         | ""        | "Now"
  delete        | "Hum"     | ""
}

test "whatever two tabs do around a failed save, the next change saves the work of both" {
  set_time_limit(120s)
  (unsaved, meanwhile) = (each(Unsaved.all), each(Meanwhile.all))
  (first, second) = (open_muted(), open_muted())
  begin(second, "see")
  begin(first, "hum")

  first.set_storage_full(true)
  if unsaved is :write | :write_and_go { first.type(field, "a ") }
  if unsaved is :begin | :write_and_go { begin(first, "may") }
  if unsaved is :delete { delete(first, "See") }
  first.set_storage_full(false)

  if meanwhile is :write_same { open(second, "Hum") }
  match meanwhile {
    :write_other | :write_same => second.type(field, "I ")
    :begin => begin(second, "now")
    :delete => delete(second, "Hum")
  }

  (first_board, second_board) = (board(first), board(second))
  is_full_again = each(false, true)
  first.set_storage_full(is_full_again)
  first.click("Full stop")
  expect says_saved(first) == not is_full_again
  first.set_storage_full(false)

  // Saving goes on in the same poem.
  for button in ["Undo", "Redo"] { first.click(button) }
  expect says_saved(first) and board(first) == "{first_board}."
  if meanwhile is :write_same | :begin { expect board(second) == second_board }

  gone = "{unsaved.gone},{meanwhile.gone}"
  everything = "How I wish,See,Hum".split(',').list().filter(title => not gone.contains(title))
    + "{unsaved.made},{meanwhile.made}".split(',').list().filter(title => title != "")
  first.reload()
  expect titles(first).sorted().join(",") == everything.sorted().join(",")
  expect board(first) == "{first_board}."
}

test "two tabs whose saves have both failed both save again" {
  (first, second) = (open_muted(), open_muted())
  first.set_storage_full(true)
  begin(first, "hum")
  begin(second, "now")
  first.set_storage_full(false)
  for tab in [first, second, first] {
    tab.type(field, if board(tab).size < 5 { "I " } else { "sing " })
  }

  expect not second.screen().contains("both versions")
  first.reload()
  expect titles(first) == ["Now I", "Hum I sing", "How I wish"]
}

test "a tab that saves again says so if it has parted from another's version" {
  (first, second) = (open_muted(), open_muted())
  first.set_storage_full(true)
  first.type(field, "I ")
  first.set_storage_full(false)
  second.type(field, "a ")
  first.type(field, "could ")
  expect first.screen().contains("both versions")
  expect titles(second) == ["How I wish I could", "How I wish a"]
}

test "a tab that has undone all that it couldn't save catches up with the other" {
  (first, second) = (open_muted(), open_muted())
  choose(second, "a")
  first.set_storage_full(true)
  first.type(field, "cloud ")
  first.set_storage_full(false)
  second.type(field, "comet ")
  first.click("Undo")
  expect board(first) == board(second) and says_saved(first)
  expect titles(first) == ["How I wish a comet"]
}
