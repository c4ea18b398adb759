import json
import test_tabs { BrowserTab, TabStorageArea, css }
import ./helpers { poem_of }
import ./notebook { Notebook }
import ./page_helpers { board, choose, field, notebook_text, open_muted, open_new, select }

with test_tabs

fn delete(tab: BrowserTab, title: Str) {
  tab.click("My poems")
  tab.click("Delete {title}")
  tab.click("Delete")
  tab.click("Close")
}

test "birthdays start a poem of their own, and the one on pi is kept" {
  tab = open_muted()
  tab.click("Birthdays")
  expect tab.is_disabled("Start the poem")
  tab.type("Birthday 1", "1990-07-25")
  tab.click("Add someone else")
  tab.type("Birthday 2", "2004-10-03")
  tab.click("Add someone else")
  tab.type("How you write dates", "Month first")
  expect tab.texts(css(".round b")).join("") == "72519901032004"
  tab.click("Start the poem")
  expect tab.texts(css(".digit"))[..16].join("") == "7251990103200472" and board(tab) == ""

  tab.type(field, "tonight we share a beautiful enchanted watermelon.")
  expect board(tab) == "7tonight 2we 5share 1a 9beautiful 9enchanted 0watermelon."
  expect tab.texts(css(".colophon")) == ["7 words on the digits of 7/25/1990 & 10/3/2004"]
  expect tab.texts(css(".spiral-digit"))[..8].join("") == "72519901"

  tab.click("My poems")
  tab.click(css(".open", showing: "How I wish"))
  expect board(tab) == "3how 1I 4wish" and tab.is_disabled("Undo")
}

test "canceling the birthdays changes nothing" {
  tab = open_muted()
  tab.click("Birthdays")
  tab.type("Birthday 1", "1990-07-25")
  tab.click("Cancel")
  expect board(tab) == "3how 1I 4wish"
}

test "a reload comes back to the poem that was open" {
  tab = open_new()
  choose(tab, "now")
  tab.reload()
  expect board(tab) == "3now"
}

test "asking twice for a new poem makes just one" {
  tab = open_muted()
  for _ in 0..2 { tab.click("New poem") }
  tab.click("My poems")
  expect tab.texts(css(".open span")) == ["An empty poem", "How I wish"]
}

test "deleting the open poem asks first, and then opens another" {
  tab = open_new()
  choose(tab, "now")
  tab.click("My poems")
  tab.click("Delete Now")
  tab.click("Cancel")
  tab.click("Delete Now")
  tab.click("Delete")
  expect tab.texts(css(".open span")) == ["How I wish"]
  tab.click("Close")
  expect board(tab) == "3how 1I 4wish" and tab.is_disabled("Undo")
}

test "two tabs share a poem, and neither can undo the other's words" {
  (first, second) = (open_muted(), open_muted())
  choose(first, "a")
  choose(second, "comet")
  expect board(first) == "3how 1I 4wish 1a 5comet" and first.is_disabled("Undo")
}

test "two tabs can write different poems at once" {
  (first, second) = (open_muted(), open_muted())
  second.click("New poem")
  choose(first, "a")
  choose(second, "now")
  expect board(first) == "3how 1I 4wish 1a" and board(second) == "3now"
}

test "writing another poem in another tab doesn't move the cursor, or take away Undo" {
  (first, second) = (open_muted(), open_muted())
  second.click("New poem")
  first.type(field, "I could ")
  select(first, 2)
  choose(second, "now")
  expect first.is_enabled("Undo")
  first.click("Take out")
  expect board(first) == "3how 1I 4 1I 5could"
}

test "after deleting its poem, a tab isn't carried off to one that another tab begins" {
  (first, second) = (open_muted(), open_muted())
  first.click("New poem")
  delete(first, "An empty poem")
  second.click("New poem")
  expect board(first) == "3how 1I 4wish"
}

fn begin(tab: BrowserTab, text: Str) {
  tab.click("New poem")
  tab.type(field, "{text} ")
}

fn open(tab: BrowserTab, title: Str) {
  tab.click("My poems")
  tab.click(css(".open", showing: title))
}

type Arrival = begun | opened | reloaded | by_deleting
type Errand = begin | open | write | delete

test "nothing that's done to other poems in another tab changes what a tab shows" {
  set_time_limit(120s)
  (first, second) = (open_muted(), open_muted())
  begin(second, "see")
  begin(first, "hum")
  match each(Arrival.all) {
    :begun => {}
    :opened => open(first, "Hum")
    :reloaded => first.reload()
    :by_deleting => {
      begin(first, "may")
      delete(first, "May")
    }
  }

  if each(false, true) {
    first.type(field, "a song ")
    first.click("Undo")
    select(first, 0)
  }

  before = first.screen()
  match each(Errand.all) {
    :begin => begin(second, "now")
    :open => open(second, "How I wish")
    :write => second.type(field, "a ")
    :delete => delete(second, "See")
  }

  expect first.screen() == before
}

test "a tab that has missed another's words doesn't write over them" {
  tab = open_muted()
  tab.type(field, "I ")
  missed = notebook_text(poem_of("how I wish I could recollect pi"))
  tab.store(:unsent, "notebook", missed, is_heard: false)
  tab.type(field, "dance ")
  expect board(tab) == "3how 1I 4wish 1I 5dance" and tab.screen().contains("both versions")
  tab.click("My poems")
  expect tab.texts(css(".open span")) == ["How I wish I dance", "How I wish I could recollect pi"]
}

test "nor does it by Undo, or by putting its poem away" {
  tab = open_muted()
  tab.type(field, "I ")
  tab.store(:unsent, "notebook", notebook_text(poem_of("how I wish a comet")), is_heard: false)
  (button, newest) = each(("Undo", "How I wish"), ("New poem", "An empty poem"))
  tab.click(button)
  tab.click("My poems")
  expect tab.texts(css(".open span")) == [newest, "How I wish a comet"]
}

test "words outlast a browser that's killed" {
  tab = open_muted()
  tab.type(field, "I ")
  on_disk = tab.stored(:local, "notebook")
  tab.type(field, "could hibernate ")

  // What's in this area can go back to how it was a minute ago.
  tab.store(:local, "notebook", on_disk, is_heard: false)
  tab.reload()
  expect board(tab) == "3how 1I 4wish 1I 5could 9hibernate"
}

test "poems that an earlier release saved are carried over, and stay deleted once they're deleted" {
  tab = open_muted()
  tab.store(:local, "notebook", notebook_text(poem_of("now I sing.")))
  tab.reload()
  expect board(tab) == "3now 1I 4sing."
  begin(tab, "hum")
  tab.reload()
  expect titles(tab) == ["Hum", "Now I sing."]
  for title in ["Hum", "Now I sing."] { delete(tab, title) }
  tab.reload()
  expect titles(tab) == []
}

fn is_stored(tab: BrowserTab, word: Str) -> Bool {
  areas: List<TabStorageArea> = [:local, :session, :device, :tab, :unsent]
  areas.any(
    area => tab.stored_keys(area).any(key => (tab.stored(area, key) else "").contains("\"{word}\""))
  )
}

test "the old copy lasts until the notebook is saved, and keeps no poem that's deleted" {
  tab = open_muted()
  tab.store(:local, "notebook", notebook_text(poem_of("now I sing.")))
  tab.reload()
  tab.set_storage_full(true)
  tab.type(field, "a ")
  tab.reload()
  expect board(tab) == "3now 1I 4sing." and is_stored(tab, "sing")
  tab.set_storage_full(false)
  delete(tab, "Now I sing.")
  tab.reload()
  expect titles(tab) == [] and not is_stored(tab, "sing")
}

type Past = old_copy | old_copy_heard | both_copies | old_tags | damaged

test "however the notebook was stored, deleting a poem erases it everywhere and keeps the rest" {
  set_time_limit(120s)
  var book = Notebook()
  for text in ["now I sing. I could hibernate. go nearby.", "hum"] { _ = book.add(poem_of(text)) }
  text = json.encode(book)
  tab = open_muted()
  past = each(Past.all)
  if past is :old_copy | :old_copy_heard | :both_copies { tab.store(:local, "notebook", text) }
  match past {
    :old_copy | :old_copy_heard => {}
    :both_copies => tab.store(:unsent, "notebook", text)
    :old_tags => tab.store(:unsent, "notebook", text.replace(`"location"`, `"setting"`))
    :damaged => tab.store(:unsent, "notebook", text.replace(`"leaves":[`, `"leaves":[7,`))
  }

  if past is not :old_copy_heard { tab.reload() }
  if each(false, true) { open(tab, "Hum") }
  expect is_stored(tab, "sing")
  delete(tab, "Now I sing.")
  expect not is_stored(tab, "sing")
  tab.reload()
  expect titles(tab) == ["Hum"]
}

test "a poem that was deleted while the old copy was kept is erased when the page opens" {
  tab = open_muted()
  begin(tab, "hum")
  tab.store(:local, "notebook", notebook_text(poem_of("now I sing.")))
  tab.reload()
  expect not is_stored(tab, "sing") and titles(tab) == ["Hum", "How I wish"]
}

test "a tab whose save failed keeps its words when another moves the notebook" {
  first = open_muted()
  first.store(:local, "notebook", notebook_text(poem_of("now I sing.")))
  first.reload()
  second = open_muted()
  first.set_storage_full(true)
  first.type(field, "a ")
  first.set_storage_full(false)
  begin(second, "hum")
  expect second.stored(:local, "notebook") is none
  first.type(field, "comet ")
  first.reload()
  expect board(first) == "3now 1I 4sing. 1a 5comet" and titles(first) == ["Hum", "Now I sing."]
}

test "writing goes on when the browser can't save" {
  tab = open_muted()
  tab.set_storage_full(true)
  tab.type(field, "a comet ")
  expect board(tab) == "3how 1I 4wish 1a 5comet"
}

test "My poems says that poems are saved only while they are" {
  tab = open_muted()
  for (is_full, text) in [(true, "a"), (true, "comet"), (false, "hesitated")] {
    tab.set_storage_full(is_full)
    tab.type(field, "{text} ")
    if tab.is_visible("Dismiss") { tab.click("Dismiss") }
    tab.click("My poems")
    expect tab.has_text(css("dialog"), "Poems are saved") == not is_full
    expect tab.has_text(css("dialog"), "couldn't be saved") == is_full
    tab.click("Close")
  }
}

fn says_saved(tab: BrowserTab) -> Bool {
  tab.click("My poems")
  is_saved = tab.has_text(css("dialog"), "Poems are saved")
  tab.click("Close")
  is_saved
}

test "once there's room, a tab whose save failed saves again, and keeps what another wrote" {
  (first, second) = (open_muted(), open_muted())
  is_begun_early = each(true, false)
  if is_begun_early { second.click("New poem") }
  first.set_storage_full(true)
  first.type(field, "I ")
  first.set_storage_full(false)
  if not is_begun_early { second.click("New poem") }
  second.type(field, "now ")
  first.type(field, "could ")
  expect says_saved(first) and first.is_enabled("Undo")
  first.reload()
  expect titles(first) == ["Now", "How I wish I could"]
}

// What a tab does, and the titles that it takes out of the notebook and puts in.
table Unsaved  | gone: Str | made: Str {
  write        | "Hum"     | "Hum a."
  begin        | ""        | "May."
  write_and_go | "Hum"     | "Hum a,May."
  delete       | "Hum,See" | "Hum."
}

table Meanwhile | gone: Str | made: Str {
  write_other   | "See"     | "See I"
  write_same    | "Hum"     | "Hum I"
  begin         | ""        | "Now"
  delete        | "Hum"     | ""
}

test "whatever two tabs do around a failed save, the next change saves the work of both" {
  set_time_limit(120s)
  (unsaved, meanwhile) = (each(Unsaved.all), each(Meanwhile.all))
  (first, second) = (open_muted(), open_muted())
  begin(second, "see")
  begin(first, "hum")

  first.set_storage_full(true)
  if unsaved is :write | :write_and_go { first.type(field, "a ") }
  if unsaved is :begin | :write_and_go { begin(first, "may") }
  if unsaved is :delete { delete(first, "See") }
  first.set_storage_full(false)

  if meanwhile is :write_same { open(second, "Hum") }
  match meanwhile {
    :write_other | :write_same => second.type(field, "I ")
    :begin => begin(second, "now")
    :delete => delete(second, "Hum")
  }

  (first_board, second_board) = (board(first), board(second))
  is_full_again = each(false, true)
  first.set_storage_full(is_full_again)
  first.click("Full stop")
  expect says_saved(first) == not is_full_again
  first.set_storage_full(false)

  // Saving goes on in the same poem.
  for button in ["Undo", "Redo"] { first.click(button) }
  expect says_saved(first) and board(first) == "{first_board}."
  if meanwhile is :write_same | :begin { expect board(second) == second_board }

  gone = "{unsaved.gone},{meanwhile.gone}"
  everything = "How I wish,See,Hum".split(',').list().filter(title => not gone.contains(title))
    + "{unsaved.made},{meanwhile.made}".split(',').list().filter(title => title != "")
  first.reload()
  expect titles(first).sorted().join(",") == everything.sorted().join(",")
  expect board(first) == "{first_board}."
}

test "two tabs whose saves have both failed both save again" {
  (first, second) = (open_muted(), open_muted())
  first.set_storage_full(true)
  begin(first, "hum")
  begin(second, "now")
  first.set_storage_full(false)
  for tab in [first, second, first] {
    tab.type(field, if board(tab).size < 5 { "I " } else { "sing " })
  }

  expect not second.screen().contains("both versions")
  first.reload()
  expect titles(first) == ["Now I", "Hum I sing", "How I wish"]
}

test "a tab that saves again says so if it has parted from another's version" {
  (first, second) = (open_muted(), open_muted())
  first.set_storage_full(true)
  first.type(field, "I ")
  first.set_storage_full(false)
  second.type(field, "a ")
  first.type(field, "could ")
  expect first.screen().contains("both versions")
  expect titles(second) == ["How I wish I could", "How I wish a"]
}

test "a tab that has undone all that it couldn't save catches up with the other" {
  (first, second) = (open_muted(), open_muted())
  choose(second, "a")
  first.set_storage_full(true)
  first.type(field, "cloud ")
  first.set_storage_full(false)
  second.type(field, "comet ")
  first.click("Undo")
  expect board(first) == board(second) and says_saved(first)
  expect titles(first) == ["How I wish a comet"]
}

test "each new poem leaves all the earlier ones as they were" {
  tab = open_muted()
  for text in ["now", "may", "see", "hum"] {
    tab.click("New poem")
    tab.type(field, "{text} ")
  }

  tab.reload()
  tab.click("My poems")
  expect tab.texts(css(".open span")) == ["Hum", "See", "May", "Now", "How I wish"]
  tab.click("Delete May")
  tab.click("Delete")
  expect tab.texts(css(".open span")) == ["Hum", "See", "Now", "How I wish"]
}

test "a saved word that's off its digit is never shown, and the saved text isn't lost" {
  tab = open_muted()
  choose(tab, "a")
  damage(tab, `"wish"`, `"dream"`)
  damaged = json.parse(tab.stored(:unsent, "notebook") else "").at("leaves").item(0).json()
  expect board(tab) == "3how 1I 4wish"
  choose(tab, "I")
  expect download_unread(tab) == damaged
}

fn damage(tab: BrowserTab, from: Str, to: Str) {
  text = tab.stored(:unsent, "notebook") else ""
  expect text.contains(from)
  tab.store(:unsent, "notebook", text.replace(from, to))
  tab.reload()
}

fn titles(tab: BrowserTab) -> List<Text> {
  tab.click("My poems")
  shown = tab.texts(css(".open span"))
  tab.click("Close")
  shown
}

test "one poem that can't be read doesn't take the others with it" {
  tab = open_muted()
  begin(tab, "now")
  begin(tab, "hum")
  damage(tab, `"hum"`, `"humm"`)
  expect titles(tab) == ["Now", "How I wish"]
}

fn download_unread(tab: BrowserTab) -> Text {
  tab.click("My poems")
  tab.click("Download it")
  (tab.downloads().last() else panic("no file")).text()
}

test "whatever is damaged, each poem is either listed or can be downloaded, after later saves too" {
  set_time_limit(120s)
  tab = open_muted()
  for text in ["now", "hum", "she"] { begin(tab, text) }
  tab.click("My poems")
  expect not tab.is_visible("Download it")
  tab.click("Close")

  (from, to, spoiled) = each(
    (`"wish"`, `"wishes"`, ["How I wish"]),
    (`"setting"`, `"article"`, ["Now"]),
    (`"hum"`, `"hum!"`, ["Hum"]),
    (`"id":3`, `"id":null`, ["She"]),
    (`"pi"`, `"tau"`, ["She", "Hum", "Now", "How I wish"]),
    (`"next_id"`, "", ["She", "Hum", "Now", "How I wish"]),
  )
  damage(tab, from, to)
  everything: List<Text> = ["She", "Hum", "Now", "How I wish"]
  listed = everything.filter(title => not spoiled.has(title))
  expect titles(tab) == listed

  // A second mishap doesn't push out the first.
  begin(tab, "may")
  damage(tab, `"may"`, `"maybe"`)
  begin(tab, "see")
  tab.reload()
  expect titles(tab).join(", ")
    == "See, {if listed.is_empty() { "How I wish" } else { listed.join(", ") }}"
  file = download_unread(tab).lower_ascii()
  for title in spoiled + ["maybe"] { expect file.contains("\"{title.cut(' ').0.lower_ascii()}") }
}

test "when another tab deletes the open poem, Undo can't write it over the next one" {
  (first, second) = (open_muted(), open_muted())
  first.click("New poem")
  first.type(field, "now I ")
  second.click("My poems")
  second.click("Delete Now I")
  second.click("Delete")
  expect board(first) == "3how 1I 4wish" and first.is_disabled("Undo")
}

test "Undo doesn't reach back from a new poem into the one before" {
  tab = open_muted()
  choose(tab, "a")
  tab.click("New poem")
  expect tab.is_disabled("Undo")
  choose(tab, "now")
  tab.click("My poems")
  tab.click(css(".open", showing: "How I wish a"))
  expect board(tab) == "3how 1I 4wish 1a" and tab.is_disabled("Undo")
}
