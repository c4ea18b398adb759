// One tab, on storage that's full, damaged or from an earlier release.
import json
import test_tabs { BrowserTab, TabStorageArea, css }
import ./helpers { poem_of }
import ./notebook { Notebook }
import ./page_helpers {
  begin, board, choose, delete, field, notebook_text, open, open_muted, titles,
}

with test_tabs

fn is_stored(tab: BrowserTab, word: Str) -> Bool {
  areas: List<TabStorageArea> = [:local, :session, :device, :tab, :unsent]
  areas.any(
    area => tab.stored_keys(area).any(key => (tab.stored(area, key) else "").contains("\"{word}\""))
  )
}

fn damage(tab: BrowserTab, from: Str, to: Str) {
  text = tab.stored(:unsent, "notebook") else ""
  expect text.contains(from)
  tab.store(:unsent, "notebook", text.replace(from, to))
  tab.reload()
}

fn download_unread(tab: BrowserTab) -> Text {
  tab.click("My poems")
  tab.click("Download it")
  (tab.downloads().last() else panic("no file")).text()
}

test "words outlast a browser that's killed" {
  tab = open_muted()
  tab.type(field, "I ")
  on_disk = tab.stored(:local, "notebook")
  tab.type(field, "could hibernate ")

  // What's in this area can go back to how it was a minute ago.
  tab.store(:local, "notebook", on_disk, is_heard: false)
  tab.reload()
  expect board(tab) == "3how 1I 4wish 1I 5could 9hibernate"
}

test "poems that an earlier release saved are carried over, and stay deleted once they're deleted" {
  tab = open_muted()
  tab.store(:local, "notebook", notebook_text(poem_of("now I sing.")))
  tab.reload()
  expect board(tab) == "3now 1I 4sing."
  begin(tab, "hum")
  tab.reload()
  expect titles(tab) == ["Hum", "Now I sing."]
  for title in ["Hum", "Now I sing."] { delete(tab, title) }
  tab.reload()
  expect titles(tab) == []
}

test "the old copy lasts until the notebook is saved, and keeps no poem that's deleted" {
  tab = open_muted()
  tab.store(:local, "notebook", notebook_text(poem_of("now I sing.")))
  tab.reload()
  tab.set_storage_full(true)
  tab.type(field, "a ")
  tab.reload()
  expect board(tab) == "3now 1I 4sing." and is_stored(tab, "sing")
  tab.set_storage_full(false)
  delete(tab, "Now I sing.")
  tab.reload()
  expect titles(tab) == [] and not is_stored(tab, "sing")
}

type Past = old_copy | old_copy_heard | both_copies | old_tags | damaged

test "however the notebook was stored, deleting a poem erases it everywhere and keeps the rest" {
  set_time_limit(120s)
  var book = Notebook()
  for text in ["now I sing. I could hibernate. go nearby.", "hum"] { _ = book.add(poem_of(text)) }
  text = json.encode(book)
  tab = open_muted()
  past = each(Past.all)
  if past is :old_copy | :old_copy_heard | :both_copies { tab.store(:local, "notebook", text) }
  match past {
    :old_copy | :old_copy_heard => {}
    :both_copies => tab.store(:unsent, "notebook", text)
    :old_tags => tab.store(:unsent, "notebook", text.replace(`"location"`, `"setting"`))
    :damaged => tab.store(:unsent, "notebook", text.replace(`"leaves":[`, `"leaves":[7,`))
  }

  if past is not :old_copy_heard { tab.reload() }
  if each(false, true) { open(tab, "Hum") }
  expect is_stored(tab, "sing")
  delete(tab, "Now I sing.")
  expect not is_stored(tab, "sing")
  tab.reload()
  expect titles(tab) == ["Hum"]
}

test "a poem that was deleted while the old copy was kept is erased when the page opens" {
  tab = open_muted()
  begin(tab, "hum")
  tab.store(:local, "notebook", notebook_text(poem_of("now I sing.")))
  tab.reload()
  expect not is_stored(tab, "sing") and titles(tab) == ["Hum", "How I wish"]
}

test "writing goes on when the browser can't save" {
  tab = open_muted()
  tab.set_storage_full(true)
  tab.type(field, "a comet ")
  expect board(tab) == "3how 1I 4wish 1a 5comet"
}

test "My poems says that poems are saved only while they are" {
  tab = open_muted()
  for (is_full, text) in [(true, "a"), (true, "comet"), (false, "hesitated")] {
    tab.set_storage_full(is_full)
    tab.type(field, "{text} ")
    if tab.is_visible("Dismiss") { tab.click("Dismiss") }
    tab.click("My poems")
    expect tab.has_text(css("dialog"), "Poems are saved") == not is_full
    expect tab.has_text(css("dialog"), "couldn't be saved") == is_full
    tab.click("Close")
  }
}

test "a saved word that's off its digit is never shown, and the saved text isn't lost" {
  tab = open_muted()
  choose(tab, "a")
  damage(tab, `"wish"`, `"dream"`)
  damaged = json.parse(tab.stored(:unsent, "notebook") else "").at("leaves").item(0).json()
  expect board(tab) == "3how 1I 4wish"
  choose(tab, "I")
  expect download_unread(tab) == damaged
}

test "one poem that can't be read doesn't take the others with it" {
  tab = open_muted()
  begin(tab, "now")
  begin(tab, "hum")
  damage(tab, `"hum"`, `"humm"`)
  expect titles(tab) == ["Now", "How I wish"]
}

test "whatever is damaged, each poem is either listed or can be downloaded, after later saves too" {
  set_time_limit(120s)
  tab = open_muted()
  for text in ["now", "hum", "she"] { begin(tab, text) }
  tab.click("My poems")
  expect not tab.is_visible("Download it")
  tab.click("Close")

  (from, to, spoiled) = each(
    (`"wish"`, `"wishes"`, ["How I wish"]),
    (`"setting"`, `"article"`, ["Now"]),
    (`"hum"`, `"hum!"`, ["Hum"]),
    (`"id":3`, `"id":null`, ["She"]),
    (`"pi"`, `"tau"`, ["She", "Hum", "Now", "How I wish"]),
    (`"next_id"`, "", ["She", "Hum", "Now", "How I wish"]),
  )
  damage(tab, from, to)
  everything: List<Text> = ["She", "Hum", "Now", "How I wish"]
  listed = everything.filter(title => not spoiled.has(title))
  expect titles(tab) == listed

  // A second mishap doesn't push out the first.
  begin(tab, "may")
  damage(tab, `"may"`, `"maybe"`)
  begin(tab, "see")
  tab.reload()
  expect titles(tab).join(", ")
    == "See, {if listed.is_empty() { "How I wish" } else { listed.join(", ") }}"
  file = download_unread(tab).lower_ascii()
  for title in spoiled + ["maybe"] { expect file.contains("\"{title.cut(' ').0.lower_ascii()}") }
}
