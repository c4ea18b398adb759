import json
import test_tabs { BrowserTab, css }
import ./digits { Digit }
import ./helpers { repeating }
import ./notebook { Notebook }
import ./poem { Poem }

pub const field = "Type a word"

// The simulated browser has no sound, so a test that makes any moves to Chromium, which is slower.
pub fn open_muted() -> BrowserTab {
  tab = test_tabs.open_tab("/")
  if tab.is_visible("Turn sound off") { tab.click("Turn sound off") }
  tab
}

pub fn open_new() -> BrowserTab {
  tab = open_muted()
  tab.click("New poem")
  tab
}

// What's saved once the opening poem has been turned into this one.
pub fn notebook_text(poem: Poem) -> Text {
  var saved = Notebook()
  _ = saved.save(saved.open_at(0), poem)
  json.encode(saved)
}

// Opens the page on a poem that would take too long to type.
pub fn open_on(poem: Poem) -> BrowserTab {
  tab = open_muted()
  tab.store(:unsent, "notebook", notebook_text(poem))
  tab
}

pub fn open_on_digits(round: List<Digit>) -> BrowserTab { open_on(Poem(repeating(round))) }

// Begins a poem on a date such as "1990-04-12".
pub fn open_on_birthday(date: Str, order: Str) -> BrowserTab {
  tab = open_muted()
  tab.click("Birthdays")
  tab.type("Birthday 1", date)
  tab.type("How you write dates", order)
  tab.click("Start the poem")
  tab
}

pub fn crosses(tab: BrowserTab) -> Int { tab.count(css(".place.stuck")) }

pub fn status(tab: BrowserTab) -> Text { tab.texts(css(".status-line")).join("\n") }

// Each place up to the last word, as its digit and then its word, as in "3how 1 4wish."
pub fn board(tab: BrowserTab) -> Text {
  places = tab.texts(css(".place")).map(text => text.replace(" ", ""))
  last = places.find_last_where(text => text.size > 1) else return ""
  places[..=last].join(" ")
}

pub fn open_rows(tab: BrowserTab) {
  for row in 1..=tab.count(css(".tray section")) {
    more = css(".tray section:nth-of-type({row}) .more")
    if tab.is_visible(more) { tab.click(more) }
  }
}

// This uses the keyboard, since a press that might become a drag needs Chromium too.
pub fn choose(tab: BrowserTab, text: Str) {
  open_rows(tab)
  tab.press_in(css(".choice", text: text), "enter")
}

pub fn select(tab: BrowserTab, at: Int) { tab.click(css("#place-{at} button")) }

pub fn copied(tab: BrowserTab) -> Text {
  tab.click("Copy text")
  tab.copied() else panic("nothing was copied")
}

pub fn use_text(tab: BrowserTab, text: Str) {
  tab.click("Edit as text")
  tab.type("Poem text", text)
  tab.click("Use this text")
}

// Begins a poem on pi with these words.
pub fn begin(tab: BrowserTab, text: Str) {
  tab.click("New poem")
  tab.type(field, "{text} ")
}

pub fn open(tab: BrowserTab, title: Str) {
  tab.click("My poems")
  tab.click(css(".open", showing: title))
}

pub fn delete(tab: BrowserTab, title: Str) {
  tab.click("My poems")
  tab.click("Delete {title}")
  tab.click("Delete")
  tab.click("Close")
}

// The two lines that *My poems* has for each poem, with the newest first.
pub fn titles(tab: BrowserTab) -> List<Text> { read_my_poems(tab, css(".open span")) }

pub fn colophons(tab: BrowserTab) -> List<Text> { read_my_poems(tab, css(".open small")) }

fn read_my_poems(tab: BrowserTab, target: Str) -> List<Text> {
  tab.click("My poems")
  shown = tab.texts(target)
  tab.click("Close")
  shown
}
