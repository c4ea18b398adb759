import test_tabs { BrowserTab, css, open_tab }
import ./digits { Source, max_words }
import ./helpers { born_on, poem_of_letters }
import ./page_helpers { choose, crosses, field, open_muted, open_on, select }

with test_tabs

test "the page opens on HOW I WISH, and a suggested word carries it on" {
  tab = open_muted()
  expect tab.texts(css(".digit"))[..8] == ["3", "1", "4", "1", "5", "9", "2", "6"]
  expect tab.texts(css(".choice")) == ["I", "a"]
  tab.click(css(".choice", text: "a"))
  expect tab.texts(css(".board .block")) == ["how", "I", "wish", "a"]
  expect tab.texts(css(".current .digit")) == ["5"]
  expect tab.texts(css(".tray h3"))[..2] == ["Nouns", "Adjectives"]
  expect tab.texts(css(".choice")).all(text => text.size == 5)
}

test "the example in README.md runs as shown" {
  tab = open_muted()
  choose(tab, "I")
  tab.type(field, "could calculate pi. rivers dream.")
  expect crosses(tab) == 0 and tab.is_enabled("Print")
  tab.set_printing(true)
  expect tab.is_visible(css("#spiral"))
  expect tab.texts(css(".verse p")) == ["How I wish I could calculate pi!", "Rivers dream."]
}

test "the sound stays off once it's been turned off" {
  tab = open_tab("/")
  tab.click("Turn sound off")
  tab.reload()
  expect tab.is_visible("Turn sound on")
}

test "on a phone the page fits, and the buttons stay where they are" {
  set_time_limit(120s)
  tab = open_muted()
  tab.resize(360, 740)
  before = tab.bounding_box("Surprise me")
  tab.click("Surprise me")
  expect tab.bounding_box("Surprise me") == before
  expect not tab.overflows_horizontally(css("html"))
}

test "Redo is beside Undo at any width, and at 390 pixels they don't have a row to themselves" {
  set_time_limit(120s)
  tab = open_muted()
  for width in [320, 360, 375, 390, 412, 600, 1000, 1280] {
    tab.resize(width, 800)
    (undo, redo) = (tab.bounding_box("Undo"), tab.bounding_box("Redo"))
    expect redo.y == undo.y and 0.0 <= redo.x - undo.x - undo.width < 8.0
    if width == 390 { expect undo.y == tab.bounding_box("Edit as text").y }
  }
}

test "random use never breaks the page" {
  set_time_limit(120s)
  open_muted().run_random_steps(60)
}

const field_keys = ["backspace", "delete", "enter", "escape", "space", "a", ".", ",", "?"]

const buttons = ["Take out", css(".full-stop"), "Surprise me", "Copy text", "Undo", "Redo"]

// The page has a place to write in, unless the poem is full, and says what it needs.
fn expect_working(tab: BrowserTab) {
  is_full = tab.has_text(css(".status-line"), "That's the last digit")
  expect tab.count(css(".place.current")) == if is_full { 0 } else { 1 }
  expect is_full or tab.has_text(css(".status-line"), " letter")
  expect tab.is_visible(css(".tray"))
}

// Each control is used three times running, which takes it past the end of what it works on.
test "no key or button breaks the page, at either end of an empty, a short or a full poem" {
  set_time_limit(120s)
  (source, count, at) = each(
    (Source.pi, 0, 0),
    (born_on(["1990-04-12"]), 0, 0),
    (Source.pi, 1, 0),
    (Source.pi, 2, 0),
    (Source.pi, 2, 2),
    (Source.pi, max_words, 0),
    (Source.pi, max_words, max_words - 1),
    (Source.pi, max_words, max_words),
  )
  tab = open_on(poem_of_letters("z", count, source))
  for control in field_keys[..] + buttons {
    if at < count and not tab.is_visible(css("#place-{at}.current")) { select(tab, at) }
    for _ in 0..3 {
      if field_keys.has(control) {
        tab.press_in(field, control)
      } else if tab.is_enabled(control) {
        tab.click(control)
      }

      expect_working(tab)
    }

    tab.type(field, "")
    while tab.is_enabled("Undo") { tab.click("Undo") }
  }
}
