import test_tabs { css, open_tab }
import ./page_helpers { open_muted }

with test_tabs

test "the page opens on HOW I WISH, and a suggested word carries it on" {
  tab = open_muted()
  expect tab.texts(css(".digit"))[..8] == ["3", "1", "4", "1", "5", "9", "2", "6"]
  expect tab.texts(css(".choice")) == ["I", "a"]
  tab.click(css(".choice", text: "a"))
  expect tab.texts(css(".board .block")) == ["how", "I", "wish", "a"]
  expect tab.texts(css(".current .digit")) == ["5"]
  expect tab.texts(css(".tray h3"))[..2] == ["Nouns", "Adjectives"]
  expect tab.texts(css(".choice")).all(text => text.size == 5)
}

test "the sound stays off once it's been turned off" {
  tab = open_tab("/")
  tab.click("Turn sound off")
  tab.reload()
  expect tab.is_visible("Turn sound on")
}

test "words that are placed together clack in one after another" {
  set_time_limit(120s)
  tab = open_tab("/")
  tab.paste("Type a word", "I could ")
  tab.type("Type a word", "hibernate ")
  for (at, delay) in [(3, "0s"), (4, "0.16s"), (5, "0s")] {
    style = tab.attribute(css("#place-{at} .arriving"), "style") else ""
    expect style.contains("--delay: {delay}")
  }
}

test "on a phone the page fits, and the buttons stay where they are" {
  set_time_limit(120s)
  tab = open_muted()
  tab.resize(360, 740)
  before = tab.bounding_box("Surprise me")
  tab.click("Surprise me")
  expect tab.bounding_box("Surprise me") == before
  expect not tab.overflows_horizontally(css("html"))
}

test "Redo is beside Undo at any width, and at 390 pixels they don't have a row to themselves" {
  set_time_limit(120s)
  tab = open_muted()
  for width in [320, 360, 375, 390, 412, 600, 1000, 1280] {
    tab.resize(width, 800)
    (undo, redo) = (tab.bounding_box("Undo"), tab.bounding_box("Redo"))
    expect redo.y == undo.y and 0.0 <= redo.x - undo.x - undo.width < 8.0
    if width == 390 { expect undo.y == tab.bounding_box("Edit as text").y }
  }
}

test "random use never breaks the page" {
  set_time_limit(120s)
  open_muted().run_random_steps(60)
}
