import test_tabs { css }
import ./page_helpers {
  board, choose, copied, crosses, field, open_muted, select, status, use_text,
}

with test_tabs

test "taking a word from the middle leaves the later words on their digits" {
  tab = open_muted()
  select(tab, 1)
  tab.click("Take out")
  expect board(tab) == "3how 1 4wish" and tab.is_disabled("Take out")
  choose(tab, "I")
  expect board(tab) == "3how 1I 4wish"
  expect tab.attribute(css(".current"), "id") == "place-3"
}

test "a selected word is swapped in place" {
  tab = open_muted()
  select(tab, 0)
  choose(tab, "now")
  expect board(tab) == "3now 1I 4wish"
}

test "a place past the end, or a second click, goes back to the end" {
  tab = open_muted()
  select(tab, 0)
  select(tab, each(0, 9))
  expect tab.attribute(css(".current"), "id") == "place-3"
}

test "a full stop goes on and comes off" {
  tab = open_muted()
  tab.click("Full stop")
  expect board(tab) == "3how 1I 4wish."
  tab.click("Remove full stop")
  expect board(tab) == "3how 1I 4wish"
}

test "the poem can be emptied, and each edit undone and redone" {
  tab = open_muted()
  expect tab.is_disabled("Undo")
  for _ in 0..3 { tab.click("Take out") }
  expect board(tab) == "" and tab.is_disabled("Take out") and tab.is_disabled("Full stop")
  tab.click("Undo")
  tab.press("ctrl+z")
  expect board(tab) == "3how 1I"
  tab.click("Redo")
  expect board(tab) == "3how" and tab.attribute(css(".current"), "id") == "place-1"
}

test "Ctrl+Shift+Z redoes one step, and a new word then drops the rest" {
  tab = open_muted()
  tab.type(field, "a comet ")
  for _ in 0..2 { tab.click("Undo") }
  tab.press_in("Full stop", "ctrl+shift+z")
  expect copied(tab) == "How I wish a" and tab.is_enabled("Redo")
  tab.type(field, "cloud ")
  expect copied(tab) == "How I wish a cloud" and tab.is_disabled("Redo")
}

test "a surprise finishes the sentence, and is undone in one step" {
  tab = open_muted()
  choose(tab, "a")
  tab.click("Surprise me")
  expect board(tab).starts_with("3how 1I 4wish 1a 5") and board(tab).ends_with(".")
  expect crosses(tab) == 0
  tab.click("Undo")
  expect board(tab) == "3how 1I 4wish 1a"
}

test "a surprise fills a whole sheet of gaps, and is undone in one step" {
  set_time_limit(60s)
  tab = open_muted()
  use_text(tab, "{"_ ".repeat(313)}sky")
  select(tab, 0)
  tab.click("Surprise me")
  blocks = tab.texts(css(".board .block"))
  expect blocks.size == 314 and blocks[313] == "sky" and crosses(tab) == 0
  tab.click("Undo")
  expect tab.texts(css(".board .block")) == ["sky"] and tab.count(css(".socket")) == 313
}

test "the status line follows the cursor and the sentence" {
  tab = open_muted()
  expect status(tab) == "Next: 1 letter. That's a sentence. Give it a full stop, or carry on."
  select(tab, 0)
  expect status(tab) == "Swap “how”: 3 letters. The other words stay on their digits."
  tab.click("Take out")
  expect status(tab) == "Fill the gap: 3 letters. This sentence can still be finished."
}

test "when nothing can follow a sentence, the tray offers to end it" {
  tab = open_muted()
  select(tab, 2)
  choose(tab, "sigh")
  expect tab.has_text(css(".status-line"), "Nothing can follow this sentence")
  tab.click("End the sentence here")
  expect board(tab) == "3how 1I 4sigh."
}
