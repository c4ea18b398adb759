// Starting, listing and deleting poems.
import test_tabs { css }
import ./page_helpers { begin, board, choose, open, open_muted, open_new, titles }

with test_tabs

test "a reload comes back to the poem that was open" {
  tab = open_new()
  choose(tab, "now")
  tab.reload()
  expect board(tab) == "3now"
}

test "asking twice for a new poem makes just one" {
  tab = open_muted()
  for _ in 0..2 { tab.click("New poem") }
  expect titles(tab) == ["An empty poem", "How I wish"]
}

test "each new poem leaves all the earlier ones as they were" {
  tab = open_muted()
  for text in ["now", "may", "see", "hum"] { begin(tab, text) }
  tab.reload()
  tab.click("My poems")
  expect tab.texts(css(".open span")) == ["Hum", "See", "May", "Now", "How I wish"]
  tab.click("Delete May")
  tab.click("Delete")
  expect tab.texts(css(".open span")) == ["Hum", "See", "Now", "How I wish"]
}

test "deleting the open poem asks first, and then opens another" {
  tab = open_new()
  choose(tab, "now")
  tab.click("My poems")
  tab.click("Delete Now")
  tab.click("Cancel")
  tab.click("Delete Now")
  tab.click("Delete")
  expect tab.texts(css(".open span")) == ["How I wish"]
  tab.click("Close")
  expect board(tab) == "3how 1I 4wish" and tab.is_disabled("Undo")
}

test "Undo doesn't reach back from a new poem into the one before" {
  tab = open_muted()
  choose(tab, "a")
  tab.click("New poem")
  expect tab.is_disabled("Undo")
  choose(tab, "now")
  open(tab, "How I wish a")
  expect board(tab) == "3how 1I 4wish 1a" and tab.is_disabled("Undo")
}
