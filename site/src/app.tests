import test_tabs { css, open_tab }

with test_tabs

test "the page opens on HOW I WISH, and a suggested word carries it on" {
  tab = open_tab("/")
  expect tab.texts(css(".digit"))[..8] == ["3", "1", "4", "1", "5", "9", "2", "6"]
  expect tab.texts(css(".choice")) == ["I", "a"]
  tab.click(css(".choice", text: "a"))
  expect tab.texts(css(".board .block")) == ["how", "I", "wish", "a"]
  expect tab.texts(css(".current .digit")) == ["5"]
  expect tab.texts(css(".tray h3"))[..2] == ["Nouns", "Adjectives"]
  expect tab.texts(css(".choice")).all(text => text.size == 5)
}
