import test_tabs { css }
import ./page_helpers { board, open_muted }

with test_tabs

test "a block that's dragged to the board is placed once" {
  tab = open_muted()
  tab.drag(css(".choice", text: "a"), css("#place-5"))
  expect tab.texts(css(".board .block")) == ["how", "I", "wish", "a"]
}

test "a block that's dropped elsewhere goes back" {
  tab = open_muted()
  tab.drag(css(".choice", text: "a"), css("h1"))
  expect board(tab) == "3how 1I 4wish" and tab.count(css(".held")) == 0
}

test "Escape abandons a drag" {
  tab = open_muted()
  tab.point_at(css(".choice", text: "a"), 5.0, 5.0)
  tab.pointer_down()
  tab.point_at(css(".board"), 200.0, 50.0)
  expect tab.texts(css(".held")) == ["a"]
  tab.press("escape")
  tab.pointer_up()
  expect tab.texts(css(".board .block")) == ["how", "I", "wish"] and tab.count(css(".held")) == 0
}

test "a block that's dragged away and back isn't placed" {
  tab = open_muted()
  tab.point_at(css(".tray .choice", text: "a"), 5.0, 5.0)
  tab.pointer_down()
  tab.point_at(css(".board"), 200.0, 50.0)
  tab.point_at(css(".tray .choice", text: "a"), 5.0, 5.0)
  tab.pointer_up()
  expect tab.texts(css(".board .block")) == ["how", "I", "wish"]
}

test "a double click places one word" {
  tab = open_muted()
  tab.double_click(css(".choice", text: "I"))
  expect tab.texts(css(".board .block")) == ["how", "I", "wish", "I"]
}
