import test_tabs { css }
import ./page_helpers { board, crosses, field, open_muted, open_on_birthday, select }

with test_tabs

const kind = "Kind of word"

test "picking a word shows its kind, and the crosses and the tray go by a change to it" {
  tab = open_muted()
  expect not tab.is_visible(kind)
  select(tab, 2)
  expect tab.value(kind) == "a verb, like know" and not tab.is_visible("Article")
  tab.type(kind, "a plural, like rivers")
  expect board(tab) == "3how 1I 4wish" and crosses(tab) == 1
  tab.type(kind, "a verb, like sing")
  select(tab, 2)
  expect crosses(tab) == 0 and tab.texts(css(".choice.block")) == ["a"]
  tab.click("Undo")
  select(tab, 2)
  expect tab.value(kind) == "a plural, like rivers"
}

test "a word's article can be changed, and lasts through other kinds and a reload" {
  tab = open_muted()
  tab.type(field, "I could recollect an honour ")
  tab.press_in("honour as a noun, like river", "enter")
  select(tab, 7)
  expect tab.value("Article") == "a" and crosses(tab) == 1
  tab.type("Article", "an honour")
  expect crosses(tab) == 0
  for hint in ["a verb, like sang", "an adjective, like quiet", "a noun, like river"] {
    tab.type(kind, hint)
  }

  tab.reload()
  select(tab, 7)
  expect tab.value("Article") == "an" and crosses(tab) == 0
}

test "a kind that the writer gave isn't reread at the next word" {
  tab = open_on_birthday("5350-01-01", "Year first")
  tab.type(field, "dream ")
  select(tab, 0)
  tab.type(kind, "a noun, like river")
  select(tab, 0)
  tab.type(field, "the ")
  select(tab, 0)
  expect tab.value(kind) == "a noun, like river" and crosses(tab) == 1
}

test "a word of one's own can be a preposition" {
  tab = open_on_birthday("2443-01-01", "Year first")
  tab.type(field, "we sail over her.")
  tab.press_in("over as a preposition, like beneath", "enter")
  expect board(tab) == "2we 4sail 4over 3her." and crosses(tab) == 0
}
