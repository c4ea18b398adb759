import test_tabs { BrowserTab, css }
import ./page_helpers {
  board, choose, copied, crosses, field, open_muted, open_new, open_on_birthday, open_on_digits,
  open_rows, select, status,
}

with test_tabs

test "pointing at a word shows a way to finish, and changes nothing" {
  tab = open_muted()
  tab.hover(css(".choice", text: "a"))
  expect tab.texts(css(".foreseen")).map(text => text.size) == [1, 5, 9]
  tab.hover(css("h1"))
  expect tab.count(css(".foreseen")) == 0 and board(tab) == "3how 1I 4wish"
}

test "a dead end is set apart, and shows where it gets stuck" {
  tab = open_muted()
  for _ in 0..3 { tab.click("Take out") }
  open_rows(tab)
  expect tab.texts(css(".choice.block")).has("how")
    and not tab.texts(css(".choice.block")).has("the")
  tab.hover(css(".choice", text: "how"))
  expect crosses(tab) == 0
  tab.hover(css(".dead-end", text: "the"))
  expect tab.attribute(css(".place.stuck"), "id") == "place-1"
}

test "a dead end can be taken anyway, and a full stop gets out of it" {
  tab = open_muted()
  for _ in 0..3 { tab.click("Take out") }
  choose(tab, "the")
  expect tab.has_text(css(".status-line"), "Dead end: the grammar can't get past word 2.")
  expect tab.count(css(".choice.block")) == 0
  tab.click("Full stop")
  expect status(tab) == "Next: 1 letter. A new sentence begins here."
  expect tab.texts(css(".choice.block")) == ["I", "O"]
  expect tab.attribute(css(".place.stuck"), "id") == "place-0"
}

test "on digits that no sentence fits, every word is a dead end, and one can still be typed" {
  tab = open_on_birthday("1111-11-11", "Day first")
  expect status(tab)
    == "Next: 1 letter. No sentence fits on the digits that are left, so this is a good place to end."
  expect tab.is_disabled("Surprise me") and tab.count(css(".choice.block")) == 0
  expect tab.texts(css(".dead-end")) == ["a", "I", "O"]
  tab.type(field, "I ")
  expect board(tab) == "1I" and crosses(tab) == 1
}

test "the tray shows its tips until the poem has six words" {
  tab = open_new()
  expect tab.is_visible(css(".tips"))
  tab.type(field, "How I wish I could ")
  expect tab.is_visible(css(".tips"))
  tab.type(field, "calculate ")
  expect not tab.is_visible(css(".tips"))
}

test "a row opens to show as many more words as it said" {
  tab = open_muted()
  choose(tab, "a")
  before = tab.count(css(".choice"))
  tab.click("9 more nouns")
  expect tab.count(css(".choice")) == before + 9
}

test "a plain sentence with be gets no cross" {
  (date, sentence, expected) = each(
    ("1254-01-01", "I am quiet rain.", 0),
    ("2337-01-01", "we are old friends.", 0),
    ("1247-01-01", "I am here tonight.", 0),
    ("3237-01-01", "she is old friends.", 1),
  )
  tab = open_on_birthday(date, "Year first")
  tab.type(field, sentence)
  expect tab.count(css(".board .block")) == 4 and crosses(tab) == expected
}

test "a word of place is suggested after be, and a word of time is a dead end" {
  tab = open_on_birthday("1990-04-12", "Day first")
  tab.type(field, "I am ")
  open_rows(tab)
  offered = tab.texts(css(".choice.block"))
  expect offered.has("here") and not offered.has("soon")
  (text, expected) = each(("here", 0), ("soon", 1))
  tab.type(field, "{text}.")
  expect board(tab) == "1I 2am 4{text}." and crosses(tab) == expected
}

fn good_uses(tab: BrowserTab) -> List<Text> { tab.texts(css(".use:has(.block) small")) }

const after_an_article: List<Text> = ["a noun, like river", "an adjective, like quiet"]

test "a listed word that's a dead end can be taken as another kind" {
  tab = open_muted()
  tab.type(field, "a climb")
  expect tab.is_visible("As it's listed, “climb” is a dead end. Do you mean it another way?")
  expect good_uses(tab) == after_an_article
  tab.press_in("climb as a noun, like river", "enter")
  expect copied(tab) == "How I wish a climb" and crosses(tab) == 0
}

test "the writer can say that it's an honour" {
  tab = open_muted()
  tab.type(field, "I could recollect an honour ")
  expect tab.is_visible("a honour") and good_uses(tab) == []
  tab.click("Switch to “an”")
  expect tab.is_visible("an honour") and good_uses(tab) == after_an_article
  tab.press_in("honour as a noun, like river", "enter")
  tab.click("Full stop")
  expect tab.screen().contains("How I wish I could recollect an honour!") and crosses(tab) == 0
  tab.reload()
  select(tab, 6)
  expect crosses(tab) == 0 and tab.texts(css(".choice.block")).has("an")
}

test "the writer can say that it's a unison, and switch back" {
  tab = open_muted()
  tab.type(field, "I could recollect an unison ")
  expect tab.is_visible("an unison") and good_uses(tab) == after_an_article
  for (button, shown, good) in [("a", "a unison", 0), ("an", "an unison", 2)] {
    tab.press_in("Switch to “{button}”", "enter")
    expect tab.is_visible(shown) and good_uses(tab).size == good
  }
}

fn say_article(tab: BrowserTab, article: Str, text: Str) {
  if not tab.is_visible("{article} {text}") { tab.click("Switch to “{article}”") }
  expect tab.is_visible("{article} {text}")
}

test "however a word is spelled, the tray and the crosses go by the article that its writer gave" {
  set_time_limit(120s)
  (text, said, written) = (each("zephyr", "octave"), each("a", "an"), each("a", "an"))
  (hint, ending) = each((after_an_article[0], "sleeps."), (after_an_article[1], "candle vanishes."))

  // These digits have room for "a zephyr sleeps" and "a zephyr candle vanishes".
  tab = open_on_digits([written.size, 6, 6, 8])
  tab.paste(field, "{written} {text} {ending}")
  say_article(tab, said, text)
  expect good_uses(tab) == if said == written { after_an_article } else { [] }
  tab.press_in("{text} as {hint}", "enter")

  expected = if said == written { 0 } else { 1 }
  expect board(tab).ends_with(".") and crosses(tab) == expected
  for button in ["Undo", "Redo"] {
    for _ in 0..3 { tab.click(button) }
  }

  tab.reload()
  expect board(tab).ends_with(".") and crosses(tab) == expected
  select(tab, 0)
  expect tab.texts(css(".choice.block")).has(written) == (said == written)
}

test "a word of the list keeps its writer's article, whatever is typed after it" {
  tab = open_on_digits([1, 6, 6, 8])
  tab.type(field, "a anchor")
  say_article(tab, "a", "anchor")
  tab.press_in(each("anchor as a noun, like river", field), "enter")
  tab.type(field, "sleeps.")
  expect board(tab) == "1a 6anchor 6sleeps." and crosses(tab) == 0
}

test "a switch of article lasts while its word is in the field, and doesn't carry over to the next" {
  tab = open_on_digits([1, 6, 6, 8])
  tab.type(field, "a octave")
  say_article(tab, "a", "octave")
  tab.press_in(field, "enter")
  expect tab.is_visible("a octave")
  match each("retyped", "cleared", "placed") {
    "retyped" => tab.type(field, "oboist")
    "cleared" => tab.press("escape")
    else => tab.press_in("octave as an adjective, like quiet", "enter")
  }

  tab.type(field, "octave")
  expect tab.is_visible("an octave")
}

test "a switch of article doesn't carry over to the same word again in a pasted line" {
  tab = open_on_digits([1, 6, 6, 8])
  tab.paste(field, "a octave octave ")
  say_article(tab, "a", "octave")
  tab.press_in("octave as an adjective, like quiet", "enter")
  expect board(tab) == "1a 6octave" and tab.is_visible("an octave")
}
