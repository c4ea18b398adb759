import random
import test_tabs { BrowserTab, css }
import ./helpers { poem_of_letters }
import ./page_helpers {
  board, choose, copied, crosses, field, open_muted, open_new, open_on, open_on_birthday,
  open_on_digits, select, status,
}

with test_tabs

test "a whole line can be typed or pasted" {
  tab = open_muted()
  tab.type(field, "i COULD recollect pi, easily today. ")
  expect board(tab) == "3how 1I 4wish 1I 5could 9recollect 2pi 6easily 5today."
  expect tab.value(field) == "" and crosses(tab) == 0
}

test "a word of the wrong length bounces off, and holds back the words after it" {
  tab = open_muted()
  tab.type(field, "a moon could ")
  expect board(tab) == "3how 1I 4wish 1a" and tab.value(field) == "moon could "
  expect status(tab) == "Next: 5 letters. “moon” has 4 letters, so it doesn't fit here."
}

test "Escape drops a waiting line, and typing then carries on from the last word that was placed" {
  tab = open_muted()
  tab.paste(field, "a moon could ")
  tab.press_in(field, "escape")
  expect tab.value(field) == "" and board(tab) == "3how 1I 4wish 1a"
  expect status(tab) == "Next: 5 letters. This sentence can still be finished."
  tab.type(field, "comet ")
  expect copied(tab) == "How I wish a comet"
}

test "a word that's still being typed gets no complaint until it's too long" {
  tab = open_muted()
  tab.type(field, "a zq")
  expect tab.texts(css(".tray .note"))
    == ["No suggestion begins like that. Any word of the right length can be typed in."]
  expect status(tab) == "Next: 5 letters. This sentence can still be finished."
  tab.type(field, "zqzqzq")
  expect status(tab) == "Next: 5 letters. “zqzqzq” has 6 letters, so it doesn't fit here."
  expect copied(tab) == "How I wish a"
}

test "rubbing out a refused word doesn't let the next one slip onto its digit" {
  tab = open_muted()
  tab.paste(field, "a moon could ")
  tab.press_in(field, "home")
  for _ in 0..4 { tab.press("delete") }
  expect board(tab) == "3how 1I 4wish 1a" and tab.value(field) == " could "
}

test "a rubbed-out word can be replaced from the tray, or skipped with Enter" {
  tab = open_muted()
  tab.paste(field, "a moon could ")
  tab.press_in(field, "home")
  for _ in 0..4 { tab.press("delete") }
  if each(false, true) {
    choose(tab, "comet")
    expect board(tab) == "3how 1I 4wish 1a 5comet" and tab.value(field) == "could "
  } else {
    tab.press("enter")
    expect board(tab) == "3how 1I 4wish 1a 5could" and tab.value(field) == ""
  }
}

// Selects the first characters of the field.
fn select_start(tab: BrowserTab, count: Int) {
  tab.press_in(field, "home")
  for _ in 0..count { tab.press("shift+right") }
}

fn put_caret(tab: BrowserTab, at: Int) {
  tab.press_in(field, "home")
  for _ in 0..at { tab.press("right") }
}

test "the rest of the line waits when the space goes with the refused word" {
  tab = open_muted()
  tab.paste(field, "a moon could ")
  (selected, presses) = each((5, 1), (0, 5))
  select_start(tab, selected)
  for _ in 0..presses { tab.press("delete") }
  expect board(tab) == "3how 1I 4wish 1a" and tab.value(field) == "could "
  if each(false, true) {
    choose(tab, "comet")
    expect board(tab) == "3how 1I 4wish 1a 5comet" and tab.value(field) == "could "
  } else {
    tab.press("enter")
    expect board(tab) == "3how 1I 4wish 1a 5could" and tab.value(field) == ""
  }
}

// Every digit is a 4, so nothing but the field keeps a word from slipping.
test "once a refused word is mended, each word of the line is on the digit that it was meant for" {
  set_time_limit(120s)
  line = [("owls", " "), ("sing", ". "), ("alas", ", "), ("cats", " "), ("hide", "!")]
  (spoiled, mistake, key) = (each(0..5), each("ox", "it's", "zzzz"), each("delete", "backspace"))
  tab = open_on_digits([4])
  var pasted = ""
  for at, (text, mark) in line {
    pasted.add("{if at == spoiled { mistake } else { text }}{mark}")
  }

  tab.paste(field, pasted)

  tab.press_in(field, "home")
  for _ in mistake.bytes {
    if key == "backspace" { tab.press("right") }
    tab.press(key)
  }

  for letter in line[spoiled].0.chars { tab.press("{letter}") }
  expect board(tab) == "4owls 4sing. 4alas 4cats 4hide." and tab.value(field) == ""
}

fn press_keys(tab: BrowserTab, text: Str) {
  for key in text.chars {
    tab.press(if key == ' ' { "space" } else { "{key}" })
  }
}

type Rubbing = forward | backward | at_once

fn rub_out(tab: BrowserTab, count: Int, way: Rubbing) {
  select_start(tab, if way is :forward { 0 } else { count })
  if way is :backward { tab.press("right") }
  for _ in 0..if way is :at_once { 1 } else { count } {
    tab.press(if way is :backward { "backspace" } else { "delete" })
  }
}

type Mending = retyped | sent | chosen | skipped

test "however a refused word and its marks are rubbed out, the line waits for its writer" {
  set_time_limit(120s)
  (marks, way) = (each(" ", ". ", "!"), each(Rubbing.all))
  tab = open_on_digits([4])
  var expected = ""
  for mending in Mending.all {
    tab.paste(field, "owls ca{marks}cats hide.")
    rub_out(tab, 2 + marks.size, way)
    expect board(tab) == "{expected}4owls" and tab.value(field) == "cats hide."
    match mending {
      :retyped => press_keys(tab, "find ")
      :sent => press_keys(tab, "find")
      :chosen => {
        choose(tab, "find")

        // A pointer that's left over the tray would draw a foreseen word on the board.
        tab.hover(css("h1"))
      }
      :skipped => {}
    }

    if mending is :sent | :skipped { tab.press("enter") }
    expected.add("4owls{if mending is :skipped { "" } else { " 4find" }} 4cats 4hide. ")
    expect board(tab) == expected.trim() and tab.value(field) == ""
  }
}

test "what's left of a refused word isn't placed on the way to rubbing it out" {
  tab = open_muted()
  tab.paste(field, "also could calculate pi. ")
  key = each("backspace", "delete")
  put_caret(tab, if key == "backspace" { 4 } else { 0 })
  for _ in 0..4 {
    tab.press(key)
    expect board(tab) == "3how 1I 4wish" and tab.value(field).ends_with(" could calculate pi. ")
  }

  tab.press("I")
  expect copied(tab) == "How I wish I could calculate pi!" and crosses(tab) == 0
}

// Leaves "wish I could calculate pi. " in the field, with the caret after "wish".
fn open_on_shortened_word() -> BrowserTab {
  tab = open_new()
  tab.paste(field, "How I wished I could calculate pi. ")
  put_caret(tab, 6)
  for _ in 0..2 { tab.press("backspace") }
  expect board(tab) == "3how 1I" and tab.value(field) == "wish I could calculate pi. "
  tab
}

test "a refused word that's been shortened to fit is placed by Enter, or by a space after it" {
  tab = open_on_shortened_word()
  tab.press(each("enter", "space"))
  expect copied(tab) == "How I wish I could calculate pi!" and tab.value(field) == ""
}

test "a refused word that's been shortened to fit can be rubbed out without being placed" {
  tab = open_on_shortened_word()
  for _ in 0..4 { tab.press("backspace") }
  expect board(tab) == "3how 1I" and tab.value(field) == " I could calculate pi. "
}

test "typing further along the line doesn't place a refused word that's been shortened to fit" {
  tab = open_on_shortened_word()
  tab.press("end")
  press_keys(tab, "softly ")
  expect board(tab) == "3how 1I" and tab.value(field) == "wish I could calculate pi. softly "
}

// Every digit is a 1, so almost anything that's left of these lines would fit.
test "no deleting or cutting in the field changes the poem" {
  set_time_limit(120s)
  (line, seed) = (each("aIa, I a.", "Ia?", "a'I  aa a "), each(1..=3))
  var rng = random.new(seed)
  tab = open_on_digits([1])
  tab.paste(field, "a {line}")
  while not tab.value(field).is_empty() {
    put_caret(tab, rng.below(tab.value(field).size + 1))
    for _ in 0..rng.below(3) { tab.press("shift+right") }
    tab.press(["backspace", "delete", "ctrl+x"][rng.below(3)])
    expect board(tab) == "1a"
  }
}

test "a line goes on waiting while its later words are edited" {
  tab = open_on_digits([4])
  tab.paste(field, "ox grain cats ")
  rub_out(tab, each(3, 4, 9), each(Rubbing.forward, :at_once))
  tab.press("end")
  tab.press("backspace")
  press_keys(tab, " hide ")
  expect board(tab) == "" and tab.value(field).ends_with("cats hide ")
}

test "a replacement can be typed over the word and its space, or over the whole line" {
  tab = open_on_digits([4])
  tab.paste(field, "ox cats ")
  if each(false, true) { rub_out(tab, 3, :at_once) } else { select_start(tab, 3) }
  if each(false, true) { tab.type(field, "call. cats ") } else { press_keys(tab, "call.") }
  expect board(tab) == "4call. 4cats" and tab.value(field) == ""
}

// With the space gone, the field reads "gold" on the way.
test "a waiting word isn't joined to the letters before it, unless Enter is pressed" {
  tab = open_on_digits([4, 3])
  tab.paste(field, "go old ")
  select_start(tab, 3)
  for key in ["right", "backspace", "backspace"] { tab.press(key) }
  expect board(tab) == "" and tab.value(field) == "gold "
  tab.press("enter")
  expect board(tab) == "4gold"
}

test "a refused word can be replaced after Enter has trimmed it" {
  tab = open_muted()
  tab.paste(field, each("\tox", "ox\t"))
  tab.press("enter")
  expect tab.value(field) == "ox"
  tab.type(field, "a ")
  expect board(tab) == "3how 1I 4wish 1a"
}

test "a typed word with anything but the letters A to Z is refused" {
  tab = open_muted()
  tab.type(field, "I {each("can't", "café", "12345")} ")
  expect board(tab) == "3how 1I 4wish 1I"
  expect tab.has_text(css(".status-line"), "only have the letters A to Z")
}

test "typing narrows the tray, and choosing clears the field" {
  tab = open_muted()
  tab.type(field, "a Cl")
  expect tab.texts(css(".choice.block")) == ["clock", "cloud"]
  expect tab.texts(css(".dead-end")) == ["climb"]
  choose(tab, "cloud")
  expect board(tab) == "3how 1I 4wish 1a 5cloud" and tab.value(field) == ""
}

test "Enter places a word, and Backspace in an empty field takes it out" {
  tab = open_muted()
  tab.type(field, "a")
  tab.press_in(field, "enter")
  expect board(tab) == "3how 1I 4wish 1a"
  tab.key_down("backspace")
  tab.key_repeat("backspace")
  expect board(tab) == "3how 1I 4wish"
}

test "Backspace in a new poem does nothing" {
  (tab, text, placed) = if each(false, true) {
    (open_on_birthday("1990-04-12", "Day first"), "I", "1I")
  } else {
    (open_new(), "How", "3how")
  }

  offered = tab.texts(css(".choice"))
  tab.press_in(field, "backspace")
  expect tab.texts(css(".choice")) == offered and offered[0].size == text.size
  expect tab.is_disabled("Undo")
  tab.type(field, "{text} ")
  expect board(tab) == placed
}

test "a Backspace too many adds no step for Undo" {
  tab = open_muted()
  for _ in 0..5 { tab.press_in(field, "backspace") }
  expect board(tab) == "" and tab.attribute(css(".current"), "id") == "place-0"
  tab.click("Undo")
  expect board(tab) == "3how"
}

test "a typed full stop goes after the word that it was typed after" {
  tab = open_muted()
  tab.type(field, "I dance ")
  select(tab, 2)
  if each(false, true) { tab.type(field, "sing.") } else { tab.paste(field, "sing...") }
  expect board(tab) == "3how 1I 4sing. 1I 5dance"
}

test "the second of two full stops that are typed in a row goes where Full stop would" {
  tab = open_muted()
  tab.type(field, "I dance ")
  select(tab, 2)
  tab.type(field, "sing...")
  expect board(tab) == "3how 1I 4sing. 1I 5dance."
}

test "a word of one's own is placed once it has a part of speech" {
  tab = open_muted()
  tab.type(field, "a zebra hesitated.")
  expect board(tab) == "3how 1I 4wish 1a"
  expect tab.texts(css(".use:has(.block) small"))
    == ["a noun, like river", "an adjective, like quiet"]
  tab.click("zebra as a noun, like river")
  expect board(tab) == "3how 1I 4wish 1a 5zebra 9hesitated."
}

test "a typed word takes the meaning that the rest of its sentence needs" {
  tab = open_muted()
  tab.type(
    field,
    "I could recollect pi. follow. dream the {each("river vanished", "quiet universe hesitated")}.",
  )
  expect tab.value(field) == "" and crosses(tab) == 0
}

test "a typed full stop can change the meaning of the word before it" {
  tab = open_muted()
  tab.type(field, "I could recollect pi. tigers adore her.")
  expect board(tab).ends_with("5adore 3her.") and crosses(tab) == 0
}

test "the last word fills the sheet, and one more is held back" {
  set_time_limit(120s)
  var almost_full = poem_of_letters("z", 313)
  almost_full.toggle_stop(312)
  tab = open_on(almost_full)
  tab.type(field, "hum a ")
  expect board(tab).ends_with(" 6zzzzzz. 3hum") and tab.count(css(".board .block")) == 314
  expect tab.value(field) == "a " and tab.count(css(".choice")) == 0
  tab.click("Take out")
  expect board(tab).ends_with(" 6zzzzzz.") and tab.count(css(".board .block")) == 313
}
