import random
import test_tabs { BrowserTab, css, wait }
import ./page_helpers {
  board, copied, crosses, delete, field, open_muted, open_new, open_on_birthday, open_rows, select,
  titles, use_text,
}

with test_tabs

const box = "Poem text"
const warning = "Cancel drops your changes."

fn remark(tab: BrowserTab) -> Text { tab.texts(css("#box-remark"))[0] }

fn guessed(tab: BrowserTab) -> List<Text> { tab.texts(css(".place:has(.guessed) .block")) }

const archimedes = """
  Now I, even I, would celebrate
  In rhymes unapt the great
  Immortal Syracusan, rivaled nevermore,
  Who in his wondrous lore,
  Passed on before,
  Left men his guidance
  How to circles mensurate.
  """

test "a verse goes in whole, as one step, and comes back as it was written" {
  set_time_limit(120s)
  tab = open_new()
  use_text(tab, archimedes)
  expect tab.count(css(".board .block")) == 31 and crosses(tab) == 1
  expect tab.count(css("dialog, .use")) == 0
  tab.click("Undo")
  expect board(tab) == "" and tab.is_disabled("Undo")
  tab.click("Redo")
  expect copied(tab) == archimedes
  marked = guessed(tab)
  tab.reload()
  expect copied(tab) == archimedes and guessed(tab) == marked and marked.has("Syracusan")
  expect tab.texts(css(".verse p")).join("\n") == archimedes
  expect tab.texts(css("#spiral [href]")).join(" ") == archimedes.replace("\n", " ")
}

test "each word is shown with its digit, and the text can't be used while one doesn't fit" {
  tab = open_muted()
  tab.click("Edit as text")
  expect tab.value(box) == "How I wish" and remark(tab) == "Word 4 would have 1 letter."
  tab.type(box, "How I wish I can recollect pi")
  expect remark(tab) == "Word 5, “can”, has 3 letters and needs 5."
  expect tab.texts(css(".tallied small")).join("") == "3141592"
  expect tab.texts(css(".tallied span")).join(" ") == "How I wish I can recollect pi"
  for (word, wrong) in [("can", "can"), ("can't", "can't"), ("could?!", "!")] {
    tab.type(box, "How I wish I {word} recollect pi")
    expect tab.is_disabled("Use this text") and remark(tab).lower_ascii().contains("word 5")
    expect tab.texts(css(".misfit span, .stray")) == [wrong]
  }

  tab.type(box, "How I wish I _ recollect pi")
  tab.click("Use this text")
  expect copied(tab) == "How I wish I _____ recollect pi"
  select(tab, 4)
  open_rows(tab)
  expect tab.texts(css(".choice.block")).has("could")
}

test "the box says when the sheet is full, and counts the words past the first that's too many" {
  set_time_limit(120s)
  tab = open_muted()
  tab.click("Edit as text")
  tab.type(box, "{"_ ".repeat(313)}sky")
  expect remark(tab) == "That's the last digit that fits on the sheet."
  tab.paste(box, " a b c d")
  expect remark(tab) == "Word 315 is one too many. A poem has 314 places."
  expect tab.texts(css(".tally"))[0].ends_with("and 3 more") and tab.is_disabled("Use this text")
}

test "deleting a word shows the rest on their new digits, and canceling changes nothing" {
  tab = open_muted()
  tab.type(field, "I could recollect pi easily today.")
  before = board(tab)
  tab.click("Edit as text")
  tab.type(box, tab.value(box).replace("wish ", ""))
  expect remark(tab) == "Word 3, “I”, has 1 letter and needs 4."
  expect tab.texts(css(".misfit small")).join("") == "415926"
  tab.click("Cancel")
  expect board(tab) == before
  tab.click("Edit as text")
  expect tab.value(box) == "How I wish I could recollect pi easily today!"
}

test "Escape leaves a changed text in the box, and Cancel drops it" {
  tab = open_muted()
  tab.click("Edit as text")
  tab.type(box, "How I wish I could calculate pi")
  for _ in 0..3 { tab.press("escape") }
  expect tab.is_visible(box) and tab.value(box) == "How I wish I could calculate pi"
  expect tab.is_visible(warning)
  tab.click("Use this text")
  expect copied(tab) == "How I wish I could calculate pi"

  tab.click("Edit as text")
  expect not tab.is_visible(warning)
  tab.press("escape")
  expect not tab.is_visible(box)

  tab.click("Edit as text")
  tab.type(box, "{tab.value(box)} easily")
  tab.click("Cancel")
  expect not tab.is_visible(box) and copied(tab) == "How I wish I could calculate pi"
}

type Slip = escape | shifted_escape | held_escape | click_outside | tab_away | add_letter | rub_out

fn slip_up(tab: BrowserTab, slip: Slip) {
  match slip {
    :escape => tab.press("escape")
    :shifted_escape => tab.press("shift+escape")
    :held_escape => {
      tab.key_down("escape")
      for _ in 0..3 { tab.key_repeat("escape") }
      tab.key_up("escape")
    }
    :click_outside => {
      tab.point_at(css("dialog"), -10.0, -10.0)
      tab.pointer_down()
      tab.pointer_up()
    }
    :tab_away => tab.press("tab")
    :add_letter | :rub_out => {
      tab.press_in(box, "end")
      tab.press(if slip is :rub_out { "backspace" } else { "x" })
    }
  }
}

// The click takes this to Chromium, which closes a dialog at a second Escape even if the page
// refused the first.
test "nothing but its two buttons closes a box whose text has changed" {
  set_time_limit(120s)
  var rng = random.new(each(1..=3))
  tab = open_muted()
  tab.click("Edit as text")
  slip_up(tab, :click_outside)
  var text = "How I wish"
  for _ in 0..30 {
    slip = Slip.all[rng.below(Slip.all.size)]
    slip_up(tab, slip)
    if slip is :add_letter { text.add("x") }
    if slip is :rub_out { text.truncate(text.size - 1) }
    if slip is :escape | :shifted_escape | :held_escape and text == "How I wish" {
      expect not tab.is_visible(box)
      tab.click("Edit as text")
    }

    expect tab.count(css("dialog:modal")) == 1 and tab.value(box) == text
    expect tab.is_visible(warning) == (text != "How I wish")
  }
}

test "an unlisted word is guessed, until its writer says what it is" {
  tab = open_new()
  use_text(tab, "Now I seek a zebra.")
  expect crosses(tab) == 0 and guessed(tab) == ["zebra"]
  select(tab, 4)
  expect tab.value("Kind of word") == "a noun, like river"
  tab.type("Kind of word", "a verb, like sing")
  expect crosses(tab) == 1 and guessed(tab) == []
  use_text(tab, "Now I find a zebra.")
  expect crosses(tab) == 1 and guessed(tab) == [] and copied(tab) == "Now I find a zebra."
}

test "a guess is cleared by a change of article, or by agreeing with it" {
  tab = open_new()
  use_text(tab, "Now I seek a Zebra.")
  select(tab, 4)
  is_agreed = each(false, true)
  if is_agreed { tab.click("That's right") } else { tab.type("Article", "an Zebra") }
  use_text(tab, "Now I find a Zebra.")
  expect guessed(tab) == [] and (crosses(tab) == 0) == is_agreed
}

test "a sentence from the box gets no cross if any reading allows that" {
  (date, text) = each(
    ("4641-01-01", "Hope leaves fall."),
    ("2446-01-01", "We sail over rivers."),
    ("1426-01-01", "I have an honour."),
  )
  tab = open_on_birthday(date, "Year first")
  use_text(tab, text)
  expect copied(tab) == text and crosses(tab) == 0
}

test "changing a semicolon to a comma joins two sentences" {
  tab = open_new()
  tab.type(field, "now I rest; a comet dissolves?")
  use_text(tab, "Now I rest, a comet dissolves?")
  expect crosses(tab) == 1
}

test "the poem's own text adds no step, and another keeps its capitals and stanzas" {
  tab = open_muted()
  tab.type(field, "I could recollect pi.")
  tab.reload()
  tab.click("Edit as text")
  expect tab.value(box) == "How I wish I could recollect pi!"
  tab.click("Use this text")
  expect tab.is_disabled("Undo")

  tab.click("Edit as text")
  tab.type(box, "how I wish\n\n\n\nI could   Recollect pi. Lo")
  expect tab.is_disabled("Use this text")
    and remark(tab) == "Word 8, “Lo”, has 2 letters and needs 6."
  tab.type(box, tab.value(box).replace("Lo", "Hooray"))
  tab.click("Use this text")
  expect copied(tab) == "how I wish\n\nI could Recollect pi. Hooray"
}

test "the box works by keyboard, and Enter or Undo in it leaves the poem alone" {
  tab = open_muted()
  tab.type(field, "a ")
  tab.press_in("Edit as text", "enter")
  expect tab.is_focused(box)
  for key in ["ctrl+z", "end", "enter", "c", "o", "m", "e", "t"] { tab.press(key) }
  expect board(tab) == "3how 1I 4wish 1a"
  for key in ["tab", "tab", "tab", "enter"] { tab.press(key) }
  expect tab.is_focused("Edit as text") and copied(tab) == "How I wish a\ncomet"
}

test "the box fits a phone, even with a word that's far too long, and shows the latest word" {
  set_time_limit(120s)
  tab = open_muted()
  tab.resize(360, 640)
  tab.click("Edit as text")
  tab.type(box, archimedes)
  tab.type(box, "{archimedes} {"m".repeat(40)}")
  wait(1s)
  expect tab.bounding_box(css(".misfit")).overlaps(tab.bounding_box(css(".tally")))
  for target in [box, css(".tally"), "Cancel", "Use this text"] {
    bounds = tab.bounding_box(target)
    expect bounds.x >= 0.0
      and bounds.x + bounds.width <= 360.0
      and bounds.y + bounds.height <= 640.0
  }
}

test "the box doesn't write over what another tab does while it's open" {
  set_time_limit(120s)
  (first, second) = (open_new(), open_muted())
  first.type(field, "now ")
  first.click("Edit as text")
  (is_deleted, is_edited) = (each(false, true), each(false, true))
  if is_deleted { delete(second, "Now") } else { second.type(field, "a ") }

  if is_edited { first.type(box, "Now I sing") }
  first.click("Use this text")
  var expected: List<Text> = ["How I wish"]
  if not is_deleted { expected.insert(0, "Now a") }
  if is_edited { expected.insert(0, "Now I sing") }
  expect titles(first) == expected
}
