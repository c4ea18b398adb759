import test_tabs { BrowserTab, css }
import ./helpers { born_on, poem_of_letters }
import ./page_helpers {
  board, colophons, copied, delete, field, open, open_muted, open_on, open_on_birthday, select,
  use_text,
}

with test_tabs

const way = "How you write dates"
const accept = "Use these dates"

fn open_with(text: Str) -> BrowserTab {
  tab = open_on_birthday("1990-04-12", "Day first")
  use_text(tab, text)
  tab
}

fn change_date(tab: BrowserTab, date: Str) {
  tab.click("Change dates")
  tab.type("Birthday 1", date)
  tab.click(accept)
}

// The rails and the spiral begin with these digits, and the sheet names these dates.
fn expect_on(tab: BrowserTab, digits: Str, dates: Str) {
  for place in [css(".digit"), css(".spiral-digit")] {
    expect tab.texts(place)[..digits.size].join("") == digits
  }

  expect tab.texts(css(".colophon"))[0].cut_text(" on the digits of ").1 == dates
}

fn outcome(tab: BrowserTab) -> Text { tab.texts(css(".outcome p")).join(" | ") }

test "birthdays start a poem of their own, and the one on pi is kept" {
  tab = open_muted()
  tab.click("Birthdays")
  expect tab.is_disabled("Start the poem")
  tab.type("Birthday 1", "1990-07-25")
  tab.click("Add someone else")
  tab.type("Birthday 2", "2004-10-03")
  tab.click("Add someone else")
  tab.type("How you write dates", "Month first")
  expect tab.texts(css(".round b")).join("") == "72519901032004"
  tab.click("Start the poem")
  expect tab.texts(css(".digit"))[..16].join("") == "7251990103200472" and board(tab) == ""

  tab.type(field, "tonight we share a beautiful enchanted watermelon.")
  expect board(tab) == "7tonight 2we 5share 1a 9beautiful 9enchanted 0watermelon."
  expect tab.texts(css(".colophon")) == ["7 words on the digits of 7/25/1990 & 10/3/2004"]
  expect tab.texts(css(".spiral-digit"))[..8].join("") == "72519901"

  open(tab, "How I wish")
  expect board(tab) == "3how 1I 4wish" and tab.is_disabled("Undo")
}

test "canceling the birthdays changes nothing" {
  tab = open_muted()
  tab.click("Birthdays")
  tab.type("Birthday 1", "1990-07-25")
  tab.click("Cancel")
  expect board(tab) == "3how 1I 4wish"
}

test "a corrected year changes the open poem's digits, and is saved" {
  tab = open_with("I am\nhere!")
  tab.click("Change dates")
  expect tab.value("Birthday 1") == "1990-04-12" and tab.value(way) == "day_first"
  expect tab.texts(css(".round b")).join("") == "1241990"
  tab.type("Birthday 1", "1985-04-12")
  expect tab.texts(css(".round b")).join("") == "1241985"
  expect outcome(tab) == "Every word fits these digits."
  tab.click(accept)
  expect not tab.screen().contains("Took out")
  for _ in 0..2 {
    expect tab.texts(css(".verse p")) == ["I am", "here!"]
    expect_on(tab, "1241985124", "12.4.1985")
    expect tab.texts(css(".colophon")) == ["3 words on the digits of 12.4.1985"]
    expect colophons(tab) == ["3 words on the digits of 12.4.1985", "3 words on the digits of π"]
    tab.reload()
  }

  tab.click("Edit as text")
  tab.type("Poem text", "I am here! A beautiful mountain sings")
  expect tab.texts(css(".tallied small")).join("") == "1241985" and tab.is_enabled("Use this text")
}

test "Undo brings back the old dates, and Redo the new" {
  tab = open_with("I am\nhere!")
  change_date(tab, "1985-04-12")
  tab.click("Undo")
  expect_on(tab, "1241990", "12.4.1990")
  expect board(tab) == "1I 2am 4here."
  tab.click("Redo")
  expect_on(tab, "1241985", "12.4.1985")
}

test "someone can be added and left out again, but one date is needed" {
  tab = open_with("I am\nhere!")
  for button in ["Change dates", "Add someone else"] { tab.click(button) }
  tab.type("Birthday 2", "1992-07-03")
  tab.click(accept)
  expect_on(tab, "12419903719921", "12.4.1990 & 3.7.1992")

  tab.click("Change dates")
  tab.type("Birthday 2", "")
  tab.click(accept)
  expect_on(tab, "12419901241990", "12.4.1990")

  tab.click("Change dates")
  expect tab.count(css("dialog input")) == 1
  tab.type("Birthday 1", "")
  expect tab.is_disabled(accept) and outcome(tab) == "At least one date is needed."
}

test "canceling Change dates changes nothing, and nor does using the dates as they were" {
  tab = open_with("I am\nhere!")
  tab.reload()
  select(tab, 1)
  before = tab.screen()
  tab.click("Change dates")
  tab.type("Birthday 1", "1985-04-12")
  if each(false, true) { tab.click("Cancel") } else { tab.press("escape") }
  tab.click("Change dates")
  expect tab.value("Birthday 1") == "1990-04-12"
  tab.click(accept)
  expect_on(tab, "1241990", "12.4.1990")
  expect tab.is_disabled("Undo") and tab.screen() == before
}

test "the tray follows another way of writing the date" {
  tab = open_on_birthday("1990-04-12", "Day first")
  tab.click("Change dates")
  tab.type(way, "Month first")
  tab.click(accept)
  expect_on(tab, "4121990", "4/12/1990")
  offered = tab.texts(css(".choice"))
  expect not offered.is_empty() and offered.all(text => text.size == 4)
}

test "a poem from the last release opens the form on its dates, and one on pi has no form" {
  tab = open_muted()
  expect board(tab) == "3how 1I 4wish" and not tab.is_visible("Change dates")
  (saved, order) = each(
    (`"dates":["4/12/1990","7/3/1992"],"digits":[4,1,2,1,9,9,0,7,3,1,9,9,2]`, "month_first"),
    (`"dates":["12.4.1990","3.7.1992"],"digits":[1,2,4,1,9,9,0,3,7,1,9,9,2]`, "day_first"),
    (
      `"dates":["1990-04-12","1992-07-03"],"digits":[1,9,9,0,0,4,1,2,1,9,9,2,0,7,0,3]`,
      "year_first",
    ),
  )
  text = `{"leaves":[{"id":1,"poem":{"source":{"birthdays":{SAVED}},"slots":[]}}],"last_used":1,"next_id":2,"unread":[]}`
  tab.store(:unsent, "notebook", text.replace("SAVED", saved))
  tab.reload()
  tab.click("Change dates")
  expect tab.value("Birthday 1") == "1990-04-12" and tab.value("Birthday 2") == "1992-07-03"
  expect tab.value(way) == order
  tab.click(accept)
  expect tab.is_disabled("Undo")
}

test "words that won't fit are named first and leave gaps, and one Undo brings them back" {
  text = "I am here; a beautiful,\nenchanted!\n\nWatermelon\nI go"
  tab = open_with(text)
  stored = tab.stored(:unsent, "notebook")
  tab.click("Change dates")
  tab.type("Birthday 1", "1980-04-12")
  expect outcome(tab)
    == "1 word doesn't fit these digits, and will be taken out. No other word moves. | enchanted"
  tab.type("Birthday 1", "1985-04-12")
  expect outcome(tab).starts_with("2 words don't fit")
  expect tab.texts(css(".misfits")) == ["enchanted, Watermelon"]
  tab.click(accept)
  expect board(tab) == "1I 2am 4here. 1a 9beautiful 8. 5 1I 2go"
  expect tab.is_visible("Took out 2 words that didn't fit the new dates.")
  expect tab.texts(css(".status-line strong")) == ["Fill the gap: 8 letters."]
  tab.click("Undo")
  expect copied(tab) == text and tab.stored(:unsent, "notebook") == stored
}

test "Birthdays still starts a separate poem, and changing its dates leaves the first alone" {
  tab = open_with("I am\nhere!")
  tab.click("Birthdays")
  expect tab.value("Birthday 1") == ""
  tab.type("Birthday 1", "1990-04-12")
  tab.click("Start the poem")
  change_date(tab, "1985-04-12")
  expect colophons(tab) == [
    "0 words on the digits of 12.4.1985",
    "3 words on the digits of 12.4.1990",
    "3 words on the digits of π",
  ]
}

test "the form doesn't write over what another tab does while it's open" {
  set_time_limit(120s)
  (first, second) = (open_with("I am\nhere!"), open_muted())
  first.click("Change dates")
  (is_deleted, is_edited) = (each(false, true), each(false, true))
  if is_deleted { delete(second, "I am") } else { second.type(field, "a ") }

  if is_edited { first.type("Birthday 1", "1985-04-12") }
  first.click(accept)
  var expected: List<Text> = ["3 words on the digits of π"]
  if not is_deleted { expected.insert(0, "4 words on the digits of 12.4.1990") }
  if is_edited { expected.insert(0, "3 words on the digits of 12.4.1985") }
  expect colophons(first) == expected
}

test "Undo's keys leave the poem alone while the form is open" {
  tab = open_with("I am\nhere!")
  tab.click("Change dates")
  tab.type("Birthday 1", "1985-04-12")
  tab.press_in(each("Birthday 1", way, "Cancel"), "ctrl+z")
  expect board(tab) == "1I 2am 4here."
  tab.click(accept)
  expect colophons(tab) == ["3 words on the digits of 12.4.1985", "3 words on the digits of π"]
}

test "the form works by keyboard, and a date that's half cleared isn't left out" {
  set_time_limit(120s)
  tab = open_with("I am\nhere!")
  tab.resize(1280, 800)
  tab.press_in("Change dates", "enter")
  tab.press_in("Add someone else", "enter")
  expect tab.is_focused("Birthday 2")
  for key in "07071992".chars { tab.press("{key}") }
  tab.press("enter")
  expect_on(tab, "1241990771992", "12.4.1990 & 7.7.1992")
  expect tab.is_focused("Change dates")

  tab.press("enter")
  expect tab.is_focused("Birthday 1")
  for key in ["backspace", "enter"] { tab.press(key) }
  expect tab.is_visible(accept)
  for key in ["tab", "backspace", "tab", "backspace", "enter"] { tab.press(key) }
  expect_on(tab, "771992771992", "7.7.1992")
}

test "on a phone the form fits, even when it names most of a full poem" {
  set_time_limit(120s)
  tab = open_on(poem_of_letters("m", 314, source: born_on(["1990-04-12"])))
  tab.resize(390, 740)
  expect not tab.overflows_horizontally(css("html"))
  expect tab.bounding_box("Undo").y == tab.bounding_box("Redo").y
  tab.click("Change dates")
  tab.type(way, "Year first")
  for target in ["Birthday 1", css(".loss"), css(".misfits"), "Cancel", accept] {
    bounds = tab.bounding_box(target)
    expect 0.0 <= bounds.x <= 390.0 - bounds.width and 0.0 <= bounds.y <= 740.0 - bounds.height
  }

  tab.click(accept)
  expect_on(tab, "1990041219900412", "1990-04-12")
}
