import test_tabs { BrowserTab, css }
import ./digits { Birthdays, Source }
import ./helpers { poem_of_letters }
import ./marks { Mark }
import ./page_helpers { open_muted, open_on, select }
import ./poem { Poem }

with test_tabs

test "the spiral has each word on its own digit's arc, even after a gap" {
  tab = open_muted()
  tab.type("Type a word", "I could hibernate. we ")
  select(tab, 2)
  tab.click("Take out")
  expect tab.texts(css("#spiral [href]")) == ["How", "I", "I", "could", "hibernate!", "We"]
  expect tab.texts(css("[href='#arc-4']")) == ["could"]
  expect tab.texts(css(".spiral-digit")).join("") == "3141592653589793238462"
  expect tab.texts(css(".verse p")) == ["How I ____ I could hibernate!", "We"]
  expect tab.texts(css(".colophon")) == ["6 words on the digits of π"]
}

test "the poem can be copied as text" {
  tab = open_muted()
  tab.type("Type a word", ". I dance.")
  tab.click("Copy text")
  expect tab.copied() == "How I wish!\nI dance."
}

test "the spiral can be saved as a picture" {
  tab = open_muted()
  tab.click("Save SVG")
  [file] = tab.downloads() else panic("expected one file")
  picture = file.text()
  expect picture.contains(`xmlns="http://www.w3.org/2000/svg"`)
    and picture.contains(">wish</textPath>")
}

test "only the sheet is printed" {
  tab = open_muted()
  controls = [css("h1"), css(".board"), css(".tray"), css(".take-away")]
  expect controls.all(control => tab.is_visible(control))
  tab.set_printing(true)
  expect tab.is_visible(css("#spiral")) and not controls.any(control => tab.is_visible(control))
}

// The length of a path, by the straight lines between the ends of its arcs.
fn rough_length(path: Str) -> F64 {
  ends = path.split('A')
    .list()
    .map(part => part.words().list().reversed().filter_map(text => text.to_float()))
  var length = 0.0
  for i in 1..ends.size {
    length += (ends[i][0] - ends[i - 1][0]).hypot(ends[i][1] - ends[i - 1][1])
  }

  length
}

test "an arc grows with its digit, and a zero's has room for ten letters" {
  tab = open_muted()
  tab.click("Birthdays")
  tab.type("Birthday 1", "1990-07-25")
  tab.click("Start the poem")
  [one, nine, zero] = [17, 18, 20].map(
    at => rough_length(tab.attribute(css("#arc-{at}"), "d") else "")
  ) else panic("three arcs")
  letter = (nine - one) / 8.0
  expect ((zero - one) / letter).round() == 9.0
}

// In hundredths of an em, as measured from Liberation Serif, which the spiral falls back on.
const letter_widths = """
  a44 b50 c44 d50 e44 f33 g50 h50 i28 j28 k50 l28 m78 n50 o50 p50 q50 r33 s39 t28 u50 v50 w72 x50 y50
  z44 A72 B67 C67 D72 E61 F56 G72 H72 I33 J39 K72 L61 M89 N72 O72 P56 Q72 R67 S56 T61 U72 V72 W94 X72
  Y72 Z61 .25 ,25 !33 ;28 :28 ?44 _50
  """

fn width_of(letter: u8) -> F64 {
  entry = letter_widths.words().list().first_where(it => it[0] == letter) else panic("no width")
  (entry[1..].to_float() else panic("not a width")) / 100.0
}

// A browser doesn't draw the letters that run off the ends of their path.
fn is_drawn_whole(tab: BrowserTab, at: Int) -> Bool {
  word = css("text:has([href='#arc-{at}'])")
  size = (tab.attribute(word, "font-size") else "").to_float() else panic("no size")
  tab.texts(word)[0].bytes.sum(letter => width_of(letter)) * size
    <= rough_length(tab.attribute(css("#arc-{at}"), "d") else "")
}

test "a name in capitals keeps all its letters on the spiral" {
  tab = open_muted()
  tab.type("Type a word", "a comet. MOHAMMADI")
  tab.press_in("MOHAMMADI as a name, like Venus", "enter")
  expect tab.texts(css("[href='#arc-5']")) == ["MOHAMMADI"]
  expect is_drawn_whole(tab, 5)
}

// A word is never wider than its widest letter would be if it were repeated.
test "every letter fits on an arc of every length, with a mark or without" {
  set_time_limit(120s)
  alphabet = "abcdefghijklmnopqrstuvwxyz"
  letters = each(alphabet, alphabet.upper_ascii())
  mark = each(none, some(Mark.full_stop), some(Mark.question))
  every_digit = Source.birthdays(Birthdays { dates: [], digits: [1, 2, 3, 4, 5, 6, 7, 8, 9, 0] })
  var poem = poem_of_letters(letters, 260, source: every_digit)
  for at in 0..260 { poem.set_mark(at, mark) }

  tab = open_on(poem)
  cut_short = List.filled_by(260, at => at).filter(at => not is_drawn_whole(tab, at))
  expect cut_short.map(at => poem.word_at(at)?.text) == []
}

// What Chromium's own margins leave of a sheet, in pixels.
const letter_paper = (739, 979)
const a4_paper = (718, 1047)

fn expect_one_sheet(poem: Poem, paper: (Int, Int)) {
  tab = open_on(poem)
  tab.resize(paper.0, paper.1)
  tab.set_printing(true)
  (spiral, verse) = (tab.bounding_box(css("#spiral")), tab.bounding_box(css(".verse")))
  colophon = tab.bounding_box(css(".colophon"))
  expect colophon.y + colophon.height <= F64(paper.1)

  // The spiral isn't squeezed away or written over to make room.
  expect spiral.height > F64(paper.1) / 2.0 and spiral.y + spiral.height <= verse.y
}

test "a full poem on a birthday with many zeros is printed on one sheet" {
  set_time_limit(120s)
  born = Source.birthdays(Birthdays { dates: ["2000-09-09"], digits: [2, 0, 0, 0, 0, 9, 0, 9] })
  expect_one_sheet(poem_of_letters("no", 314, source: born), letter_paper)
}

// The type changes size after 50 words or 6 lines, and a gap takes as much room as a word.
test "a poem of any shape is printed on one sheet" {
  set_time_limit(120s)
  (count, sentence, has_gaps) =
    each((50, 9, false), (51, 9, false), (314, 1, false), (314, 314, false), (314, 314, true))
  zeros = Source.birthdays(Birthdays { dates: ["2000-01-01"], digits: [0] })
  var poem = poem_of_letters("no", count, source: zeros)
  for at in 0..count - 1 {
    if (at + 1) % sentence == 0 { poem.toggle_stop(at) }
    if has_gaps { poem.lift(at) }
  }

  expect_one_sheet(poem, each(letter_paper, a4_paper))
}
