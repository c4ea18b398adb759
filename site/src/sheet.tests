import test_tabs { BrowserTab, css }
import ./digits { Source }
import ./helpers { born_on, poem_of_letters, repeating }
import ./marks { Mark }
import ./page_helpers {
  copied, field, open_muted, open_new, open_on, open_on_birthday, select, use_text,
}
import ./poem { Poem }
import ./rewriting { rewritten }

with test_tabs

test "the spiral has each word on its own digit's arc, even after a gap" {
  tab = open_muted()
  tab.type(field, "I could hibernate. we ")
  select(tab, 2)
  tab.click("Take out")
  expect tab.texts(css("#spiral [href]")) == ["How", "I", "I", "could", "hibernate!", "We"]
  expect tab.texts(css("[href='#arc-4']")) == ["could"]
  expect tab.texts(css(".spiral-digit")).join("") == "3141592653589793238462"
  expect tab.texts(css(".verse p")) == ["How I ____ I could hibernate!", "We"]
  expect tab.texts(css(".colophon")) == ["6 words on the digits of π"]
}

test "a poem can't be printed, saved as a picture or copied until it has words" {
  tab = open_new()
  buttons = ["Print", "Save SVG", "Copy text"]
  expect buttons.all(button => tab.is_disabled(button))
  tab.type(field, "How I wish I could ")
  expect buttons.all(button => tab.is_enabled(button))
}

test "the poem can be copied as text" {
  tab = open_muted()
  tab.type(field, ". I dance.")
  expect copied(tab) == "How I wish!\nI dance."
}

test "the spiral can be saved as a picture" {
  tab = open_muted()
  tab.click("Save SVG")
  [file] = tab.downloads() else panic("expected one file")
  picture = file.text()
  expect picture.contains(`xmlns="http://www.w3.org/2000/svg"`)
    and picture.contains(">wish</textPath>")
}

test "only the sheet is printed" {
  tab = open_muted()
  controls = [css("h1"), css(".board"), css(".tray"), css(".take-away")]
  expect controls.all(control => tab.is_visible(control))
  tab.set_printing(true)
  expect tab.is_visible(css("#spiral")) and not controls.any(control => tab.is_visible(control))
}

// The length of a path, by the straight lines between the ends of its arcs.
fn rough_length(path: Str) -> F64 {
  ends = path.split('A')
    .list()
    .map(part => part.words().list().reversed().filter_map(text => text.to_float()))
  var length = 0.0
  for i in 1..ends.size {
    length += (ends[i][0] - ends[i - 1][0]).hypot(ends[i][1] - ends[i - 1][1])
  }

  length
}

test "an arc grows with its digit, and a zero's has room for ten letters" {
  tab = open_on_birthday("1990-07-25", "Day first")
  [one, nine, zero] = [17, 18, 20].map(
    at => rough_length(tab.attribute(css("#arc-{at}"), "d") else "")
  ) else panic("three arcs")
  letter = (nine - one) / 8.0
  expect ((zero - one) / letter).round() == 9.0
}

// In hundredths of an em, as measured from Liberation Serif, which the spiral falls back on.
const letter_widths = """
  a44 b50 c44 d50 e44 f33 g50 h50 i28 j28 k50 l28 m78 n50 o50 p50 q50 r33 s39 t28 u50 v50 w72 x50 y50
  z44 A72 B67 C67 D72 E61 F56 G72 H72 I33 J39 K72 L61 M89 N72 O72 P56 Q72 R67 S56 T61 U72 V72 W94 X72
  Y72 Z61 .25 ,25 !33 ;28 :28 ?44 _50
  """

fn width_of(letter: u8) -> F64 {
  entry = letter_widths.words().list().first_where(it => it[0] == letter) else panic("no width")
  (entry[1..].to_float() else panic("not a width")) / 100.0
}

// A browser doesn't draw the letters that run off the ends of their path.
fn is_drawn_whole(tab: BrowserTab, at: Int) -> Bool {
  word = css("text:has([href='#arc-{at}'])")
  size = (tab.attribute(word, "font-size") else "").to_float() else panic("no size")
  tab.texts(word)[0].bytes.sum(letter => width_of(letter)) * size
    <= rough_length(tab.attribute(css("#arc-{at}"), "d") else "")
}

test "a name in capitals keeps all its letters on the spiral" {
  tab = open_muted()
  tab.type(field, "a comet. MOHAMMADI")
  tab.press_in("MOHAMMADI as a name, like Venus", "enter")
  expect tab.texts(css("[href='#arc-5']")) == ["MOHAMMADI"]
  expect is_drawn_whole(tab, 5)
}

// A word is never wider than its widest letter would be if it were repeated.
test "every letter fits on an arc of every length, with a mark or without" {
  set_time_limit(120s)
  alphabet = "abcdefghijklmnopqrstuvwxyz"
  letters = each(alphabet, alphabet.upper_ascii())
  mark = each(none, some(Mark.full_stop), some(Mark.question))
  every_digit = repeating([1, 2, 3, 4, 5, 6, 7, 8, 9, 0])
  var poem = poem_of_letters(letters, 260, source: every_digit)
  for at in 0..260 { poem.set_mark(at, mark) }

  tab = open_on(poem)
  cut_short = List.filled_by(260, at => at).filter(at => not is_drawn_whole(tab, at))
  expect cut_short.map(at => poem.word_at(at)?.text) == []
}

// What Chromium's own margins leave of a sheet, in pixels.
const letter_paper = (739, 979)
const a4_paper = (718, 1047)

// Every word has ten letters, so no poem takes more room.
const all_zeros = repeating([0], dates: ["2000-01-01"])

fn expect_one_sheet(poem: Poem, paper: (Int, Int)) { expect_printed(open_on(poem), paper) }

// The spiral has more than `share` of the paper's height.
fn expect_printed(tab: BrowserTab, paper: (Int, Int), share: F64 = 0.5) {
  tab.resize(paper.0, paper.1)
  tab.set_printing(true)
  (spiral, verse) = (tab.bounding_box(css("#spiral")), tab.bounding_box(css(".verse")))
  colophon = tab.bounding_box(css(".colophon"))
  expect colophon.y + colophon.height <= F64(paper.1)

  // The spiral isn't squeezed away or written over to make room.
  expect spiral.height > F64(paper.1) * share and spiral.y + spiral.height <= verse.y
}

test "a full poem on a birthday with many zeros is printed on one sheet" {
  set_time_limit(120s)
  source = born_on(["2000-09-09"], order: :year_first)
  expect_one_sheet(poem_of_letters("no", 314, source: source), letter_paper)
}

// The type changes size after 50 words or 6 lines, and a gap takes as much room as a word.
test "a poem of any shape is printed on one sheet" {
  set_time_limit(120s)
  (count, sentence, has_gaps) =
    each((50, 9, false), (51, 9, false), (314, 1, false), (314, 314, false), (314, 314, true))
  var poem = poem_of_letters("no", count, source: all_zeros)
  for at in 0..count - 1 {
    if (at + 1) % sentence == 0 { poem.toggle_stop(at) }
    if has_gaps { poem.take_out(at) }
  }

  expect_one_sheet(poem, each(letter_paper, a4_paper))
}

// How far the top of each line is below that of the one before.
fn line_steps(tab: BrowserTab) -> List<F64> {
  rows = tab.bounding_boxes(css(".verse p"))
  List.filled_by(rows.size - 1, i => rows[i + 1].y - rows[i].y)
}

test "the verse shows the writer's lines and stanzas, and the picture their marks and capitals" {
  set_time_limit(120s)
  tab = open_new()
  use_text(tab, "now I\nSING: a\n\nComet?")
  expect tab.texts(css(".verse p")) == ["now I", "SING: a", "Comet?"]
  tab.click("Save SVG")
  expect [">now<", ">SING:<", ">Comet?<"].all(word => tab.downloads()[0].text().contains(word))
  tab.set_printing(each(false, true))
  expect line_steps(tab)[1] > line_steps(tab)[0] + 8.0
}

// The words are shared out evenly among the lines.
fn text_of(word: Str, words: Int, rows: Int, line_end: Str) -> Text {
  List
    .filled_by(rows, line => "{word} ".repeat(words * (line + 1) / rows - words * line / rows))
    .join(line_end)
}

test "up to 14 lines and 100 words, a poem is printed line for line, and then it runs on" {
  set_time_limit(120s)
  (words, rows, line_end) =
    each((31, 7, "\n"), (100, 14, "\n"), (100, 14, "\n\n"), (101, 14, "\n"), (30, 15, "\n\n"))
  tab = open_on(rewritten(Poem(all_zeros), text_of("watermelon,", words, rows, line_end)))
  expect not tab.screen().contains(" / ")
  expect_printed(tab, letter_paper)
  if words <= 100 and rows <= 14 {
    expect line_steps(tab).size == rows - 1 and line_steps(tab).all(step => step > 15.0)
    expect tab.bounding_boxes(css(".verse p")).all(line => line.height < 20.0)
  } else {
    expect tab.texts(css(".verse"))[0].split_text(" / ").list().size == rows
  }
}

test "even the widest poems from the box are printed on one sheet" {
  set_time_limit(120s)
  widest = "WWWWWWWWWW?"
  text = each(
    text_of(widest, 50, 6, "\n"),
    text_of(widest, 100, 14, "\n\n"),
    text_of("_? _? {widest}", 100, 14, "\n\n"),
    text_of(widest, 314, 314, "\n\n"),
  )
  poem = rewritten(Poem(all_zeros), text)
  expect poem.word_count() >= 50
  expect_printed(open_on(poem), letter_paper, share: 0.1)
}

test "314 words with a comma and a line each go in from the box and print, and 315 don't" {
  set_time_limit(120s)
  text = List.filled_by(314, at => "n".repeat(Source.pi.letters(at)) + ",").join("\n")
  tab = open_new()
  tab.click("Edit as text")
  tab.paste("Poem text", "{text}\na")
  expect tab.is_disabled("Use this text") and tab.texts(css(".misfit span")) == ["a"]
  tab.press("backspace")
  tab.click("Use this text")
  expect copied(tab) == text and tab.count(css("#spiral [href]")) == 314
  expect_printed(tab, letter_paper)
}
