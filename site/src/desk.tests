// Uses the page at random, beside a plain model of what README.md says that each control does.
import random { Rng }
import test_tabs { BrowserTab, css }
import ./helpers { is_grammatical }
import ./page_helpers { field, open_muted, open_on_birthday, select }

with test_tabs

// Two words for each length. Several have more than one meaning, so that they get reread.
const spellings = [
  ["a", "i"],
  ["we", "in"],
  ["her", "owl"],
  ["love", "rose"],
  ["dream", "could"],
  ["softly", "leaves"],
  ["tonight", "follows"],
  ["children", "remember"],
  ["beautiful", "hesitated"],
  ["lighthouse", "understand"],
]

const keys = [" ", ".", ",", ";", ":", "!", "?"]

// What the model has at one place. A gap has no text. The rails show that and `has_stop`, and only
// the verse shows the rest.
data Cell {
  text: Text = "",
  has_stop: Bool = false,
  mark: Text = "",
  is_mark_typed: Bool = false,
  has_break: Bool = false,
}

fn Cell.on_rails(self) -> Cell { Cell { text: @text, has_stop: @has_stop } }

fn Cell.with_mark(self, mark: Str, is_typed: Bool = true) -> Cell {
  is_mark_typed = is_typed and mark is "." | "!" | "?"
  Cell { ..self, mark, has_stop: mark is "." | "!" | "?" | ";", is_mark_typed }
}

// What's put in the form, and what the sheet then names. The last two have the same digits.
const birthdays: List<(Text, Text, Text)> = [
  ("2004-05-23", "Day first", "23.5.2004"),
  ("2006-05-23", "Day first", "23.5.2006"),
  ("2004-05-23", "Year first", "2004-05-23"),
  ("2004-05-03", "Month first", "5/3/2004"),
  ("2004-03-05", "Day first", "5.3.2004"),
]

// What Undo brings back. `name` is what the sheet calls the digits.
data Version { name: Text, cells: List<Cell> }

data Model {
  name: Text,
  cells: List<Cell>,
  cursor: Int,
  earlier: List<Version> = [],
  later: List<Version> = [],
}

fn Model.digit(self, at: Int) -> Int {
  if @name == "π" { return Source.pi.digit(at) }
  round = @name.bytes.filter(byte => byte.is_digit())
  Int(round[at % round.size]) - '0'
}

fn Model.letters(self, at: Int) -> Int {
  if @digit(at) == 0 { 10 } else { @digit(at) }
}

fn Model.text_at(self, at: Int) -> Text { @cells.get(at)?.text else "" }

fn Model.selected(self) -> Int { min(@cursor, @cells.size - 1) }

fn Model.remember(edit self) {
  @earlier.push(Version { name: @name, cells: @cells })
  @later.clear()
}

// Returns the version that it has replaced.
fn Model.go_to(edit self, version: Version) -> Version {
  @cursor = version.cells.size
  Version { name: replace(edit @name, version.name), cells: replace(edit @cells, version.cells) }
}

fn Model.go_to_next_gap(edit self) {
  @cursor = min(@cursor + 1, @cells.size)
  while @text_at(@cursor) != "" { @cursor += 1 }
}

fn Model.put(edit self, text: Str) {
  @remember()
  if @cursor == @cells.size { @cells.push(Cell {}) }
  @cells[@cursor].text = text
  @go_to_next_gap()
}

fn Model.put_mark(edit self, at: Int, mark: Str) {
  marked = @cells[at].with_mark(mark)
  if marked == @cells[at] { return }
  @remember()
  @cells[at] = marked
}

fn Model.take_out(edit self) {
  at = @selected()
  @remember()
  @cells[at].text = ""
  @close_up(at)
}

fn Model.change_dates(edit self, name: Str) {
  if name == @name { return }
  @remember()
  @name = name
  var first_gap = @cells.size
  for at in reverse 0..@cells.size {
    if @text_at(at) != "" and @text_at(at).size != @letters(at) {
      @cells[at].text = ""
      first_gap = at
    }
  }

  @close_up(first_gap)
}

// Drops the gaps at the end, and puts the cursor at this one if it's left.
fn Model.close_up(edit self, at: Int) {
  while @cells.last()?.text == "" { _ = @cells.pop() }
  if not @cells.is_empty() { @cells[@cells.size - 1].has_break = false }
  @cursor = min(at, @cells.size)
}

// Each word has the writer's mark and break after it. The page may write a full stop as "!".
fn Model.expect_verse(self, tab: BrowserTab) {
  var at = 0
  for line in tab.texts(css(".verse p")) {
    shown = line.words().list()
    for i, word in shown {
      cell = @cells[at]
      mark = word[@letters(at)..]
      is_full_stop = cell.mark == "." and cell.is_mark_typed
      expect mark == cell.mark
        or (cell.mark == "" and mark == ",")
        or (is_full_stop and mark == "!")
      at += 1
      if i < shown.size - 1 {
        expect not cell.has_break
      } else {
        expect cell.has_break or cell.is_mark_typed or at == @cells.size
      }
    }
  }

  expect at == @cells.size
}

// Writes the poem out in the box with one word changed, and another mark and break after it.
fn edit_as_text(tab: BrowserTab, edit model: Model, choice: Int) {
  at = choice % (model.cells.size + 1)
  fresh = spellings[model.letters(at) - 1].filter(text => text != model.text_at(at))[0]
  model.remember()
  if at == model.cells.size { model.cells.push(Cell {}) }
  has_break = choice % 2 == 0 and at < model.cells.size - 1
  model.cells[at] = Cell { text: fresh, mark: keys[choice % keys.size].trim(), has_break }
  model.cursor = model.cells.size
  var text = ""
  for edit cell in model.cells {
    cell = cell.with_mark(copy cell.mark, is_typed: false)
    text.add(if cell.text == "" { "_" } else { cell.text })
    text.add(cell.mark + if cell.has_break { "\n" } else { " " })
  }

  page_helpers.use_text(tab, text)
}

// What's on the rails, including an ending that's foreseen. Each word has to be under its digit.
fn Model.read_rails(self, tab: BrowserTab) -> List<Cell> {
  var cells = List<Cell>()
  for at, shown in tab.texts(css(".place")) {
    expect Int(shown[0]) - '0' == @digit(at)
    text = shown[1..].replace(" ", "").replace(".", "").lower_ascii()
    expect text == "" or text.size == @letters(at)
    cells.push(Cell { text, has_stop: shown.ends_with(".") })
  }

  while cells.last() == (Cell {}) { _ = cells.pop() }
  cells
}

// Expects these to be the model's cells, but with the cursor's sentence finished.
fn Model.expect_finished(self, finished: [Cell]) {
  start = (@cells[..@cursor].find_last_where(cell => cell.has_stop) else -1) + 1
  stop = finished[start..].find_where(cell => cell.has_stop)
  end = if stop is some(offset) { start + offset + 1 } else { finished.size }
  expect finished.size == max(@cells.size, end)
  for at, cell in @cells {
    is_open = start <= at < end
    expect finished[at].text == cell.text or (is_open and cell.text == "")
    expect finished[at].has_stop == cell.has_stop or (at == end - 1 and not cell.has_stop)
  }

  sentence = finished[start..end].map(cell => cell.text)
  expect not sentence.has("") and is_grammatical(sentence.join(" "))
}

fn take_suggestion(tab: BrowserTab, edit model: Model, choice: Int) {
  offered = tab.texts(css(".choice.block"))
  fresh = offered.filter(
    text => offered.count(other => other == text) == 1
      and text.lower_ascii() != model.text_at(model.cursor)
  )
  if fresh.is_empty() { return }
  text = fresh[choice % fresh.size]
  block = css(".choice.block", text: text)
  tab.focus(block)
  var promised = model.read_rails(tab)

  // A swap isn't drawn until it's made.
  if model.text_at(model.cursor) != "" { promised[model.cursor].text = text.lower_ascii() }
  at = model.cursor
  model.put(text.lower_ascii())
  Model { ..model, cursor: at }.expect_finished(promised)
  tab.press_in(block, "enter")
  tab.focus(field)
}

type Step =
  | type_word(is_second: Bool, key: Int)
  | type_mark(key: Int)
  | edit_as_text(Int)
  | change_dates(Int)
  | type_misfit
  | take_suggestion(Int)
  | select(Int)
  | take_out
  | backspace
  | full_stop
  | surprise
  | undo
  | redo
  | reload

fn take_step(tab: BrowserTab, edit model: Model, step: Step) {
  match step {
    :type_word(is_second, key) => {
      at = model.cursor
      fresh = spellings[model.letters(at) - 1].filter(text => text != model.text_at(at))
      text = fresh[if is_second { fresh.size - 1 } else { 0 }]
      tab.type(field, text + keys[key])
      model.put(text)
      if key > 0 { model.put_mark(at, keys[key]) }
    }
    :type_mark(key) => {
      tab.type(field, keys[key])
      if not model.cells.is_empty() { model.put_mark(model.selected(), keys[key]) }
    }
    :edit_as_text(choice) => edit_as_text(tab, edit model, choice)
    :change_dates(choice) => {
      (date, order, name) = birthdays[choice]
      tab.click("Change dates")
      tab.type("Birthday 1", date)
      tab.type("How you write dates", order)
      tab.click("Use these dates")
      model.change_dates(name)
    }

    // The word after it would fit, but mustn't slip into its place.
    :type_misfit => {
      letters = model.letters(model.cursor)
      tab.type(field, "{spellings[letters % 10][0]} {spellings[letters - 1][0]} ")
      tab.type(field, "")
    }
    :take_suggestion(choice) => take_suggestion(tab, edit model, choice)
    :select(choice) => {
      at = choice % (model.cells.size + 1)
      select(tab, at)
      model.cursor = if at == model.cursor { model.cells.size } else { at }
    }
    :take_out => if model.text_at(model.selected()) != "" {
      tab.click("Take out")
      model.take_out()
    }
    :backspace => {
      tab.press_in(field, "backspace")
      if model.text_at(model.selected()) != "" { model.take_out() }
    }
    :full_stop => if not model.cells.is_empty() {
      tab.click(css(".full-stop"))
      at = model.selected()
      model.put_mark(at, if model.cells[at].has_stop { "" } else { "." })
    }
    :surprise => if not tab.is_disabled("Surprise me") {
      tab.click("Surprise me")
      finished = model.read_rails(tab)
      model.expect_finished(finished)
      model.remember()
      model.cells.grow_by(finished.size - model.cells.size, Cell {})
      for at, shown in finished {
        model.cells[at].text = shown.text
        if shown.has_stop != model.cells[at].has_stop {
          model.cells[at] = model.cells[at].with_mark(".")
        }
      }

      model.go_to_next_gap()
    }
    :undo => if model.earlier.pop() is some(version) {
      tab.click("Undo")
      left = model.go_to(version)
      model.later.push(left)
    }
    :redo => if model.later.pop() is some(version) {
      tab.click("Redo")
      left = model.go_to(version)
      model.earlier.push(left)
    }
    :reload => {
      tab.reload()
      model = Model { name: model.name, cells: model.cells, cursor: model.cells.size }
    }
  }
}

fn random_step(edit rng: Rng) -> Step {
  match rng.below(25) {
    0..=3 => :type_word(
      is_second: rng.below(2) == 0,
      key: if rng.below(2) == 0 { 0 } else { rng.below(keys.size) },
    )
    4 => :type_misfit
    5..=7 => :take_suggestion(rng.below(100))
    8..=11 => :select(rng.below(100))
    12 | 13 => :take_out
    14 => :full_stop
    15 => :surprise
    16 | 17 => :undo
    18 => :redo
    19 | 20 => :edit_as_text(rng.below(100))
    21 | 22 => :type_mark(rng.between(1, keys.size - 1))
    23 => :backspace
    else => if rng.below(2) == 0 { :reload } else { :redo }
  }
}

fn model_of(line: Str) -> Model {
  cells = line.words().list().map(text => Cell { text })
  Model { name: "π", cells, cursor: cells.size }
}

fn Model.expect_shown(self, tab: BrowserTab) {
  expect tab.texts(css(".colophon"))[0].ends_with(" on the digits of {@name}")
  expect @read_rails(tab) == @cells.map(cell => cell.on_rails())
  @expect_verse(tab)
  expect tab.attribute(css(".current"), "id") == "place-{@cursor}"
  expect tab.is_disabled("Undo") == @earlier.is_empty()
  expect tab.is_disabled("Redo") == @later.is_empty()
}

// Generated steps would take minutes, so these are a few long sessions from seeds.
test "the page agrees with a plain row of words" {
  set_time_limit(120s)
  (session, is_on_birthday) = (each(1..=4), each(false, true))
  var rng = random.new(2 * session + if is_on_birthday { 1 } else { 0 })
  tab = if is_on_birthday { open_on_birthday("2004-05-23", "Day first") } else { open_muted() }
  var model = model_of("how i wish")
  if is_on_birthday { model = Model { name: "23.5.2004", cells: [], cursor: 0 } }

  // This gives the steps some words to disturb.
  take_step(tab, edit model, :surprise)
  for turn in 1..=if is_on_birthday { 70 } else { 62 } {
    step = if is_on_birthday and turn % 8 == 0 {
      Step.change_dates(rng.below(birthdays.size))
    } else {
      random_step(edit rng)
    }

    take_step(tab, edit model, step)
    model.expect_shown(tab)
  }
}

test "wherever an edit leaves the cursor, a mark that's typed alone goes where Full stop would" {
  set_time_limit(120s)
  (at, has_later_gap) = (each(1, 7), each(false, true))
  step = each(
    Step.type_word(is_second: false, key: 0),
    :type_word(is_second: false, key: 2),
    :take_suggestion(0),
    :take_out,
  )
  tab = open_muted()
  tab.type(field, "I could calculate pi ")
  tab.reload()
  var model = model_of("how i wish i could calculate pi")
  if has_later_gap {
    for earlier in [Step.select(4), :take_out] { take_step(tab, edit model, earlier) }
  }

  for next in [Step.select(at), step] { take_step(tab, edit model, next) }
  for key in 1..keys.size {
    take_step(tab, edit model, :type_mark(key))
    model.expect_shown(tab)
  }
}
