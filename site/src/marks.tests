import test_tabs { BrowserTab, css }
import ./page_helpers { choose, copied, crosses, field, open_muted, open_new, select }

with test_tabs

test "a typed semicolon ends a sentence but not its line, and stays when its word is swapped" {
  tab = open_new()
  tab.type(field, "now I sing; a comet dissolves?")
  expect copied(tab) == "Now I sing; a comet dissolves?" and crosses(tab) == 0
  select(tab, 2)
  tab.type(field, "rest ")
  tab.reload()
  expect copied(tab) == "Now I rest; a comet dissolves?"
  expect tab.texts(css("#spiral [href]")) == ["Now", "I", "rest;", "a", "comet", "dissolves?"]
}

test "each typed mark is written as it should be, and Full stop then replaces or removes it" {
  set_time_limit(120s)
  (key, text, is_end) = each(
    (",", "Now I rest, a comet dissolves", false),
    (":", "Now I rest: a comet dissolves", false),
    (";", "Now I rest; a comet dissolves", true),
    (".", "Now I rest.\nA comet dissolves", true),
    ("!", "Now I rest!\nA comet dissolves", true),
    ("?", "Now I rest?\nA comet dissolves", true),
  )
  tab = open_new()
  tab.type(field, "now I rest{key} a comet dissolves ")
  expect copied(tab) == text and (crosses(tab) == 0) == is_end
  select(tab, 2)
  tab.click(if is_end { "Remove full stop" } else { "Full stop" })
  expect copied(tab)
    == if is_end { "Now I rest a comet dissolves" } else { "Now I rest.\nA comet dissolves" }
}

test "a typed mark replaces the one that's there, and the page's own" {
  tab = open_muted()
  for (key, text) in [(".", "How I wish!"), ("?", "How I wish?"), (",", "How I wish,")] {
    tab.type(field, key)
    expect copied(tab) == text
  }

  tab.click("New poem")
  tab.type(field, "yes: I wish ")
  expect copied(tab) == "Yes: I wish"
}

test "a mark stays with a gap, unless no word comes after it" {
  tab = open_new()
  tab.type(field, "now, I sing; a comet:")
  select(tab, 2)
  tab.click("Take out")
  expect copied(tab) == "Now, I ____; a comet:"
  expect tab.texts(css("[href='#arc-2']")) == ["____;"]
  select(tab, 2)
  for _ in 0..3 { tab.click("Take out") }
  expect copied(tab) == "Now,"
  tab.type(field, "I sing a comet ")
  expect copied(tab) == "Now, I sing a comet"
}

test "a mark that's typed alone goes on the picked word, which Backspace then takes out" {
  tab = open_muted()
  tab.type(field, "I could calculate pi ")
  select(tab, 2)
  tab.type(field, ",")
  expect copied(tab) == "How I wish, I could calculate pi"
  expect tab.texts(css(".current .block")) == ["wish"]
  tab.press_in(field, "backspace")
  expect copied(tab) == "How I ____, I could calculate pi"
}

// Leaves "could" picked in "How I wish I could calculate pi".
fn open_for_swap() -> BrowserTab {
  tab = open_muted()
  tab.type(field, "I could calculate pi ")
  select(tab, 4)
  tab
}

test "after a swap, a mark that's typed alone goes at the end" {
  (key, text) =
    each((".", "How I wish I might calculate pi!"), ("?", "How I wish I might calculate pi?"))
  tab = open_for_swap()
  choose(tab, "might")
  tab.type(field, key)
  expect copied(tab) == text and crosses(tab) == 0
}

test "a mark that's typed or pasted with a word stays with it" {
  tab = open_for_swap()
  match each("typed", "pasted", "pasted apart", "chosen") {
    "typed" => tab.type(field, "might,")
    "pasted" => tab.paste(field, "might,")
    "pasted apart" => tab.paste(field, "might , ")
    else => {
      tab.type(field, "mig,")
      choose(tab, "might")
    }
  }

  expect copied(tab) == "How I wish I might, calculate pi"
}
