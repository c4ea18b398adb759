import test_tabs { css, open_tab }
import ./page_helpers { field, open_muted, select, use_text }

with test_tabs

test "words that are placed together clack in one after another" {
  set_time_limit(120s)
  tab = open_tab("/")
  tab.paste(field, "I could ")
  tab.type(field, "hibernate ")
  for (at, delay) in [(3, "0s"), (4, "0.16s"), (5, "0s")] {
    style = tab.attribute(css("#place-{at} .arriving"), "style") else ""
    expect style.contains("--delay: {delay}")
  }
}

test "a surprise's blocks slide in, unless there are more than ten" {
  (gaps, sliding) = each((10, 10), (11, 0))
  tab = open_muted()
  use_text(tab, "{"_ ".repeat(gaps - 1)}_. {if gaps == 10 { "dream" } else { "children" }}")
  select(tab, 0)
  tab.click("Surprise me")
  expect tab.count(css(".board .block")) == gaps + 1 and tab.count(css(".arriving")) == sliding
}

test "a placed word jolts the block before it, until the cursor is moved" {
  tab = open_muted()
  expect tab.count(css(".struck")) == 0
  tab.type(field, "a ")
  expect tab.texts(css(".struck")) == ["wish"]
  select(tab, 0)
  expect tab.count(css(".struck")) == 0
}
