import test_tabs { BrowserTab, css }

// Each place up to the last word, as its digit and then its word, as in "3how 1 4wish."
pub fn board(tab: BrowserTab) -> Text {
  places = tab.texts(css(".place")).map(text => text.replace(" ", ""))
  last = places.find_last_where(text => text.size > 1) else return ""
  places[..=last].join(" ")
}

pub fn choose(tab: BrowserTab, text: Str) { tab.click(css(".choice", text: text)) }

pub fn select(tab: BrowserTab, at: Int) { tab.click(css("#place-{at} button")) }
