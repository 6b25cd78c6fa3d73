// Using a page, and reading it back.
import test_tabs { BrowserTab, css }
import ./team { listed }

pub fn tick(tab: BrowserTab, words: Str) {
  for word in listed(words) { tab.click(word) }
}

// The text of the dialog that's open.
pub fn question(tab: BrowserTab) -> Text { tab.texts(css("dialog p")).join(" ") }
