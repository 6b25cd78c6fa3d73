// Using a page, and reading it back.
import test_tabs { BrowserTab, css }
import ./team { listed }

pub const close_ready = "Close for everyone who's ready"

// How the questions on closing end.
pub const about_parts = "Nobody can reply about them afterward, and a part can't be opened again. The exercise stays open."
pub const about_exercise = "Nobody can reply or be added afterward, and it can't be opened again."

pub fn tick(tab: BrowserTab, words: Str) {
  for word in listed(words) { tab.click(word) }
}

// The text of the dialog that's open.
pub fn question(tab: BrowserTab) -> Text { tab.texts(css("dialog p")).join(" ") }

// The cells under this heading, in the screen's one table.
pub fn column(tab: BrowserTab, heading: Str) -> List<Text> {
  at = tab.texts(css("thead th")).find(heading) else panic("there's no such column")
  tab.texts(css("tbody td:nth-child({at + 1})"))
}

// Returns the words in each box: both, only colleagues, only the participant, and neither.
pub fn boxes(tab: BrowserTab) -> List<Text> {
  ["both", "only-colleagues", "only-me", "neither"].map(
    box => tab.texts(css(".pane.{box} li")).join(" ")
  )
}
