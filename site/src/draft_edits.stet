// The edits to a draft's list that haven't been saved yet. Each shows at once, and is remembered
// until the server has taken it. `saved` is always the list as the server last gave it.
import ../../share/spelling { tidied }

pub type Edits { pub readonly to_add: List<Text> = [], pub readonly to_remove: List<Text> = [] }

pub fn Edits.new() -> Edits { Edits {} }

// The list as it will be once every edit is saved.
pub fn Edits.shown(self, saved: [Text]) -> List<Text> {
  saved.filter(word => not @to_remove.has(word)) + @unadded(saved)
}

// These two leave out an edit that the saved list already agrees with.
pub fn Edits.unadded(self, saved: [Text]) -> List<Text> {
  @to_add.filter(word => not saved.has(word))
}

pub fn Edits.unremoved(self, saved: [Text]) -> List<Text> {
  saved.filter(word => @to_remove.has(word))
}

// A later edit of a word takes the place of an earlier one.
pub fn Edits.add(edit self, words: [Text]) {
  @to_add = @to_add.filter(word => not words.has(word)) + words
  @to_remove.retain(word => not words.has(word))
}

fn Edits.remove(edit self, words: [Text]) {
  @to_add.retain(word => not words.has(word))
  @to_remove += words
}

// Makes the edits that turn what's shown into `chosen`. A new word is spelled as the server will
// save it, so that it can be removed on its way there.
pub fn Edits.change_to(edit self, saved: [Text], chosen: [Text]) {
  shown = @shown(saved)
  spelled = chosen.map(word => if shown.has(word) { word } else { tidied(word) })
  wanted = Set.of(spelled.filter(word => not word.is_empty())).keys()
  @add(wanted.filter(word => not shown.has(word)))
  @remove(shown.filter(word => not wanted.has(word)))
}

pub fn Edits.finish_removing(edit self, sent: [Text]) {
  @to_remove.retain(word => not sent.has(word))
}

// A word may have been skipped as a repeat of one that has since been marked for removal. So while
// any removal waits, these are kept, to be sent again after it.
pub fn Edits.finish_adding(edit self, sent: [Text]) {
  if @to_remove.is_empty() { @to_add.retain(word => not sent.has(word)) }
}
