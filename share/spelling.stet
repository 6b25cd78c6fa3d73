// How a strength is spelled, and which spellings are the same word.
import unicode

// Two words get the same key if they differ only in case, spacing or unseen marks, and a blank's is
// empty. Letters that only look alike, such as a Latin and a Cyrillic a, get different keys.
pub fn visible_key(word: Str) -> Text {
  unicode.name_key(unicode.words(keeping(word, c => not is_unseen(c))).join(" "))
}

fn is_unseen(c: Char) -> Bool {
  unicode.is_default_ignorable(c)
    or (unicode.category(c) is :format | :control and not c.is_space())
}

fn keeping(text: Str, is_kept: fn(Char) -> Bool) -> Text {
  var kept = ""
  for c in text.chars {
    if is_kept(c) { kept.push_char(c) }
  }

  kept
}
