// Putting strengths and addresses in a sentence.

// “bold”, “calm”, “deft”
pub fn quoted(entries: [Text]) -> Text { entries.map(entry => "“{entry}”").join(", ") }

// “bold”, “calm” or “deft”
pub fn any_of(words: [Text]) -> Text {
  if words.size <= 1 { return quoted(words) }
  last = words.size - 1
  "{quoted(words[..last])} or {quoted(words[last..])}"
}

test any_of {
  []                       => ""
  ["bold"]                 => "“bold”"
  ["bold", "calm"]         => "“bold” or “calm”"
  ["bold", "calm", "deft"] => "“bold”, “calm” or “deft”"
}
