// How a strength is spelled, and which spellings are the same word.
//
// A word has two keys, because the meaning of "the same word" has grown stricter:
// - Its name key, `unicode.name_key`, ignores case. No saved list has ever had two words with one
//   name key, so that's an invariant (src/invariants.stet). Lists are sorted by it too.
// - Its visible key also ignores spacing and unseen marks. An earlier release let in words that
//   share one, and a word can't leave an opened list. So the rule is only that no list gains such a
//   word (src/rules.stet).
//
// A new word has to differ from the rest by both keys.
import unicode

// Two words get the same key if they differ only in case, spacing or unseen marks, and a blank's is
// empty. Letters that only look alike, such as a Latin and a Cyrillic a, get different keys.
pub fn visible_key(word: Str) -> Text {
  unicode.name_key(unicode.words(keeping(word, c => not is_unseen(c))).join(" "))
}

// Spells a new word without the odd spaces and unseen marks of pasted text, apart from those that
// Persian and emoji are spelled with: a joiner inside it, or a mark that shapes a character.
pub fn tidied(typed: Str) -> Text {
  from_first_seen = unicode.split_prefix_where(typed, c => c.is_space() or is_unseen(c)).1
  kept = keeping(
    from_first_seen,
    c => not is_unseen(c) or is_joiner(c) or unicode.category(c) is :nonspacing_mark,
  )

  unicode.words(unicode.trim_where(kept, c => c.is_space() or is_joiner(c))).join(" ")
}

test tidied {
  "خوش\u{200c}رو"                       => "خوش\u{200c}رو"
  "❤\u{fe0f}\u{200d}🔥 ❤\u{fe0f}"       => "❤\u{fe0f}\u{200d}🔥 ❤\u{fe0f}"
  "\u{fe0f} \u{200d}ca\u{7}lm \u{200d}" => "calm"
}

fn is_joiner(c: Char) -> Bool { c is '\u{200c}' | '\u{200d}' }

fn is_unseen(c: Char) -> Bool {
  unicode.is_default_ignorable(c)
    or (unicode.category(c) is :format | :control and not c.is_space())
}

fn keeping(text: Str, is_kept: fn(Char) -> Bool) -> Text {
  var kept = ""
  for c in text.chars {
    if is_kept(c) { kept.push_char(c) }
  }

  kept
}
