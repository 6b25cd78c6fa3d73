// Makes every list that's saved. The top of share/spelling.stet says why a word has two keys.
import calls
import unicode
import ../share/numbers { max_words }
import ../share/spelling { tidied, visible_key }

const max_word_length = 40

// Adds what was typed, apart from blanks and repeats. The result is in alphabetical order, which
// doesn't hint at the coach's favorites.
pub fn extended(words: [Text], typed: [Text]) -> List<Text> {
  claim if succeeds { result.all_distinct(word => unicode.name_key(word)) }

  // Each word that was there stays, with its spelling.
  claim if succeeds and words.all_distinct(word => unicode.name_key(word)) {
    every word in words { result.has(word) }
  }

  // Any other word isn't blank, and differs from the rest by more than unseen marks.
  claim if succeeds {
    every word in result {
      words.has(word)
        or (not visible_key(word).is_empty()
          and every other in result { other == word or visible_key(other) != visible_key(word) })
    }
  }

  var list = KeyedList(words)
  for entry in typed {
    invariant every key, word in list.by_name_key {
      key == unicode.name_key(word) and list.visible_keys.has(visible_key(word))
    }

    invariant every _, word in list.by_name_key {
      words.has(word)
        or (not visible_key(word).is_empty() and every _, other in list.by_name_key {
          other == word or visible_key(other) != visible_key(word)
        })
    }

    invariant if words.all_distinct(word => unicode.name_key(word)) {
      every word in words { list.by_name_key.get(unicode.name_key(word)) == word }
    }

    list.add_if_new(tidied(entry))
  }

  list.by_name_key.values().sorted_by(word => unicode.name_key(word))
}

// The removals come first, so that a word can be respelled, or make room for another.
pub fn edited(words: [Text], added: [Text], removed: [Text]) -> List<Text> {
  // A word that isn't removed stays, with its spelling.
  claim if succeeds and words.all_distinct(word => unicode.name_key(word)) {
    every word in words { removed.has(word) or result.has(word) }
  }

  extended(words.filter(word => not removed.has(word)), added)
}

// Leaves out any repeat or blank that an earlier release let in.
pub fn without_repeats(words: [Text]) -> List<Text> { extended([], words) }

// A list that's being added to. Its words are held by name key, since two that an earlier release
// saved may share a visible key, and both have to stay.
type KeyedList { by_name_key: Map<Text, Text>, visible_keys: Set<Text> }

fn KeyedList.new(words: [Text]) -> KeyedList {
  KeyedList {
    by_name_key: Map.of(words, word => (unicode.name_key(word), word)),
    visible_keys: Set.of(words.map(word => visible_key(word))),
  }
}

fn KeyedList.add_if_new(edit self, word: Text) {
  (name, visible) = (unicode.name_key(word), visible_key(word))
  if visible.is_empty() or @by_name_key.has(name) or @visible_keys.has(visible) { return }
  if word.char_count() > max_word_length {
    fail calls.invalid("Keep each strength to {max_word_length} characters.")
  }

  if @by_name_key.size >= max_words {
    fail calls.invalid("A list can have up to {max_words} strengths.")
  }

  @by_name_key[name] = word
  _ = @visible_keys.add(visible)
}
