import ./helpers/team { listed }

// Returns the four boxes, with a bar between them.
fn boxes(words: Str, own: Str, replies: [Str]) -> Text? {
  chart = try sort_words(listed(words), listed(own), replies.map(listed))
  [chart.both, chart.only_participant, chart.only_colleagues, chart.neither]
    .map(box => box.join(" "))
    .join("|")
}

test "there's no chart with fewer than three replies" {
  expect boxes("a b", "a", []) is none
  expect boxes("a b", "a", ["a", "a"]) is none
  expect boxes("a b", "a", ["a", "a", "a"]) == "a|||b"
}

test "exactly half is enough" {
  expect boxes("a b c d", "a b", ["a c", "a c", "b", "d"]) == "a|b|c|d"
}

test "half of an odd number is rounded up" {
  expect boxes("a b c d", "a b", ["a c", "a c", "b d"]) == "a|b|c|d"
  expect boxes("a b c d", "a b", ["a c", "a c", "a c", "b d", "b d"]) == "a|b|c|d"
}

test "colleagues who agree on nothing see nothing" {
  expect boxes("a b c", "a", ["a", "b", "c"]) == "|a||b c"
}

test "a box keeps the list's order, and not that of the votes" {
  expect boxes("z m a", "", ["a m", "a z", "a m z"]) == "||z m a|"
}

test "a word that's repeated in a reply counts once, and one that isn't listed is left out" {
  expect boxes("a b", "x", ["a a a", "x", "x"]) == "|||a b"
}
