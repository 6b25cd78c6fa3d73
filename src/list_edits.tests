// How a list is tidied, sorted and limited. unseen_marks.tests has which words are repeats.

test "a list is tidied and sorted, and has each word once however it's typed" {
  expect extended(["kind"], [" Zesty ", "KIND", "", "a  good\tlistener", "zesty"])
    == ["a good listener", "kind", "Zesty"]
}

test "a word's spelling can be corrected" {
  expect edited(["calm", "kind"], ["Kind"], ["kind"]) == ["calm", "Kind"]
}

test "a list has up to 100 words, of up to 40 characters" {
  full = extended([], List.filled_by(100, i => "word {i}"))
  expect full.size == 100 and extended(full, ["word 7"]) == full
  expect extended(full, ["more"]) fails e and e.message == "A list can have up to 100 strengths."
  expect extended([], ["é".repeat(40)]).size == 1
  expect extended([], ["é".repeat(41)]) fails e
    and e.message == "Keep each strength to 40 characters."
}
