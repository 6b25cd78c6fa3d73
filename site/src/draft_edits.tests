const saved: List<Text> = ["calm", "kind"]

test "an edit shows at once, with a new word spelled as it will be saved" {
  var edits = Edits()
  edits.change_to(saved, ["calm", " good  ear ", "good ear", " "])
  expect edits.shown(saved) == ["calm", "good ear"]
  expect edits.unadded(saved) == ["good ear"] and edits.unremoved(saved) == ["kind"]
}

test "a word that's put back is no longer to be removed" {
  var edits = Edits()
  edits.change_to(saved, ["calm"])
  edits.change_to(saved, saved)
  expect edits.to_remove.is_empty() and edits.unadded(saved).is_empty()
}

test "a word is kept to be sent again while a removal waits" {
  var edits = Edits()
  edits.change_to(saved, ["calm", "Kind"])
  edits.finish_adding(["Kind"])
  expect edits.to_add == ["Kind"]
  edits.finish_removing(["kind"])
  edits.finish_adding(["Kind"])
  expect edits == Edits()
}
