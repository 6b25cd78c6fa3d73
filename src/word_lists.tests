import test_tabs { css }
import server/scenarios
import ./main { play }
import ./people { invited }

test "a list is tidied and sorted, and has each word once however it's typed" {
  expect changed(["kind"], [" Zesty ", "KIND", "", "a  good\tlistener", "zesty"], [])
    == ["a good listener", "kind", "Zesty"]
}

test "a pasted word isn't repeated for a no-break space, a soft hyphen or a zero-width space" {
  pasted: List<Text> = ["good\u{a0}listener", "pa\u{ad}tient", "patient\u{200b}", "\u{200b}"]
  expect changed(["good listener", "patient"], pasted, []) == ["good listener", "patient"]
}

test "no kind of space or unseen mark makes a new word, wherever it is" {
  spaces = ["\t", "\u{a0}", "\u{2009}", "\u{202f}", "\u{3000}"]
  marks = ["", "\u{ad}", "\u{200b}", "\u{200e}", "\u{202c}", "\u{2060}", "\u{feff}"]
  (space, mark, at) = (each(spaces), each(marks), each(0..=4))
  typed = "{space}{"good"[..at]}{mark}{"good"[at..]}{space}{mark}{space}ear{mark}"
  expect changed([], [typed, "{mark}{space}{mark}"], []) == ["good ear"]
}

// These come from Unicode's own lists, and not from the code's test for an unseen mark.
fn unseen_marks() -> List<Char> {
  ranges = ["Cc", "Cf"].flat_map(name => unicode.category_ranges(name) else panic("no category"))
    + [0x34f, 0x34f, 0x115f, 0x1160, 0x17b4, 0x17b5, 0x180b, 0x180f, 0x2060, 0x206f, 0x3164, 0x3164]
    + [0xfe00, 0xfe0f, 0xffa0, 0xffa0, 0xfff0, 0xfff8, 0xe0000, 0xe0fff]
  var marks = List<Char>()
  for at in 0..ranges.size by 2 {
    for code in ranges[at]..=ranges[at + 1] {
      if code is not (0x9..=0xd | 0x85) { marks.push(Char(code)) }
    }
  }

  marks
}

test "each of Unicode's unseen marks leaves a word a repeat, and is a blank by itself" {
  marks = unseen_marks()
  expect marks.size > 4_000
  for mark in marks {
    repeats: List<Text> = [
      "{mark}good ear",
      "go{mark}od ear",
      "good {mark} ear {mark}",
      "e{mark}\u{301}lan",
    ]
    expect changed(["good ear", "élan"], repeats + ["{mark}", "{mark} {mark}"], [])
      == ["good ear", "élan"]
  }
}

type Word = calm | good_ear | persian
data Pasted { word: Word?, marks: List<(u8, u16)> }

test "however words are marked, each is added once" (entries: List<Pasted>, at_once: Bool) {
  all_marks = unseen_marks()
  typed = entries.map(entry => {
    var chars = List<Char>()
    for c in (match entry.word {
      some(:calm) => "calm"
      some(:good_ear) => "good ear"
      some(:persian) => "خوشرو"
      none => " "
    }).chars {
      chars.push(c)
    }

    for (at, mark) in entry.marks[..min(entry.marks.size, 30)] {
      chars.insert(at % (chars.size + 1), all_marks[mark % all_marks.size])
    }

    chars.map(c => "{c}").join("")
  })

  var words = List<Text>()
  for batch in typed.chunks(if at_once { 100 } else { 1 }) { words = changed(words, batch, []) }
  expect without_repeats(words) == words
  expect words.size == Set.of(entries.filter_map(entry => entry.word)).size
}

test "a space, an accent or a letter that only looks alike makes a different word" {
  different: List<Text> = ["ca lm", "ca\nl\u{85}m", "cálm", "c\u{430}lm"]
  expect changed(["calm"], different, []).size == 5
}

test "a word's spelling can be corrected" {
  expect changed(["calm", "kind"], ["Kind"], ["kind"]) == ["calm", "Kind"]
}

test "a list has up to 100 words, of up to 40 characters" {
  full = changed([], List.filled_by(100, i => "word {i}"), [])
  expect full.size == 100 and changed(full, ["word 7"], []) == full
  expect changed(full, ["more"], []) fails e and e.message == "A list can have up to 100 strengths."
  expect changed([], ["é".repeat(40)], []).size == 1
  expect changed([], ["é".repeat(41)], []) fails e
    and e.message == "Keep each strength to 40 characters."
}

test "a coach types, pastes and removes words, and adds the suggestions" with scenarios, test_tabs {
  play(() => {
    cora = invited("cora", :coach).0
    id = cora.send(Server.exercises.create("Spring"))
    tab = cora.open_tab("/exercises/{id}")
    tab.type("Strengths", "zesty")
    tab.press("enter")
    tab.paste("Strengths", "patient, dull\nZesty\n")
    tab.click(css(".chip:first-child .chip-remove"))
    tab.reload()
    expect cora.send(Server.exercises.one(id)).words == ["patient", "zesty"]
    expect tab.count(css(".word-list .chip")) == 2 and tab.is_visible("2 strengths")

    tab.click("Add 30 common strengths")
    expect tab.is_visible("31 strengths")
  })
}

test "a pasted list that has one word too long is kept, to be corrected" with scenarios, test_tabs {
  play(() => {
    cora = invited("cora", :coach).0
    id = cora.send(Server.exercises.create("Spring"))
    tab = cora.open_tab("/exercises/{id}")
    long = "always ready to lend a hand to anybody who asks"
    tab.paste("Strengths", "patient, {long}, calm\n")
    expect tab.count(css(".word-list .chip")) == 3 and tab.is_visible("0 strengths")
    expect tab.has_text(css(".word-list"), "Keep each strength to 40 characters.")

    tab.click("{long} (not saved)")
    tab.type("Strengths", "helpful")
    tab.press("enter")
    expect cora.send(Server.exercises.one(id)).words == ["calm", "helpful", "patient"]
    expect tab.count(css(".word-list .chip")) == 3 and not tab.has_text(css("main"), "not saved")
  })
}

test "a word that's typed in an outage can be sent again afterward" with scenarios, test_tabs {
  play(() => {
    cora = invited("cora", :coach).0
    id = cora.send(Server.exercises.create("Spring"))
    tab = cora.open_tab("/exercises/{id}")
    tab.set_network(:offline)
    for word in ["zesty", "calm"] {
      tab.type("Strengths", word)
      tab.press("enter")
    }

    scenarios.wait(2m)
    tab.set_network(:ok)
    tab.click("Try again")
    expect cora.send(Server.exercises.one(id)).words == ["calm", "zesty"]
    expect not tab.is_visible("Try again")
  })
}
