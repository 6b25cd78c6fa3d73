// Words that differ only by the unseen marks of pasted text.
import unicode
import server/scenarios
import ./account { joined }
import ./list_edits { extended, without_repeats }
import ./main { play }
import ./word_lists
import ./helpers/groups { anns_chart, make_ann_ready }
import ./helpers/team { chart_of, drafted, inviting, opened, ten_words }

test "a pasted word isn't repeated for a no-break space, a soft hyphen or a zero-width space" {
  pasted: List<Text> = ["good\u{a0}listener", "pa\u{ad}tient", "patient\u{200b}", "\u{200b}"]
  expect extended(["good listener", "patient"], pasted) == ["good listener", "patient"]
}

test "no kind of space or unseen mark makes a new word, wherever it is" {
  spaces = ["\t", "\u{a0}", "\u{2009}", "\u{202f}", "\u{3000}"]
  marks = ["", "\u{ad}", "\u{200b}", "\u{200e}", "\u{202c}", "\u{2060}", "\u{feff}"]
  (space, mark, at) = (each(spaces), each(marks), each(0..=4))
  typed = "{space}{"good"[..at]}{mark}{"good"[at..]}{space}{mark}{space}ear{mark}"
  expect extended([], [typed, "{mark}{space}{mark}"]) == ["good ear"]
}

// These come from Unicode's own lists, and not from the code's test for an unseen mark.
fn unseen_marks() -> List<Char> {
  ranges = ["Cc", "Cf"].flat_map(name => unicode.category_ranges(name) else panic("no category"))
    + [0x34f, 0x34f, 0x115f, 0x1160, 0x17b4, 0x17b5, 0x180b, 0x180f, 0x2060, 0x206f, 0x3164, 0x3164]
    + [0xfe00, 0xfe0f, 0xffa0, 0xffa0, 0xfff0, 0xfff8, 0xe0000, 0xe0fff]
  var marks = List<Char>()
  for at in 0..ranges.size by 2 {
    for code in ranges[at]..=ranges[at + 1] {
      if code is not (0x9..=0xd | 0x85) { marks.push(Char(code)) }
    }
  }

  marks
}

test "each of Unicode's unseen marks leaves a word a repeat, and is a blank by itself" {
  marks = unseen_marks()
  expect marks.size > 4_000
  for mark in marks {
    repeats: List<Text> = [
      "{mark}good ear",
      "go{mark}od ear",
      "good {mark} ear {mark}",
      "e{mark}\u{301}lan",
    ]
    expect extended(["good ear", "élan"], repeats + ["{mark}", "{mark} {mark}"])
      == ["good ear", "élan"]
  }
}

type Word = calm | good_ear | persian
data Pasted { word: Word?, marks: List<(u8, u16)> }

test "however words are marked, each is added once" (entries: List<Pasted>, at_once: Bool) {
  all_marks = unseen_marks()
  typed = entries.map(entry => {
    var chars = List<Char>()
    for c in (match entry.word {
      some(:calm) => "calm"
      some(:good_ear) => "good ear"
      some(:persian) => "خوشرو"
      none => " "
    }).chars {
      chars.push(c)
    }

    for (at, mark) in entry.marks[..min(entry.marks.size, 30)] {
      chars.insert(at % (chars.size + 1), all_marks[mark % all_marks.size])
    }

    chars.map(c => "{c}").join("")
  })

  var words = List<Text>()
  for batch in typed.chunks(if at_once { 100 } else { 1 }) { words = extended(words, batch) }
  expect without_repeats(words) == words
  expect words.size == Set.of(entries.filter_map(entry => entry.word)).size
}

test "a space, an accent or a letter that only looks alike makes a different word" {
  different: List<Text> = ["ca lm", "ca\nl\u{85}m", "cálm", "c\u{430}lm"]
  expect extended(["calm"], different).size == 5
}

const repeats_and_blanks: List<Text> = [
  "\u{200d}calm", "ca\u{200d}lm", "calm\u{200d}", "calm\u{200c}", "calm\u{fe0f}", "calm\u{34f}",
  "calm\u{3164}", "calm\u{0}", "calm\u{7}", "\u{200d}", "\u{3164}", "\u{0}",
]

test "an unseen mark adds no word to a draft or an open list, so no votes are split"
    with scenarios {
  play(() => {
    spring = drafted("ann")
    for word in repeats_and_blanks {
      spring.coach.send(Server.word_lists.change(spring.id, [word], []))
      expect spring.outline().words == ten_words
    }

    spring.open()
    for word in repeats_and_blanks {
      expect spring.coach.send(Server.word_lists.new_words(spring.id, [word])).is_empty()
      spring.coach.send(Server.word_lists.add(spring.id, [word]))
      expect spring.outline().words == ten_words
    }

    (ann, id) = (joined("ann"), spring.id_of("ann"))
    ann.send(inviting(id, "bo cy di"))
    _ = make_ann_ready(ann, id)
    spring.close_for("ann")
    expect chart_of(spring, "ann") == anns_chart
  })
}

test "a new word keeps the joiner inside it, and is a repeat without it" with scenarios {
  play(() => {
    (spring, persian) = (opened("ann"), "\u{62e}\u{648}\u{634}\u{200c}\u{631}\u{648}")
    spring.add(persian)
    spring.add("\u{62e}\u{648}\u{634}\u{631}\u{648}")
    spring.add("patient patient\u{200d}")
    expect spring.outline().words.filter(word => not ten_words.has(word)) == ["patient", persian]
  })
}
