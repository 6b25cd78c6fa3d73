// Words that differ only by the unseen marks of pasted text.
import server/scenarios
import ./account { joined }
import ./main { play }
import ./word_lists
import ./helpers/groups { anns_chart, make_ann_ready }
import ./helpers/team { chart_of, drafted, inviting, opened, ten_words }

with scenarios

const repeats_and_blanks: List<Text> = [
  "\u{200d}calm", "ca\u{200d}lm", "calm\u{200d}", "calm\u{200c}", "calm\u{fe0f}", "calm\u{34f}",
  "calm\u{3164}", "calm\u{0}", "calm\u{7}", "\u{200d}", "\u{3164}", "\u{0}",
]

test "an unseen mark adds no word to a draft or an open list, so no votes are split" {
  play(() => {
    spring = drafted("ann")
    for word in repeats_and_blanks {
      spring.coach.send(Server.word_lists.change(spring.id, [word], []))
      expect spring.outline().words == ten_words
    }

    spring.open()
    for word in repeats_and_blanks {
      expect spring.coach.send(Server.word_lists.new_words(spring.id, [word])).is_empty()
      spring.coach.send(Server.word_lists.add(spring.id, [word]))
      expect spring.outline().words == ten_words
    }

    (ann, id) = (joined("ann"), spring.id_of("ann"))
    ann.send(inviting(id, "bo cy di"))
    _ = make_ann_ready(ann, id)
    spring.close_for("ann")
    expect chart_of(spring, "ann") == anns_chart
  })
}

test "a new word keeps the joiner inside it, and is a repeat without it" {
  play(() => {
    (spring, persian) = (opened("ann"), "\u{62e}\u{648}\u{634}\u{200c}\u{631}\u{648}")
    spring.add(persian)
    spring.add("\u{62e}\u{648}\u{634}\u{631}\u{648}")
    spring.add("patient patient\u{200d}")
    expect spring.outline().words.filter(word => not ten_words.has(word)) == ["patient", persian]
  })
}
