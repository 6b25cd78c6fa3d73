// Sorts an exercise's words into the four boxes of one participant's chart. The claims give the
// brief's numbers themselves, so that they'd notice a change to a constant.
import ../share/numbers { min_replies }

// Each box is named for who saw its words, and has them in the list's order.
pub data Chart {
  both: List<Text>,
  only_participant: List<Text>,
  only_colleagues: List<Text>,
  neither: List<Text>,
}

// `own` has the participant's picks, and each of `replies` has one colleague's.
pub fn sort_words(words: [Text], own: [Text], replies: [List<Text>]) -> Chart? {
  claim (result is none) == (replies.size < 3)

  // Each box has just the words that belong in it. They're in the list's order, which says nothing
  // of the votes.
  claim if result is some(chart) {
    chart.both == box(words, own, replies, (true, true))
      and chart.only_participant == box(words, own, replies, (true, false))
      and chart.only_colleagues == box(words, own, replies, (false, true))
      and chart.neither == box(words, own, replies, (false, false))
  }

  // Whatever people picked, no word is lost, shown twice or made up.
  claim if result is some(chart) {
    every word: Text {
      times(word, chart.both)
          + times(word, chart.only_participant)
          + times(word, chart.only_colleagues)
          + times(word, chart.neither)
        == times(word, words)
    }
  }

  if replies.size < min_replies { return none }
  prove every word: Text {
    seen_by(own, replies, word) == (own.has(word), is_seen_in(replies, word))
  }

  Chart {
    both: words.filter(word => own.has(word) and is_seen_in(replies, word)),
    only_participant: words.filter(word => own.has(word) and not is_seen_in(replies, word)),
    only_colleagues: words.filter(word => not own.has(word) and is_seen_in(replies, word)),
    neither: words.filter(word => not own.has(word) and not is_seen_in(replies, word)),
  }
}

pub spec fn box(words: [Text], own: [Text], replies: [List<Text>], seen: (Bool, Bool)) -> [Text] {
  words.filter(word => seen_by(own, replies, word) == seen)
}

// Whether the participant sees the word, and whether their colleagues do.
pub spec fn seen_by(own: [Text], replies: [List<Text>], word: Text) -> (Bool, Bool) {
  (own.has(word), 2 * replies.count(reply => reply.has(word)) >= replies.size)
}

spec fn times(word: Text, words: [Text]) -> Int { words.count(other => other == word) }

// That's half of the replies, rounded up.
pub fn votes_needed(reply_count: Size) -> Int { (reply_count + 1) / 2 }

fn is_seen_in(replies: [List<Text>], word: Text) -> Bool {
  // What only one colleague thinks is never shown as what colleagues see.
  claim if result and replies.size >= 3 { replies.count(reply => reply.has(word)) >= 2 }

  replies.count(reply => reply.has(word)) >= votes_needed(replies.size)
}
