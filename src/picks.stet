// Checks someone's picks, whether they're for themselves or for a colleague.
import calls
import ./state { Picks }

pub fn from_list(words: [Text], chosen: List<Text>) -> Picks {
  claim succeeds
    == (chosen.size == 5 and every i in 0..5 {
      words.has(chosen[i]) and every j in 0..i { chosen[j] != chosen[i] }
    })

  claim if succeeds { result == chosen }

  if not chosen.all(word => words.has(word)) {
    fail calls.invalid("Pick only words from the list.")
  }

  Picks.of(chosen) else fail calls.invalid("Pick exactly five different words.")
}
