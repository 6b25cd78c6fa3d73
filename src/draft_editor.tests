// Editing a draft's list on the page, even while some of the edits can't be saved.
import test_tabs { BrowserTab, css }
import server/scenarios { wait }
import ./exercises
import ./main { play }
import ./people { invited }
import ./helpers/team { drafted, drafted_with_99_words, listed, ten_words, too_long }

with scenarios, test_tabs

fn enter(tab: BrowserTab, word: Str) {
  tab.type("Strengths", word)
  tab.press("enter")
}

fn remove(tab: BrowserTab, word: Str) {
  tab.click("Remove: {word}")
  wait(1s)  // so that the next click isn't taken for half of a double click
}

fn warning(tab: BrowserTab) -> Text { tab.texts(css(".word-list .alert span")).join(" ") }

test "a coach types, pastes and removes words, and adds the suggestions" {
  play(() => {
    cora = invited("cora", :coach).0
    id = cora.send(Server.exercises.create("Spring"))
    tab = cora.open_tab("/exercises/{id}")
    enter(tab, "zesty")
    tab.paste("Strengths", "patient, dull\nZesty\n")
    tab.click(css(".chip:first-child .chip-remove"))
    tab.reload()
    expect cora.send(Server.exercises.one(id)).words == ["patient", "zesty"]
    expect tab.count(css(".word-list .chip")) == 2 and tab.is_visible("2 strengths")

    tab.click("Add 30 common strengths")
    expect tab.is_visible("31 strengths")
  })
}

test "a pasted list that has one word too long is kept, to be corrected" {
  play(() => {
    cora = invited("cora", :coach).0
    id = cora.send(Server.exercises.create("Spring"))
    tab = cora.open_tab("/exercises/{id}")
    long = "always ready to lend a hand to anybody who asks"
    tab.paste("Strengths", "patient, {long}, calm\n")
    expect tab.count(css(".word-list .chip")) == 3 and tab.is_visible("0 strengths")
    expect tab.has_text(css(".word-list"), "Keep each strength to 40 characters.")

    tab.click("{long} (not saved)")
    enter(tab, "helpful")
    expect cora.send(Server.exercises.one(id)).words == ["calm", "helpful", "patient"]
    expect tab.count(css(".word-list .chip")) == 3 and not tab.has_text(css("main"), "not saved")
  })
}

test "a word that's typed in an outage can be sent again afterward" {
  play(() => {
    cora = invited("cora", :coach).0
    id = cora.send(Server.exercises.create("Spring"))
    tab = cora.open_tab("/exercises/{id}")
    tab.set_network(:offline)
    for word in ["zesty", "calm"] { enter(tab, word) }
    wait(2m)
    tab.set_network(:ok)
    tab.click("Try again")
    expect cora.send(Server.exercises.one(id)).words == ["calm", "zesty"]
    expect not tab.is_visible("Try again")
  })
}

test "a coach makes room on a full list for words that were refused" {
  play(() => {
    spring = drafted_with_99_words()
    tab = spring.coach_tab()
    tab.paste("Strengths", "patient, brave, tidy,")
    expect warning(tab).contains("A list can have up to 100 strengths.")
    for word in ["bold", "calm", "deft"] { remove(tab, word) }
    expect not tab.is_visible("Try again")

    tab.reload()
    expect tab.is_visible("99 strengths")
    expect spring.outline().words.filter(word => not word.starts_with("word "))
      == listed("brave fair good just kind neat patient tidy warm wise")
  })
}

test "a word is removed while another is too long, and that one stays with its reason" {
  play(() => {
    spring = drafted("ann")
    tab = spring.coach_tab()
    enter(tab, too_long)
    remove(tab, "neat")
    expect spring.outline().words == listed("bold calm deft fair good just kind warm wise")
    expect tab.is_visible("{too_long} (not saved)") and tab.is_visible("9 strengths")
    expect warning(tab)
      == "Keep each strength to 40 characters. You can click a strength to correct it."
  })
}

test "a removal or a correction that fails is named, and trying again carries out all of it" {
  play(() => {
    spring = drafted("ann")
    tab = spring.coach_tab()
    tab.set_network(:offline)
    remove(tab, "neat")
    wait(1m)
    expect warning(tab).ends_with("“neat” hasn't been removed.")
    tab.click("kind")
    enter(tab, "Kind")
    wait(1m)
    expect warning(tab).contains("“kind”, “neat” haven't been removed.")

    tab.set_network(:ok)
    tab.click("Try again")
    expect spring.outline().words == listed("bold calm deft fair good just Kind warm wise")
    expect warning(tab) == ""
  })
}

test "edits stay on the screen while they're being sent, and leaving them asks" {
  play(() => {
    spring = drafted("ann")
    tab = spring.coach_tab()
    tab.set_network(:offline)
    is_removal = each(false, true)
    if is_removal { remove(tab, "neat") } else { tab.paste("Strengths", "patient, brave, tidy,") }
    for is_retry in [false, true] {
      if is_retry { tab.click("Try again") }
      expect tab.count(css(".word-list .chip")) == if is_removal { 9 } else { 13 }
      tab.click("Home")
      wait(1m)
      expect tab.address() == "/exercises/{spring.id}"
    }

    expect tab.browser_messages().size == 2 and spring.outline().words == ten_words
  })
}

test "the common strengths are added even while another word is refused" {
  play(() => {
    tab = drafted("ann").coach_tab()
    enter(tab, too_long)
    tab.click("Add 30 common strengths")
    expect tab.is_visible("38 strengths") and tab.is_visible("{too_long} (not saved)")
  })
}

test "a word that's removed while it's being saved goes, and one that it held back is added" {
  play(() => {
    spring = drafted("ann")
    tab = spring.coach_tab()
    tab.set_network(:offline)
    tab.paste("Strengths", "good  ear, Neat,")
    for word in ["good ear", "neat"] { remove(tab, word) }
    tab.set_network(:ok)
    wait(30s)
    expect spring.outline().words == listed("bold calm deft fair good just kind Neat warm wise")
  })
}

table Word | typed: Str  | spelled: Str {
  saved    | "neat"      | "neat"
  new      | "tidy"      | "tidy"
  untidy   | "good  ear" | "good ear"
  refused  | too_long    | too_long
}

type Step = toggle(Word) | respell | go_offline | go_online | slow_down | pause | try_again

fn chips(tab: BrowserTab) -> List<Text> {
  tab.texts(css(".word-list .chip > :first-child"))
    .map(text => Text(text.cut_text(" (").0))
    .sorted()
}

test "whatever is entered and removed, the screen shows it, and it's saved or reported" (
  steps: List<Step>,
) {
  play(() => {
    spring = drafted("ann")
    tab = spring.coach_tab()
    var wanted = copy ten_words
    for step in steps[..min(steps.size, 12)] {
      match step {
        :toggle(word) if wanted.has(word.spelled) => {
          remove(tab, word.spelled)
          wanted.retain(other => other != word.spelled)
        }
        :toggle(word) => {
          enter(tab, word.typed)
          wanted.push(word.spelled)
        }
        :respell => {
          (from, to) = if wanted.has("kind") { ("kind", "Kind") } else { ("Kind", "kind") }
          tab.click(css(".chip > :first-child", showing: from))
          enter(tab, to)
          wanted = wanted.filter(other => other != from) + [to]
        }
        :go_offline => tab.set_network(:offline)
        :go_online => tab.set_network(:ok)
        :slow_down => tab.set_network(:late_reply(5s), optional: true)
        :pause => wait(40s)
        :try_again => if tab.is_visible("Try again") { tab.click("Try again") }
      }

      expect chips(tab) == wanted.sorted()
    }

    tab.set_network(:ok)
    wait(1m)
    expect (warning(tab) == "") == (spring.outline().words.sorted() == wanted.sorted())
    if tab.is_visible("Try again") { tab.click("Try again") }
    expect spring.outline().words.all(word => wanted.has(word))
    if wanted.has(too_long) { remove(tab, too_long) }
    expect spring.outline().words.sorted() == wanted.filter(word => word != too_long).sorted()
  })
}
