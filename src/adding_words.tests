// Adding strengths to the list of an open exercise.
import calls { Edit }
import tasks
import test_tabs { BrowserTab, css }
import server/scenarios { checkpoint, kill, start, wait }
import ./account { joined, signed_in }
import ./assessments
import ./chart { Chart }
import ./exercises
import ./main { play }
import ./people { invited }
import ./replies
import ./results
import ./word_lists
import ./helpers/groups {
  anns_chart, bos_five, cys_five, dis_five, group_of_four, have_ann_reply, with_three_replies,
}
import ./helpers/screens { tick }
import ./helpers/team { chart_of, drafted_with_99_words, listed, replying, ten_words }

with scenarios

const twelve_words = listed("bold brave calm deft fair good just kind neat patient warm wise")

test "new words reach everyone, change nobody's five, send no mail, and last through a restart" {
  play(() => {
    ((spring, ann, id), ed) = (with_three_replies(), joined("ed"))
    wait(30s)  // so that the outbox is empty
    since = checkpoint()
    spring.add("patient brave")
    wait(30s)
    for name in listed("cora ann bo cy di ed flo") {
      expect since.outgoing_calls("MAIL {name}@example.com").is_empty()
    }

    kill()
    start([])
    part = ann.send(Server.assessments.one(id))
    for words in [spring.outline().words, part.words, ed.send(Server.replies.one(id)).words] {
      expect words == twelve_words
    }

    expect part.picks == listed("bold calm deft fair good") and part.is_ready
    fives = ["bo", "cy", "di"].map(name => signed_in(name).send(Server.replies.one(id)).picks)
    expect fives.map(five => five.join(" ")) == [bos_five, cys_five, dis_five]

    new_id = spring.coach.send(Server.exercises.reuse(spring.id))
    expect spring.coach.send(Server.exercises.one(new_id)).words == twelve_words
  })
}

test "colleagues can pick a new word, or change their reply to include it" {
  play(() => {
    (spring, ann, id) = with_three_replies()
    spring.add("patient brave")
    change = Edit.of(listed(bos_five), listed("bold calm fair kind patient"))
    bo = signed_in("bo")
    _ = bo.send(Server.replies.pick(id, change))
    _ = joined("ed").send(replying(id, "bold brave calm patient wise"))
    spring.close_for("ann")
    expect ann.send(Server.results.one(id))?.reply_count == 4
    expect chart_of(spring, "ann") == Chart {
      both: listed("bold calm deft"),
      only_participant: listed("fair good"),
      only_colleagues: listed("kind patient wise"),
      neither: listed("brave just neat warm"),
    }
  })
}

test "a participant can change to a new word, and one that nobody picks is seen by neither" {
  play(() => {
    (spring, ann, id) = with_three_replies()
    spring.add("patient brave")
    change = Edit.of(listed("bold calm deft fair good"), listed("bold brave calm deft fair"))
    _ = ann.send(Server.assessments.pick(id, change))
    spring.close()
    expect chart_of(spring, "ann") == Chart {
      both: listed("bold calm deft"),
      only_participant: listed("brave fair"),
      only_colleagues: listed("kind wise"),
      neither: listed("good just neat patient warm"),
    }
  })
}

test "blanks and repeats are skipped, and the word that's there keeps its spelling" {
  play(() => {
    (spring, _, _) = with_three_replies()
    expected = listed("bold calm deft fair good just kind neat patient warm wise")
    spring.coach.send(Server.word_lists.add(spring.id, ["Calm", " patient ", " ", "PATIENT"]))
    expect spring.outline().words == expected
    spring.add("patient")
    expect spring.outline().words == expected
  })
}

test "if one word is too long, or one too many, none is added" {
  play(() => {
    spring = drafted_with_99_words()
    spring.open()
    expect spring.add("patient {"x".repeat(41)}") fails e
      and e.message == "Keep each strength to 40 characters."
    expect spring.add("patient brave") fails e
      and e.message == "A list can have up to 100 strengths."
    expect spring.outline().words.size == 99
    spring.add("patient Calm")
    expect spring.outline().words.size == 100
  })
}

test "nobody removes or respells a word, and only its coach adds one, while it's open" {
  play(() => {
    (spring, ann, _) = with_three_replies()
    for added in ["", "tidy", "Neat"] {
      expect spring.coach.send(Server.word_lists.change(spring.id, listed(added), ["neat"])) fails e
        and e.message.contains("but not remove or respell them")
    }

    for other in [copy ann, signed_in("bo"), invited("kit", :coach).0, signed_in("admin")] {
      expect other.send(spring.adding("patient")) fails e and e.kind is :not_found
      expect other.send(Server.word_lists.new_words(spring.id, ["calm"])) fails e
        and e.kind is :not_found
    }

    spring.close()
    for call in [spring.adding("patient"), Server.word_lists.change(spring.id, ["patient"], [])] {
      expect spring.coach.send(call) fails e
        and e.message == "This exercise has closed, so that wasn't saved."
    }

    expect spring.outline().words == ten_words
  })
}

test "each chart has the list that its part closed with, whatever is added later" {
  play(() => {
    spring = group_of_four()
    have_ann_reply(spring)
    spring.close_for("ann")
    spring.add("patient")
    expect chart_of(spring, "ann") == anns_chart
    spring.close_for("gus")
    spring.add("brave")
    spring.add("tidy")
    spring.close()

    kill()
    start([])
    expect chart_of(spring, "ann") == anns_chart
    expect chart_of(spring, "gus")?.neither == listed("deft fair good patient")
    expect chart_of(spring, "hal")?.neither == listed("brave just kind neat patient tidy warm wise")
  })
}

test "a word that races a closing and a look at the chart never changes what was shown" {
  play(() => {
    (spring, ann, id) = with_three_replies()
    (adding, closing) =
      (spring.adding("patient"), each(spring.closing_for("ann"), spring.closing()))
    requests = [spring.coach.new_call(adding), spring.coach.new_call(closing)]
    shown = simulate(only: [], () => tasks.map_index(2, i => {
      _ = requests[i].send()
      ann.send(Server.results.one(id))?.chart
    }))

    chart = chart_of(spring, "ann") else panic("she was ready throughout")
    expect shown[1] == chart and (shown[0] is none or shown[0] == chart)
    expect chart == anns_chart
      or chart == Chart { ..anns_chart, neither: listed("just neat patient warm") }
  })
}

test "of three words that race for the last place, just one is added" {
  play(() => {
    (spring, words) = (drafted_with_99_words(), listed("brave patient tidy"))
    spring.open()
    requests = words.map(word => spring.coach.new_call(spring.adding(word)))
    answers = simulate(only: [], () => tasks.map_index(3, i => requests[i].send()))
    saved = spring.outline().words
    expect saved.size == 100
    expect words.map(word => saved.has(word)) == answers.map(answer => answer.status() == 200)
  })
}

// ## On the page

fn enter(tab: BrowserTab, words: Str) {
  tab.paste("New strengths", "{words},")
  tab.click("Add strengths")
}

fn unsent_count(tab: BrowserTab) -> Int { tab.count(css(".new-words .chip")) }

test "the page names the new words and asks, and then everyone sees them" with test_tabs {
  play(() => {
    (spring, ann, id) = with_three_replies()
    (tab, anns_tab) = (spring.coach_tab(), ann.open_tab("/me/{id}"))
    enter(tab, "patient, brave")
    expect tab.is_visible("Add 2 strengths to the list?")
    expect tab.is_visible(
      "You're adding “brave”, “patient”. Added words can't be taken off again, and those who have already picked didn't see them. Anyone who already has their chart keeps it as it is."
    )

    tab.click("Cancel")
    expect spring.outline().words == ten_words and unsent_count(tab) == 2

    tab.click("Add strengths")
    tab.set_network(each(:ok, :lost_reply(1)))
    tab.click("Add to the list")
    wait(15s)
    expect tab.texts(css(".words li")) == twelve_words and unsent_count(tab) == 0
    expect anns_tab.texts(css(".picked li")) == listed("bold calm deft fair good")
    anns_tab.click("Change my picks")
    for picker in [anns_tab, joined("ed").open_tab("/reply/{id}")] {
      expect picker.texts(css(".choices label")) == twelve_words
    }
  })
}

test "the question leaves out repeats, and isn't asked if nothing is new" with test_tabs {
  play(() => {
    tab = with_three_replies().0.coach_tab()
    tab.click("Add strengths")
    expect tab.is_visible("Enter a strength first.")
    enter(tab, "Calm, patient , PATIENT")
    expect tab.has_text(css("dialog"), "You're adding “patient”. Added")
    tab.click("Add to the list")
    expect tab.is_visible("1 strength was added.") and unsent_count(tab) == 0

    enter(tab, "patient")
    expect tab.is_visible("That's already on the list, so nothing was added.")
    expect tab.count(css("dialog")) == 0 and unsent_count(tab) == 0
    expect tab.texts(css(".words li"))
      == listed("bold calm deft fair good just kind neat patient warm wise")
  })
}

test "words that are refused stay on the page with the reason, to be corrected" with test_tabs {
  play(() => {
    (tab, long) = (with_three_replies().0.coach_tab(), "x".repeat(41))
    enter(tab, "patient, {long}")
    expect tab.has_text(css(".new-words"), "Keep each strength to 40 characters.")
    expect tab.texts(css(".words li")) == ten_words and unsent_count(tab) == 2

    tab.click(long)
    tab.type("New strengths", "brave")
    tab.click("Add strengths")
    tab.click("Add to the list")
    expect tab.texts(css(".words li")) == twelve_words
    expect not tab.has_text(css(".new-words"), "Keep each")
  })
}

test "words also stay if the list fills up while the question is open" with test_tabs {
  play(() => {
    spring = drafted_with_99_words()
    spring.open()
    tab = spring.coach_tab()
    enter(tab, "patient")
    spring.add("brave")
    wait(15s)
    tab.click("Add to the list")
    expect tab.has_text(css(".new-words"), "A list can have up to 100 strengths.")
    expect unsent_count(tab) == 1 and not spring.outline().words.has("patient")
  })
}

test "someone who is picking keeps their ticks and can save, whether or not they see the new word"
    with test_tabs {
  play(() => {
    ((spring, ann, id), is_ann) = (with_three_replies(), each(false, true))
    tab = if is_ann { ann.open_tab("/me/{id}") } else { joined("ed").open_tab("/reply/{id}") }
    if is_ann { tab.click("Change my picks") }
    tick(tab, if is_ann { "good wise" } else { "bold calm deft fair good" })
    five = listed(if is_ann { "bold calm deft fair wise" } else { "bold calm deft fair good" })

    spring.add("brave")
    if each(false, true) {
      wait(15s)
      expect tab.is_visible("brave")
    }

    expect tab.texts(css(".choices label")).filter(word => tab.is_checked(word)) == five
    tab.click("Save my five")
    tab.reload()
    expect tab.texts(css(".picked li")) == five
  })
}
