import test_tabs { css }
import server/scenarios
import ./main { play }
import ./word_lists
import ./helpers/team { addresses, drafted, listed, opened, ten_words }

with scenarios

test "a coach adds participants once each, removes one, and opens the exercise" with test_tabs {
  play(() => {
    spring = drafted("")
    tab = spring.coach_tab()
    tab.paste("Participants' email addresses", "bo@example.com, Ann@Example.com; cy@example.com,")
    tab.type("Participants' email addresses", "ann@example.com")
    tab.click("Add participants")
    tab.click("Remove cy@example.com")
    expect tab.texts(css("tbody .who")) == ["ann@example.com", "bo@example.com"]
    tab.click("Open the exercise")
    tab.click("Open it")
    expect spring.outline().stage is :open
    expect not tab.is_visible("Strengths") and not tab.is_visible("Delete draft")
    expect tab.texts(css(".words li")) == ten_words
  })
}

test "a mistyped address is pointed out, and nobody is added" with test_tabs {
  play(() => {
    spring = drafted("")
    tab = spring.coach_tab()
    tab.paste("Participants' email addresses", "bo@example.com, ann@example,")
    tab.click("Add participants")
    expect tab.is_visible("“ann@example” isn't an email address. Click it to correct it.")
    expect spring.progress().is_empty()
  })
}

test "an entry with an address in its name is refused, and nobody is added" with test_tabs {
  play(() => {
    (spring, entry) = (opened("ann"), "gus@example.com Hal Ng <hal@example.com>")
    tab = spring.coach_tab()
    tab.paste("Participants' email addresses", "ivy@example.com, {entry},")
    tab.click("Add participants")
    expect spring.progress().map(person => person.email) == ["ann@example.com"]
    expect tab.is_visible(entry) and tab.has_text(css("main"), "has an @ in its name")
  })
}

test "an exercise needs six words and a participant to open" {
  play(() => {
    spring = drafted("")
    expect spring.open() fails e and e.message == "Add at least one participant first."
    spring.coach.send(Server.participants.add(spring.id, addresses("ann")))
    spring.coach.send(Server.word_lists.change(spring.id, [], listed("bold calm deft fair good")))
    expect spring.open() fails e and e.message == "Put at least 6 strengths on the list first."
    spring.coach.send(Server.word_lists.change(spring.id, ["bold"], []))
    spring.open()
  })
}

test "a list that has changed since the coach saw it isn't opened" {
  play(() => {
    spring = drafted("ann")
    seen = Seen.of(spring.outline())
    spring.coach.send(Server.word_lists.change(spring.id, ["zesty"], []))
    expect spring.coach.send(Server.exercises.open(seen)) fails e and e.code == "changed_elsewhere"
  })
}

test "an open exercise refuses a draft's edits and can't be deleted, but takes a latecomer" {
  play(() => {
    spring = opened("ann")
    expect spring.coach.send(Server.word_lists.change(spring.id, ["zesty"], [])) fails e
      and e.message
        == "The exercise has opened, so that wasn't saved. You can add strengths from its page, but not remove or respell them."
    expect spring.coach.send(Server.exercises.delete(Seen.of(spring.outline()))) fails e
      and e.message == "Only a draft can be deleted."
    spring.coach.send(Server.participants.add(spring.id, addresses("bo")))
    expect spring.progress().size == 2
  })
}

test "an exercise has up to 500 participants, who go when its draft is deleted" {
  play(() => {
    spring = drafted(List.filled_by(500, i => "p{i}").join(" "))
    expect spring.coach.send(Server.participants.add(spring.id, addresses("ann"))) fails e
      and e.message == "An exercise can have up to 500 participants."
    expect scenarios.stored_rows("participants").size == 500
    spring.coach.send(Server.exercises.delete(Seen.of(spring.outline())))
    expect scenarios.stored_rows("participants").is_empty()
  })
}
