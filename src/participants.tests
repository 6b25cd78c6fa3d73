// Adding and removing participants.
import test_tabs { css }
import server/scenarios
import ./account { joined }
import ./main { play }
import ./helpers/team { addresses, drafted, opened, picking, ten_words }
import ./exercises

with scenarios

test "a coach adds participants once each, removes one, and opens the exercise" with test_tabs {
  play(() => {
    spring = drafted("")
    tab = spring.coach_tab()
    tab.paste("Participants' email addresses", "bo@example.com, Ann@Example.com; cy@example.com,")
    tab.type("Participants' email addresses", "ann@example.com")
    tab.click("Add participants")
    tab.click("Remove cy@example.com")
    expect tab.texts(css("tbody .who")) == ["ann@example.com", "bo@example.com"]
    tab.click("Open the exercise")
    tab.click("Open it")
    expect spring.outline().stage is :open
    expect not tab.is_visible("Strengths") and not tab.is_visible("Delete draft")
    expect tab.texts(css(".words li")) == ten_words
  })
}

test "a mistyped address is pointed out, and nobody is added" with test_tabs {
  play(() => {
    spring = drafted("")
    tab = spring.coach_tab()
    tab.paste("Participants' email addresses", "bo@example.com, ann@example,")
    tab.click("Add participants")
    expect tab.is_visible("“ann@example” isn't an email address. Click it to correct it.")
    expect spring.progress().is_empty()
  })
}

test "an entry with an address in its name is refused, and nobody is added" with test_tabs {
  play(() => {
    (spring, entry) = (opened("ann"), "gus@example.com Hal Ng <hal@example.com>")
    tab = spring.coach_tab()
    tab.paste("Participants' email addresses", "ivy@example.com, {entry},")
    tab.click("Add participants")
    expect spring.progress().map(person => person.email) == ["ann@example.com"]
    expect tab.is_visible(entry) and tab.has_text(css("main"), "has an @ in its name")
  })
}

test "an exercise has up to 500 participants, who go when its draft is deleted" {
  play(() => {
    spring = drafted(List.filled_by(500, i => "p{i}").join(" "))
    expect spring.coach.send(Server.participants.add(spring.id, addresses("ann"))) fails e
      and e.message == "An exercise can have up to 500 participants."
    expect scenarios.stored_rows("participants").size == 500
    spring.coach.send(Server.exercises.delete(Seen.of(spring.outline())))
    expect scenarios.stored_rows("participants").is_empty()
  })
}

test "a participant who has begun can't be removed" with test_tabs {
  play(() => {
    spring = opened("ann")
    _ = joined("ann").send(picking(spring.id_of("ann")))
    expect not spring.coach_tab().is_visible("Remove ann@example.com")
    expect spring.coach.send(Server.participants.remove(spring.id_of("ann"))) fails e
      and e.message == "They've already begun, so they can't be removed."
  })
}
