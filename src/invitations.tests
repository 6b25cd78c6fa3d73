// Whom a participant can invite.
import test_tabs { css }
import server/backend { fake_user }
import server/saved_state { fake_tx }
import server/scenarios
import ./account { joined }
import ./assessments
import ./main { play }
import ./participants
import ./helpers/rows { sample_state }
import ./helpers/team { addresses, inviting, opened, withdrawing }

with scenarios

test "a participant invites colleagues once each, withdraws one and asks them again"
    with test_tabs {
  play(() => {
    spring = opened("ann")
    tab = joined("ann").open_tab("/me/{spring.id_of("ann")}")
    tab.paste("Colleagues' email addresses", "cy@example.com, Bo <bo@example.com>, CY@example.com")
    tab.click("Send invitations")
    expect tab.texts(css(".invited .who")) == ["bo@example.com", "cy@example.com"]

    tab.click("Withdraw the invitation to bo@example.com")
    tab.click("Withdraw it")
    expect tab.texts(css(".invited .who")) == ["cy@example.com"]
    expect spring.progress()[0].invited_count == 1

    tab.type("Colleagues' email addresses", "bo@example.com")
    tab.click("Send invitations")
    expect tab.texts(css(".invited .who")) == ["bo@example.com", "cy@example.com"]
  })
}

test "an entry with addresses in its name is refused, and nobody is invited" with test_tabs {
  play(() => {
    (id, field) = (opened("ann").id_of("ann"), "Colleagues' email addresses")
    (tab, since) = (joined("ann").open_tab("/me/{id}"), scenarios.checkpoint())
    entry = "bo@example.com di@example.com Cy Dee <cy@example.com>"
    tab.type(field, entry)
    tab.click("Send invitations")
    scenarios.wait(30s)
    expect scenarios.stored_rows("invitations").is_empty()
    expect since.outgoing_calls("MAIL cy@example.com").is_empty()
    expect tab.is_visible(entry) and tab.has_text(css(".add-form"), "has an @ in its name")

    tab.click(css(".chip-remove"))
    tab.paste(
      field,
      `"Dee, Cy" <cy@example.com>; bo@example.com; "di@example.com" <di@example.com>`,
    )
    tab.click("Send invitations")
    scenarios.wait(30s)
    expect tab.texts(css(".invited .who")) == ["bo@example.com", "cy@example.com", "di@example.com"]
    expect since.outgoing_calls("MAIL cy@example.com").size == 1
  })
}

test "a participant can't invite themselves, and then nobody is invited" {
  play(() => {
    (id, ann) = (opened("ann").id_of("ann"), joined("ann"))
    expect ann.send(inviting(id, "bo ANN")) fails e
      and e.message == "You can't be your own colleague, so leave out ann@example.com."
    expect ann.send(Server.assessments.one(id)).invited.is_empty()
  })
}

// With two replies of her own, Ann could read Bo's five off her chart.
test "a participant can't invite themselves by adding a tag to their address" {
  play(() => {
    (id, ann) = (opened("ann").id_of("ann"), joined("ann"))
    expect ann.send(inviting(id, "bo ann+1 ann+2")) fails e
      and e.message == "You can't be your own colleague, so leave out ann+1@example.com."
  })
}

test "a colleague can't be invited again with a tag, even once they've been withdrawn" {
  play(() => {
    (id, ann) = (opened("ann").id_of("ann"), joined("ann"))
    refusal = "bo+2@example.com is the same mailbox as bo@example.com, so use just that address."
    expect ann.send(inviting(id, "bo bo+2")) fails e and e.message == refusal
    ann.send(inviting(id, "bo"))
    ann.send(withdrawing(id, "bo"))
    expect ann.send(inviting(id, "bo+2")) fails e and e.message == refusal
  })
}

test "a colleague can't be invited again by another spelling of their Gmail address"
    with test_tabs {
  play(() => {
    tab = joined("ann").open_tab("/me/{opened("ann").id_of("ann")}")
    for address in ["cy.dee@gmail.com", "cydee@googlemail.com"] {
      tab.type("Colleagues' email addresses", address)
      tab.click("Send invitations")
    }

    expect tab.is_visible(
      "cydee@googlemail.com is the same mailbox as cy.dee@gmail.com, so use just that address."
    )
    expect tab.texts(css(".invited .who")) == ["cy.dee@gmail.com"]
  })
}

test "the coach can't invite or withdraw someone's colleagues, or remove them afterward" {
  play(() => {
    spring = opened("ann")
    id = spring.id_of("ann")
    joined("ann").send(inviting(id, "bo"))
    expect spring.coach.send(inviting(id, "cora")) fails e and e.kind is :not_found
    expect spring.coach.send(withdrawing(id, "bo")) fails e and e.kind is :not_found
    expect spring.coach.send(Server.participants.remove(id)) fails e and e.message.contains("begun")
  })
}

test "a participant can invite up to 50 colleagues, counting those who were withdrawn" {
  play(() => {
    (id, ann) = (opened("ann").id_of("ann"), joined("ann"))
    ann.send(inviting(id, List.filled_by(50, i => "c{i}").join(" ")))
    ann.send(withdrawing(id, "c0"))
    expect ann.send(inviting(id, "bo")) fails e and e.message.contains("up to 50 colleagues")
  })
}

// Everyone else's saves wait for a change, even one that's refused in the end.
test "a list that's far too long is refused as soon as it reaches the limit" {
  var db = sample_state(:open), tx = fake_tx("ann", Moment.epoch())
  thousand = addresses(List.filled_by(1_000, i => "c{i}").join(" "))
  expect add(fake_user("ann"), edit db, edit tx, "p1", thousand) fails calls.CallError(e)
    and e.message.contains("up to 50 colleagues")
  expect db.invitations.count_under("p1") <= 50
}
