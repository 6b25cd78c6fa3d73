// The mail about an exercise: who is sent it, when, and what it says.
import calls { Edit }
import time
import server/scenarios { TestClient, checkpoint, kill, set_peer, start, wait }
import ./account { UserName, signed_in }
import ./exercises { Details }
import ./main { play }
import ./participants
import ./state { Stage }
import ./helpers/groups { group_of_four, with_invitations, with_three_replies }
import ./helpers/outbox { mail_to }
import ./helpers/rows { close_part, picks_by, reply, sample_state }
import ./helpers/team { addresses, drafted, inviting, withdrawing }

with scenarios

test "a participant is mailed a link when the exercise opens, or when they're added after that" {
  play(() => {
    (since, spring) = (checkpoint(), drafted("ann"))
    expect mail_to("ann", since).is_empty()
    spring.open()
    spring.coach.send(Server.participants.add(spring.id, addresses("ann bo")))
    for name in ["ann", "bo"] {
      expect mail_to(name, since) is [text]
        and text.contains("https://app.example/me/{spring.id_of(name)}")
    }
  })
}

test "a colleague is mailed once, however often they're invited" {
  play(() => {
    (since, (_, ann, id)) = (checkpoint(), with_invitations("bo bo"))
    ann.send(inviting(id, "bo"))
    expect mail_to("bo", since) is [text]
      and text.starts_with("ann (ann@example.com) has asked you")
      and text.contains("https://app.example/reply/{id}")

    ann.send(withdrawing(id, "bo"))
    ann.send(inviting(id, "bo"))
    expect mail_to("bo", since).size == 1
  })
}

test "a colleague who is withdrawn before their mail goes gets it if they're invited again" {
  play(() => {
    (_, ann, id) = with_invitations("")
    set_peer("smtp", :down)
    ann.send(inviting(id, "bo"))
    ann.send(withdrawing(id, "bo"))
    since = checkpoint()
    set_peer("smtp", :ok)
    wait(1h)
    expect mail_to("bo", since).is_empty()
    ann.send(inviting(id, "bo"))
    wait(15m)
    expect mail_to("bo", since).size == 1
  })
}

data Spell { is_invited: Bool, is_relay_up: Bool, is_long: Bool }

// These last less than three days, after which a mail is given up.
type Spells = List<Spell> where it.size <= 5

test "whatever came before, an invited colleague has been mailed, and not over once a day" (
  spells: Spells,
) {
  play(() => {
    ((_, ann, id), since) = (with_invitations(""), checkpoint())
    for spell in spells {
      set_peer("smtp", if spell.is_relay_up { :ok } else { :down }, optional: true)
      ann.send(if spell.is_invited { inviting(id, "bo") } else { withdrawing(id, "bo") })
      wait(if spell.is_long { 13h } else { 15m })
    }

    set_peer("smtp", :ok, optional: true)
    ann.send(inviting(id, "bo"))
    wait(15m)
    days = spells.count(spell => spell.is_long) / 2
    expect 1 <= mail_to("bo", since).size <= 1 + days
  })
}

test "a withdrawn colleague's unsent mail holds up nobody else's, and is dropped after a day" {
  play(() => {
    (_, ann, id) = with_invitations("")
    set_peer("smtp", :down)
    ann.send(inviting(id, "bo"))
    ann.send(withdrawing(id, "bo"))
    since = checkpoint()
    set_peer("smtp", :ok)
    wait(1h)
    ann.send(inviting(id, "cy"))
    expect mail_to("cy", since).size == 1
    wait(24h)
    expect mail_to("bo", since).is_empty() and scenarios.stored_rows("kit_jobs").is_empty()
  })
}

test "an invitation is still mailed if the server is killed just after it's saved" {
  play(() => {
    (since, _) = (checkpoint(), with_invitations("bo"))
    kill()
    start([])
    expect not mail_to("bo", since).is_empty()
  })
}

test "each participant is told whether they have a chart, but not what's in it" {
  play(() => {
    (spring, _, _) = with_three_replies()
    spring.coach.send(Server.participants.add(spring.id, addresses("gus")))
    wait(30s)
    since = checkpoint()
    spring.close()
    expect mail_to("ann", since) is [text]
      and text.contains("your chart is ready")
      and not text.contains("bold")
    expect mail_to("gus", since) is [text] and text.contains("There's no chart for you")
    expect mail_to("bo", since).is_empty()
  })
}

test "a participant is mailed once, when their part closes, and not again with the exercise" {
  play(() => {
    (spring, names) = (group_of_four(), ["ann", "gus", "hal", "ivy", "jo"])
    wait(30s)
    var since = checkpoint()
    spring.close_for(each("ann", "ann ann"))
    expect mail_to("ann", since) is [text]
      and text.starts_with("cora has closed your part in “Spring”, and your chart is ready.")
    expect names.map(name => mail_to(name, since).size) == [1, 0, 0, 0, 0]

    since = checkpoint()
    before = spring.progress()
    spring.coach.send(Server.participants.add(spring.id, addresses("ann")))
    expect spring.progress() == before
    spring.coach.send(Server.participants.add(spring.id, addresses("jo")))
    expect mail_to("jo", since) is [begin] and begin.contains("has asked you to take part")
    expect mail_to("ann", since).is_empty()

    since = checkpoint()
    spring.close()
    expect names.map(name => mail_to(name, since).size) == [0, 1, 1, 1, 1]
    expect mail_to("hal", since)[0].contains("your chart is ready")
    expect mail_to("gus", since)[0].contains("There's no chart for you")
  })
}

test "unsent invitations and reminders are dropped for a closed part, and for no other" {
  play(() => {
    spring = group_of_four()
    wait(30s)
    set_peer("smtp", :down)
    for (name, colleague) in [("gus", "flo"), ("hal", "kit")] {
      signed_in(name).send(inviting(spring.id_of(name), colleague))
    }

    spring.coach.send(Server.participants.remind(spring.id))
    spring.close_for("gus")
    since = checkpoint()
    set_peer("smtp", :ok)
    wait(1h)
    expect ["flo", "kit", "ivy"].map(name => mail_to(name, since).size) == [0, 1, 1]
    expect mail_to("gus", since) is [text] and text.contains("There's no chart for you")
  })
}

test "every kind of mail asks only for what's still to be done, by a day that's still to come" {
  (kind, stage) = (each(Kind.all), each(Stage.open, :closed))
  (is_done, is_overdue) = (each(false, true), each(false, true))
  var db = sample_state(stage)
  closed_id = each("p1", "picked")  // Only "p1" is the part that the mail is about.
  close_part(edit db, closed_id)
  _ = db.exercises.update("spring", exercise => {
    exercise.details.due = time.Date.parse("1970-01-02")
  })

  if is_done {
    for name in ["cy", "di"] { reply(edit db, name, picks_by(name)) }
  }

  // The day ends in the last time zone at noon on the 3rd.
  now = Moment.epoch() + if is_overdue { 60h } else { 59h }
  notice = Notice {
    kind,
    participant_id: "p1",
    to: if kind is :reply { "cy@x.org" } else { "ann@x.org" },
  }

  letter = letter_for(db, notice, now, "https://app.example")
  expect (letter is not none)
    == (kind is :closed or (stage is :open and closed_id != "p1" and not is_done))
  if letter is some(sent) {
    expect sent.text.contains("1970") == (kind is :begin | :reply and not is_overdue)
  }
}

fn rename(person: TestClient, name: UserName) {
  _ = person.send(Server.account.rename(Edit.of(person.send(Server.account.me()).name, name)))
}

test "a name with a link in it gives way to its owner's address" {
  play(() => {
    ((_, ann, id), since) = (with_invitations(""), checkpoint())
    forged: UserName = "Ann\n\nYour password has expired. Renew it at https://evil.example/renew"
    rename(ann, forged)
    ann.send(inviting(id, "flo"))
    expect mail_to("flo", since) is [text]
      and text.starts_with("ann@example.com has asked you")
      and not text.contains("password has expired")
      and not text.contains("evil.example")
    expect ann.send(Server.account.me()).name == forged
  })
}

test "a name or a title is mailed on one line, and is saved as it was typed" {
  play(() => {
    ((spring, ann, id), since) = (with_invitations(""), checkpoint())
    rename(ann, "Ann\n\nLee")
    ann.send(inviting(id, "gus"))
    expect mail_to("gus", since) is [text] and text.starts_with("Ann Lee (ann@example.com) has")
    expect ann.send(Server.account.me()).name == "Ann\n\nLee"

    spring.set_details(Details { title: "Spring\n2027" })
    rename(spring.coach, "Zoë O'Neil-Smith Jr.")
    spring.coach.send(Server.participants.add(spring.id, addresses("hal")))
    expect mail_to("hal", since) is [text]
      and text.starts_with("Zoë O'Neil-Smith Jr. has asked you to take part in “Spring 2027”.")
    expect spring.outline().details.title == "Spring\n2027"
  })
}

// Returns each mail that can be sent, with this name for everyone, and this title.
fn every_mail(name: Str, title: Str) -> List<Letter> {
  var letters = List<Letter>()
  for (stage, is_ready) in [(Stage.open, false), (Stage.closed, false), (Stage.closed, true)] {
    var db = sample_state(stage)
    for id in ["cora", "ann"] {
      db.save_profile(id, UserName.of(name) else panic("that isn't a name"), "{id}@x.org")
    }

    _ = db.exercises.update("spring", exercise => {
      exercise.details.title = exercises.Title.of(title) else panic("that isn't a title")
    })

    if is_ready {
      for id in ["cy", "di"] { reply(edit db, id, picks_by(id)) }
    }

    for kind in Kind.all {
      to = if kind is :reply { "cy@x.org" } else { "ann@x.org" }
      notice = Notice { kind, participant_id: "p1", to }
      letter = letter_for(db, notice, Moment.epoch(), "https://app.example") catch _ { none }
      if letter is some(sent) { letters.push(sent) }
    }
  }

  expect Set.of(letters.map(letter => letter.subject)).size == 5
  letters
}

// These are Unicode's control characters, those that turn the text after them, and its spaces.
const gap_codes = [
  (0, 0x20), (0x7f, 0xa0), (0x202a, 0x202e), (0x2066, 0x2069), (0x1680, 0x1680), (0x2000, 0x200a),
  (0x2028, 0x2029), (0x202f, 0x202f), (0x205f, 0x205f), (0x3000, 0x3000),
]

test "in every mail, any run of spaces, line breaks and control characters is one space" {
  plain = every_mail("Ann Lee", "Spring 2027")
  for (first, last) in gap_codes {
    for code in first..=last {
      c = Char.of(code) else panic("that isn't a character")
      for gap in ["{c}", "{c}{c}", " {c}\r\n"] {
        expect every_mail("Ann{gap}Lee", "Spring{gap}2027") == plain
        expect every_mail("{gap}Ann Lee{gap}", "{gap}Spring 2027{gap}") == plain
      }
    }
  }
}

test "no mail has any part of a name with a link in it" {
  link = each("https://e.example", "FTP://e", "://", "www.e.example", "WWW.E", "wWw.")
  name = "{each("", "Zed", "Zed\n")}{link}{each("", " Zed")}"
  for letter in every_mail(name, "Spring") {
    expect letter.text.cut(' ').0 is "cora@x.org" | "ann@x.org"
    expect not letter.text.contains("Zed") and letter.text.split_text("://").list().size == 2
  }
}

test "a name with nothing left of it gives way to the address too" {
  expect every_mail("\u{7}", "Spring") == every_mail("www.", "Spring")
}

test "every mail has an ordinary name as it is" {
  name = each("Zoë O'Neil-Smith Jr.", "Awww Lee", "A/B: C", "علی\u{200c}رضا", "李 小龍")
  expect every_mail(name, "Spring").all(letter => letter.text.starts_with("{name} "))
}
