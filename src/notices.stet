// The mail that tells people when there's something for them to do or read. None of it has anyone's
// picks. A notice is saved in the change that causes it, and sent afterward.
import error
import json { Json }
import smtp
import unicode
import server/backend { Tx }
import server/jobs
import server/mail
import ./mail_settings { Mailer }
import ./state { database, State }

pub type Kind = begin | catch_up | reply | closed

Kind is Json { is_saved = true }

data Notice { kind: Kind, participant_id: Text, to: Text }

Notice is Json { is_saved = true }

data Outbox {}

Outbox is jobs.Queue {
  name = "notices"
  Value = Notice
}

// This is inline so that the rules' proofs can see that it leaves the rest of `tx` alone.
pub inline fn add(edit tx: Tx, kind: Kind, participant_id: Str, to: Str) {
  Outbox {}.add(edit tx, participant_id, Notice { kind, participant_id, to })
}

// Nobody is asked for the same thing twice within a day.
pub fn is_recent(asked_at: Moment, now: Moment) -> Bool { now < asked_at + 24h }

// Sends notices until the server stops. account_mail.stet logs what's wrong with the settings.
pub fn send_all() {
  (mailer, site_url) = (mail_settings.mailer(), mail_settings.site_url()) catch _ { return }
  Outbox {}.run_calls(database, :one_peer, job => {
    letter = letter_for(database.state(), job.value, Clock.now(), site_url) else return
    send(mailer, job.value.to, letter)
  })
}

// If this fails, it's called again later.
fn send(mailer: Mailer, to: Str, letter: Letter) {
  address = smtp.Address.parse(to) else fail jobs.give_up(error.other("bad address"))
  message = smtp.Mail {
    sender: smtp.Mailbox { name: "How Others See Me", address: mailer.sender },
    to: [smtp.Mailbox { name: "", address }],
    subject: letter.subject,
    text: letter.text,
  }

  with mail.Transport = mailer.relay { jobs.require_sent(mail.try_send("", message)) }
}

data Letter { subject: Text, text: Text }

// Returns none if there's no longer any need for the notice, and fails if it has to wait.
fn letter_for(db: State, notice: Notice, now: Moment, site_url: Href) -> Letter? {
  id = notice.participant_id
  (participant, exercise) = (try db.participants.get(id), try db.exercise_of(id))
  title = on_one_line(exercise.details.title)
  coach = name_for_mail(db.name_of(exercise.coach_id)) else db.email_of(exercise.coach_id) else ""
  asker = name_for_mail(db.name_at(participant.email)).map(name => "{name} ({participant.email})")
  if db.stage_of_part(exercise, id) is :closed and notice.kind is not :closed { return none }
  if is_on_hold(db, notice, now) { fail jobs.again_in(5m) }
  if notice.kind is :reply and not is_awaited(db, id, notice.to) { return none }
  if notice.kind is :begin | :catch_up and db.is_ready(id) { return none }

  link: Href = if notice.kind is :reply { "{site_url}/reply/{id}" } else { "{site_url}/me/{id}" }
  ending = "\n\n{link}\n\nSign in or create an account there as {notice.to}.\n"
  deadline = if exercise.details.due is some(due) and not exercise.details.is_overdue(now) {
    " Please do so by {due}, though it may close sooner."
  } else {
    ""
  }

  match notice.kind {
    :begin => Letter {
      subject: "Find out how others see you",
      text: "{coach} has asked you to take part in “{title}”. Pick five strengths that describe you, and get at least three colleagues to pick five too.{deadline}{ending}",
    }
    :catch_up => Letter {
      subject: "Your chart isn't ready yet",
      text: "{coach} would like you to finish “{title}”. A chart needs your own five picks, and replies from at least three colleagues.{ending}",
    }
    :reply => Letter {
      subject: "A colleague would like your view of their strengths",
      text: "{asker else participant.email} has asked you to pick five strengths that describe them. It takes two minutes, and nobody else is shown your reply.{deadline}{ending}",
    }
    :closed if db.is_ready(id) => Letter {
      subject: "Your chart is ready",
      text: "{coach} has closed your part in “{title}”, and your chart is ready. Only you can read it.{ending}",
    }
    :closed => Letter {
      subject: "Your part in an exercise has closed",
      text: "{coach} has closed your part in “{title}”. There's no chart for you this time, and your page says why.{ending}",
    }
  }
}

// Returns none if the mail has to give their address instead.
fn name_for_mail(name: Str) -> Text? {
  line = on_one_line(name)
  if line.is_empty() or line.contains("://") or line.lower_ascii().contains("www.") { return none }
  line
}

// This keeps what someone has typed from passing for a paragraph of the mail's own.
fn on_one_line(text: Str) -> Text {
  unicode.words(unicode.split_where(text, is_control).join(" ")).join(" ")
}

// The two ranges set the direction of whatever follows, even past the end of a name.
fn is_control(c: Char) -> Bool {
  unicode.category(c) is :control or c is '\u{202a}'..='\u{202e}' | '\u{2066}'..='\u{2069}'
}

fn is_awaited(db: State, participant_id: Str, email: Str) -> Bool {
  db.is_invited(participant_id, email)
    and not db.replies.has((participant_id, email))
    and not db.declines.has((participant_id, email))
}

// Inviting a withdrawn colleague again within the day adds no notice, so theirs is kept until then.
fn is_on_hold(db: State, notice: Notice, now: Moment) -> Bool {
  invitation = db.invitations.get((notice.participant_id, notice.to)) else return false
  notice.kind is :reply and invitation.is_withdrawn and is_recent(invitation.asked_at, now)
}
