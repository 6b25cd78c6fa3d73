// Cora's exercise, and the calls that people make in it.
import calls { Edit, ExportCall, Seen }
import email { Email }
import test_tabs { BrowserTab }
import server/scenarios { TestClient }
import ../account { signed_in }
import ../assessments
import ../chart { Chart }
import ../exercises
import ../invitations
import ../participants
import ../people { invited }
import ../replies
import ../results
import ../word_lists

pub fn listed(text: Str) -> List<Text> { text.words().list().map(word => Text(word)) }

pub fn addresses(names: Str) -> List<Email> {
  listed(names).map(name => Email.read("{name}@example.com") else panic("that isn't a name"))
}

pub const ten_words = listed("bold calm deft fair good just kind neat warm wise")

pub const too_long = "stays calm and thinks clearly under pressure"

// An exercise, and its coach.
pub data Team { coach: TestClient, id: Text }

// Has Cora draft an exercise for the people who are named.
pub fn drafted(names: Str) -> Team { draft_by(invited("cora", :coach).0, "Spring", names) }

pub fn draft_by(coach: TestClient, title: Str, names: Str) -> Team {
  id = coach.send(Server.exercises.create(title))
  coach.send(Server.word_lists.change(id, ten_words, []))
  coach.send(Server.participants.add(id, addresses(names)))
  Team { coach, id }
}

pub fn opened(names: Str) -> Team {
  team = drafted(names)
  team.open()
  team
}

// Drafts an exercise whose list is one short of the limit: the usual ten, and "word 0" and so on.
pub fn drafted_with_99_words() -> Team {
  team = drafted("ann")
  team.coach.send(Server.word_lists.change(team.id, List.filled_by(89, i => "word {i}"), []))
  team
}

pub fn Team.outline(self) -> exercises.Outline { @coach.send(Server.exercises.one(@id)) }
pub fn Team.open(self) { @coach.send(Server.exercises.open(Seen.of(@outline()))) }

pub fn Team.set_details(self, details: exercises.Details) {
  _ = @coach.send(Server.exercises.update(@id, Edit.of(@outline().details, details)))
}

pub fn Team.adding(self, words: Str) -> ExportCall<()> { Server.word_lists.add(@id, listed(words)) }
pub fn Team.add(self, words: Str) { @coach.send(@adding(words)) }

pub fn Team.progress(self) -> List<participants.Progress> {
  @coach.send(Server.participants.list(@id))
}

pub fn Team.coach_tab(self) -> BrowserTab { @coach.open_tab("/exercises/{@id}") }

pub fn Team.closing(self) -> ExportCall<()> {
  remaining = @progress().filter(person => person.status is not :closed)
  left_out = remaining.filter(person => not person.is_ready).map(person => person.id)
  waiting = remaining.filter(person => person.status is :waiting).map(person => person.id)
  Server.exercises.close(@id, Seen.of(left_out), waiting)
}

pub fn Team.close(self) { @coach.send(@closing()) }

// The call that closes these people's parts, as they stand now.
pub fn Team.closing_for(self, names: Str) -> ExportCall<()> {
  named = listed(names).map(name => {
    person = @row_of(name)
    participants.Named {
      id: person.id,
      is_ready: person.is_ready,
      is_waiting: person.status is :waiting,
    }
  })

  Server.participants.close(@id, Seen.of(named))
}

pub fn Team.close_for(self, names: Str) { @coach.send(@closing_for(names)) }

pub fn Team.row_of(self, name: Str) -> participants.Progress {
  copy (@progress().first_where(row => row.email == "{name}@example.com") else panic("not listed"))
}

// Returns a participant's id.
pub fn Team.id_of(self, name: Str) -> Text { @row_of(name).id }

pub fn chart_of(spring: Team, name: Str) -> Chart? {
  signed_in(name).send(Server.results.one(spring.id_of(name)))?.chart
}

// Returns the names of those whose parts have closed.
pub fn closed_in(spring: Team) -> Text {
  closed = spring.progress().filter(person => person.status is :closed)
  closed.map(person => Text(person.email.cut('@').0)).sorted().join(" ")
}

pub fn set_waiting(spring: Team, name: Str, is_waiting: Bool) {
  signed_in(name).send(Server.assessments.set_waiting(spring.id_of(name), is_waiting))
}

// The call with which a participant first picks for themselves.
pub fn picking(id: Str, words: Str = "bold calm deft fair good") -> ExportCall<List<Text>> {
  Server.assessments.pick(id, Edit.of(listed(""), listed(words)))
}

pub fn inviting(id: Str, names: Str) -> ExportCall<()> {
  Server.invitations.add(id, addresses(names))
}

pub fn withdrawing(id: Str, name: Str) -> ExportCall<()> {
  Server.invitations.withdraw(id, "{name}@example.com")
}

// The call with which a colleague first replies.
pub fn replying(id: Str, words: Str = "bold calm deft fair good") -> ExportCall<List<Text>> {
  Server.replies.pick(id, Edit.of(listed(""), listed(words)))
}

// `seen` is the reply that the colleague's screen showed, if any.
pub fn declining(id: Str, seen: Str = "", is_warned: Bool = false) -> ExportCall<()> {
  Server.replies.decline(id, Seen.of(listed(seen)), is_warned: is_warned)
}
