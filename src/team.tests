// The people and the exercise that most scenes start from.
import calls { Edit, ExportCall, Seen }
import email { Email }
import test_tabs { BrowserTab }
import server/scenarios { TestClient }
import ./account { joined }
import ./assessments
import ./exercises
import ./invitations
import ./participants
import ./people { invited }
import ./replies
import ./word_lists

pub fn listed(text: Str) -> List<Text> { text.words().list().map(word => Text(word)) }

pub fn addresses(names: Str) -> List<Email> {
  listed(names).map(name => Email.read("{name}@example.com") else panic("that isn't a name"))
}

pub const ten_words = listed("bold calm deft fair good just kind neat warm wise")

// An exercise, and its coach.
pub data Team { coach: TestClient, id: Text }

// Has Cora draft an exercise for the people who are named.
pub fn drafted(names: Str) -> Team { draft_by(invited("cora", :coach).0, "Spring", names) }

pub fn draft_by(coach: TestClient, title: Str, names: Str) -> Team {
  id = coach.send(Server.exercises.create(title))
  coach.send(Server.word_lists.change(id, ten_words, []))
  coach.send(Server.participants.add(id, addresses(names)))
  Team { coach, id }
}

pub fn opened(names: Str) -> Team {
  team = drafted(names)
  team.open()
  team
}

// Opens an exercise in which Ann has invited these colleagues. It also returns Ann, and her id.
pub fn with_invitations(names: Str) -> (Team, TestClient, Text) {
  (team, ann) = (opened("ann"), joined("ann"))
  id = team.id_of("ann")
  ann.send(inviting(id, names))
  (team, ann, id)
}

// The same, once Ann has picked and three of her five colleagues have replied.
pub fn with_three_replies() -> (Team, TestClient, Text) {
  (team, ann, id) = with_invitations("bo cy di ed flo")
  _ = ann.send(picking(id, "bold calm deft fair good"))
  _ = joined("bo").send(replying(id, "bold calm fair kind just"))
  _ = joined("cy").send(replying(id, "bold deft kind wise neat"))
  _ = joined("di").send(replying(id, "bold calm deft wise warm"))
  (team, ann, id)
}

pub fn Team.outline(self) -> exercises.Outline { @coach.send(Server.exercises.one(@id)) }
pub fn Team.open(self) { @coach.send(Server.exercises.open(Seen.of(@outline()))) }

pub fn Team.adding(self, words: Str) -> ExportCall<()> { Server.word_lists.add(@id, listed(words)) }
pub fn Team.add(self, words: Str) { @coach.send(@adding(words)) }

pub fn Team.progress(self) -> List<participants.Progress> {
  @coach.send(Server.participants.list(@id))
}

pub fn Team.coach_tab(self) -> BrowserTab { @coach.open_tab("/exercises/{@id}") }

pub fn Team.closing(self) -> ExportCall<()> {
  remaining = @progress().filter(person => person.status is not :closed)
  left_out = remaining.filter(person => not person.is_ready).map(person => person.id)
  waiting = remaining.filter(person => person.status is :waiting).map(person => person.id)
  Server.exercises.close(@id, Seen.of(left_out), waiting)
}

pub fn Team.close(self) { @coach.send(@closing()) }

// The call that closes these people's parts, as they stand now.
pub fn Team.closing_for(self, names: Str) -> ExportCall<()> {
  named = listed(names).map(name => {
    person = @row_of(name)
    participants.Named {
      id: person.id,
      is_ready: person.is_ready,
      is_waiting: person.status is :waiting,
    }
  })

  Server.participants.close(@id, Seen.of(named))
}

pub fn Team.close_for(self, names: Str) { @coach.send(@closing_for(names)) }

pub fn Team.row_of(self, name: Str) -> participants.Progress {
  copy (@progress().first_where(row => row.email == "{name}@example.com") else panic("not listed"))
}

// Returns a participant's id.
pub fn Team.id_of(self, name: Str) -> Text { @row_of(name).id }

// The call with which a participant first picks for themselves.
pub fn picking(id: Str, words: Str = "bold calm deft fair good") -> ExportCall<List<Text>> {
  Server.assessments.pick(id, Edit.of(listed(""), listed(words)))
}

pub fn inviting(id: Str, names: Str) -> ExportCall<()> {
  Server.invitations.add(id, addresses(names))
}

// The call with which a colleague first replies.
pub fn replying(id: Str, words: Str = "bold calm deft fair good") -> ExportCall<List<Text>> {
  Server.replies.pick(id, Edit.of(listed(""), listed(words)))
}

pub fn tick(tab: BrowserTab, words: Str) {
  for word in listed(words) { tab.click(word) }
}
