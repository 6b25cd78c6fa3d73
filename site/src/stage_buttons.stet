// The coach's decisions about an exercise. None can be undone, so each asks first.
import calls
import icons { Icon }
import router
import widgets/dialog
import widgets/toasts
import ../../src/exercises { Outline }
import ../../src/participants { Named, Progress }
import ./progress { count_of, standing }
import ./unsaved { Question, confirm_and_discard }

pub view OpenButton(exercise: Outline) {
  live decision = calls.deciding_on(exercise)

  <button
    class="primary"
    on.click={
      question = Question {
        title: "Open the exercise?",
        detail: "Participants can then begin. You can still add strengths to the list, but can't remove or respell any.",
        accept: "Open it",
      }

      await confirm_and_discard([:strength, :removal], question, () => {
        await Server.exercises.open(@decision.seen)
      })
    }
  >
    "Open the exercise"
  </button>
}

pub view CloseButton(id: Text, everyone: List<Progress>) {
  <button
    class="primary"
    on.click={
      left_out = everyone.filter(person => standing(person) is :behind)
      waiting = everyone.filter(person => person.status is :waiting)
      outcome = if not left_out.is_empty() {
        who_will_get("no chart", left_out)
      } else if count_of(everyone, :ready) > 0 {
        "Everyone whose part is still open will get their chart."
      } else {
        "No part is still open."
      }

      question = Question {
        title: "Close the exercise?",
        detail: "{outcome}{who_asked(waiting)} Nobody can reply or be added afterward, and it can't be opened again.",
        accept: "Close it",
        is_destructive: not left_out.is_empty() or not waiting.is_empty(),
      }

      await confirm_and_discard(unsaved.Kind.all, question, () => {
        // allow(unchecked-edit): These are the people whom the question has just named.
        await Server.exercises.close(id, calls.Seen.of(ids_of(left_out)), ids_of(waiting))
      })
    }
  >
    "Close the exercise"
  </button>
}

// Asks, and then closes these people's parts. If there are several, they're all ready.
pub fn ask_and_close_parts(id: Text, people: List<Progress>) {
  waiting = people.filter(person => person.status is :waiting)
  (title, outcome) = if people is [only] {
    (
      "Close for {only.name}?",
      "{only.name} will get {if only.is_ready { "their chart" } else { "no chart" }}.",
    )
  } else {
    ("Close for everyone who's ready?", who_will_get("their chart", people))
  }

  is_confirmed = await dialog.confirm(
    title,
    "{outcome}{who_asked(waiting)} Nobody can reply about them afterward, and a part can't be opened again. The exercise stays open.",
    accept: "Close for them",
    is_destructive: people.any(person => not person.is_ready) or not waiting.is_empty(),
  )

  if not is_confirmed { return }
  named = people.map(person => Named {
    id: person.id,
    is_ready: person.is_ready,
    is_waiting: person.status is :waiting,
  })

  // allow(unchecked-edit): These are the people whom the question has just named.
  await Server.participants.close(id, calls.Seen.of(named))
  toasts.show("{people.size.with_noun("part has", "parts have")} closed.", kind: :success)
}

fn who_will_get(what: Str, people: [Progress]) -> Text {
  "{people.size.with_noun("participant", "participants")} will get {what}: {names_of(people)}."
}

fn who_asked(waiting: [Progress]) -> Text {
  if waiting.is_empty() { return "" }
  " {names_of(waiting)} {if waiting.size == 1 { "has" } else { "have" }} asked you to wait."
}

fn names_of(people: [Progress]) -> Text { people.map(person => person.name).join(", ") }
fn ids_of(people: [Progress]) -> List<Text> { people.map(person => person.id) }

pub view DeleteButton(exercise: Outline) {
  live decision = calls.deciding_on(exercise)

  <button
    class="ghost"
    on.click={
      question = Question { title: "Delete this draft?", accept: "Delete", is_destructive: true }
      await confirm_and_discard(unsaved.Kind.all, question, () => {
        await Server.exercises.delete(@decision.seen)
        router.replace("/")
      })
    }
  >
    <Icon name={icons.trash}/>
    "Delete draft"
  </button>
}
