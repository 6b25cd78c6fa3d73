// The coach's decisions about an exercise. None can be undone, so each asks first.
import calls
import icons { Icon }
import router
import widgets/dialog
import ../../src/exercises { Outline }
import ../../src/participants { Progress }

pub view OpenButton(exercise: Outline) {
  live decision = calls.deciding_on(exercise)

  <button
    class="primary"
    on.click={
      detail = "Participants can then begin, and the list of strengths can no longer change."
      if await dialog.confirm("Open the exercise?", detail, accept: "Open it") {
        await Server.exercises.open(@decision.seen)
      }
    }
  >
    "Open the exercise"
  </button>
}

pub view CloseButton(id: Text, everyone: List<Progress>) {
  <button
    class="primary"
    on.click={
      left_out = everyone.filter(person => not person.is_ready)
      detail = "{outcome(left_out)} Nobody can reply afterward, and it can't be opened again."
      if await dialog.confirm(
        "Close the exercise?",
        detail,
        accept: "Close it",
        is_destructive: not left_out.is_empty(),
      ) {
        // allow(unchecked-edit): These are the people whom the question has just named.
        await Server.exercises.close(id, calls.Seen.of(left_out.map(person => person.id)))
      }
    }
  >
    "Close the exercise"
  </button>
}

fn outcome(left_out: [Progress]) -> Text {
  if left_out.is_empty() { return "Everyone will get their chart." }
  names = left_out.map(person => person.name).join(", ")
  "{left_out.size.with_noun("participant", "participants")} will get no chart: {names}."
}

pub view DeleteButton(exercise: Outline) {
  live decision = calls.deciding_on(exercise)

  <button
    class="ghost"
    on.click={
      if await dialog.confirm("Delete this draft?", accept: "Delete", is_destructive: true) {
        await Server.exercises.delete(@decision.seen)
        router.replace("/")
      }
    }
  >
    <Icon name={icons.trash}/>
    "Delete draft"
  </button>
}
