// The coach's decisions about an exercise. None can be undone, so each asks first.
import calls
import icons { Icon }
import router
import widgets/dialog
import ../../src/exercises { Outline }

pub view OpenButton(exercise: Outline) {
  live decision = calls.deciding_on(exercise)

  <button
    class="primary"
    on.click={
      detail = "Participants can then begin, and the list of strengths can no longer change."
      if await dialog.confirm("Open the exercise?", detail, accept: "Open it") {
        await Server.exercises.open(@decision.seen)
      }
    }
  >
    "Open the exercise"
  </button>
}

pub view DeleteButton(exercise: Outline) {
  live decision = calls.deciding_on(exercise)

  <button
    class="ghost"
    on.click={
      if await dialog.confirm("Delete this draft?", accept: "Delete", is_destructive: true) {
        await Server.exercises.delete(@decision.seen)
        router.replace("/")
      }
    }
  >
    <Icon name={icons.trash}/>
    "Delete draft"
  </button>
}
