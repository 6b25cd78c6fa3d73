// The form for an exercise's title, date and message.
import editing { Draft }
import widgets/dialog
import ../../src/exercises { Details }
import ./layout { Field }

pub view DetailsDialog(id: Text, details: Details, on.close) {
  var draft = Draft.of(details)

  <dialog.Dialog aria-label="Details" on.close={on.close()}>
    <form
      edits={edit @draft}
      key={id}
      on.submit={
        await Server.exercises.update(id, form)
        on.close()
      }
    >
      <h2>"Details"</h2>
      <Field label="Title" value={edit @draft.title} required/>
      <Field label="Due date (optional)" type="date" value={edit @draft.due}/>
      <small class="muted">
        "This only tells people when to aim for. It doesn't close the exercise, or anyone's part."
      </small>
      <label>
        "Message to everyone (optional)" <textarea rows="3" value={edit @draft.message}></textarea>
      </label>
      <footer>
        <button type="button" on.click={on.close()}>"Cancel"</button>
        <button class="primary">"Save"</button>
      </footer>
    </form>
  </dialog.Dialog>
}
