// Picking five words, which participants and colleagues do in the same way.
import calls { Edit }
import editing { Draft }
import icons { Icon }
import widgets/toasts
import ../../share/numbers { pick_count }
import ../../src/assessments
import ../../src/replies
import ./small_views { Words }

pub type About = myself | colleague

// Shows the picks that are saved, or else the form for making them. `id` is a participant's.
pub view Picker(about: About, id: Text, words: List<Text>, picks: List<Text>) {
  var is_changing = false

  if picks.is_empty() or @is_changing {
    <PickerForm about={about} id={id} words={words} picks={picks} on.close={@is_changing = false}/>
  } else {
    <div class="row picked">
      <Words words={words.filter(word => picks.has(word))}/>
      <button class="ghost" on.click={@is_changing = true}>
        <Icon name={icons.pencil}/>"Change my picks"
      </button>
    </div>
  }
}

view PickerForm(about: About, id: Text, words: List<Text>, picks: List<Text>, on.close) {
  var draft = Draft.of(picks)
  live chosen = @draft.value() else []

  <form
    edits={edit @draft}
    key={id}
    data-never-store=""
    on.submit={
      match about {
        :myself => await Server.assessments.pick(id, form)
        :colleague => await Server.replies.pick(id, form)
      }

      toasts.show("Your five are saved.", kind: :success)
      on.close()
    }
  >
    <div class="choices" role="group" aria-label="Strengths">
      for word in words {
        <label>
          <input
            type="checkbox"
            value={word}
            checked={edit @draft}
            disabled={@chosen.size >= pick_count and not @chosen.has(word)}
          />
          {word}
        </label>
      }
    </div>
    <div class="row tray">
      <span class="dots" aria-hidden="true">
        for i in 0..pick_count { <i class.filled={i < @chosen.size}></i> }
      </span>
      <span role="status">"{@chosen.size} of {pick_count} picked"</span>
      <div class="row end">
        if not picks.is_empty() {
          <button type="button" class="ghost" on.click={on.close()}>"Cancel"</button>
        }
        <button class="primary" disabled={@chosen.size != pick_count}>"Save my five"</button>
      </div>
    </div>
  </form>
}
