// The first screen, which lists everything that the user has a part in.
import avatar { Avatar }
import router
import ../../share/numbers { min_replies }
import ../../share/standing { standing_of }
import ../../src/account
import ../../src/assessments { Assessment }
import ../../src/exercises { Summary }
import ../../src/replies { Request }
import ./layout { Shell }
import ./small_views { StageBadge }

view HomeScreen() at "/" in Shell {
  live me = await Server.account.me()
  live own = await Server.assessments.mine()
  live requests = await Server.replies.mine()
  live coached = await Server.exercises.mine()

  <h1>"Hello, {@me.name}"</h1>
  <Requests heading="Colleagues who'd like your view" requests={@requests.filter(is_waiting)}/>
  if not @own.is_empty() {
    <section class="own">
      <h2>"Your strengths"</h2>
      <ul class="tiles">
        for assessment in @own { <li><AssessmentTile assessment={assessment}/></li> }
      </ul>
    </section>
  }
  if @me.may_coach {
    <CoachedExercises coached={@coached}/>
  } else if @own.is_empty() and @requests.is_empty() {
    <p class="empty">
      "Nothing is waiting for {@me.email} yet. If you were invited, check that it was at this address. To run an exercise, ask an admin to make you a coach."
    </p>
  }
  <Requests heading="Earlier requests" requests={@requests.filter(it => not is_waiting(it))}/>
}

fn is_waiting(request: Request) -> Bool {
  request.stage is :open and request.picks.is_empty() and not request.is_declined
}

view Requests(heading: Str, requests: List<Request>) {
  if requests.is_empty() { return }
  <section class="requests">
    <h2>{heading}</h2>
    <ul class="tiles">
      for request in requests { <li><RequestTile request={request}/></li> }
    </ul>
  </section>
}

view RequestTile(request: Request) {
  <a
    class="tile"
    href="/reply/{request.id}"
    aria-label="Reply about {request.name} in {request.details.title}"
  >
    <div class="row"><Avatar name={request.name}/><h3>{request.name}</h3></div>
    <span class="muted">{request.details.title}</span>
    if is_waiting(request) {
      <span class="badge warning">"Waiting for you"</span>
    } else if not request.picks.is_empty() {
      <span class="badge success">"Replied"</span>
    } else {
      <span class="badge">
        if request.is_declined { "Declined" } else { "Closed" }
      </span>
    }
  </a>
}

view AssessmentTile(assessment: Assessment) {
  <a class="tile" href="/me/{assessment.id}" aria-label="Open {assessment.details.title}">
    <h3>{assessment.details.title}</h3>
    <span class="muted">"Coached by {assessment.coach}"</span>
    <NextStep assessment={assessment}/>
  </a>
}

view NextStep(assessment: Assessment) {
  match standing_of(assessment.is_ready, assessment.stage is :closed) {
    :has_chart => <span class="badge primary">"Your chart is ready"</span>
    :no_chart => <span class="badge">"Closed without a chart"</span>
    :ready if assessment.is_waiting => <span class="badge">"You've asked your coach to wait"</span>
    :ready => <span class="badge success">"Waiting for your coach"</span>
    :behind if assessment.picks.is_empty() => <span class="badge warning">"Pick your five"</span>
    :behind if assessment.invited.size < min_replies => <span class="badge warning">
      "Invite your colleagues"
    </span>
    :behind => <span class="badge">"Not enough replies yet"</span>
  }
}

view CoachedExercises(coached: List<Summary>) {
  <section class="coached">
    <h2>"Exercises that you coach"</h2>
    <ul class="tiles">
      for exercise in coached { <li><ExerciseTile exercise={exercise}/></li> }
    </ul>
    <form
      class="row add-form"
      on.submit={
        id = await Server.exercises.create(form)
        router.push("/exercises/{id}")
      }
    >
      <div>
        <input
          name="title"
          aria-label="Title of a new exercise"
          placeholder="A title, such as Team leads, spring"
          required
        />
      </div>
      <button class="primary">"Start an exercise"</button>
    </form>
  </section>
}

view ExerciseTile(exercise: Summary) {
  live participants = exercise.participant_count.with_noun("participant", "participants")

  <a class="tile" href="/exercises/{exercise.id}" aria-label="Manage {exercise.details.title}">
    <h3>{exercise.details.title}</h3>
    <span class="muted">
      match exercise.stage {
        :draft => "{@participants}"
        :open if exercise.chart_count == 0 => "{exercise.ready_count} of {@participants} ready"
        :open => "{exercise.chart_count} of {@participants} got a chart, and {exercise.ready_count.with_noun("is", "are")} ready"
        :closed => "{exercise.chart_count} of {@participants} got a chart"
      }
    </span>
    <StageBadge stage={exercise.stage}/>
  </a>
}
