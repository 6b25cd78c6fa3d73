// A participant's own screen.
import ../../src/assessments { Assessment }
import ../../src/results
import ./chart { ChartPage, NoChart }
import ./colleagues { Colleagues }
import ./layout { Shell }
import ./picker { Picker }
import ./small_views { CoachMessage, DueDate }

view AssessmentScreen(id: Text) at "/me/{id}" in Shell {
  live assessment = await Server.assessments.one(id)
  live found = await Server.results.one(id)

  <title>{@assessment.details.title}</title>
  if @found is some(found) {
    <ChartPage assessment={@assessment} found={found}/>
  } else if @assessment.stage is :open {
    <Steps assessment={@assessment}/>
  } else if not @assessment.is_ready {
    <NoChart assessment={@assessment}/>
  }
}

view Steps(assessment: Assessment) {
  <hgroup>
    <h1>{assessment.details.title}</h1>
    <p class="row facts">
      <span>"Coached by {assessment.coach}"</span>
      <DueDate details={assessment.details}/>
    </p>
  </hgroup>
  <CoachMessage details={assessment.details}/>
  <section>
    <hgroup>
      <h2>"1. Pick the five that describe you"</h2>
      <p>"Only you will see these. You can change them until your part closes."</p>
    </hgroup>
    <Picker about={:myself} id={assessment.id} words={assessment.words} picks={assessment.picks}/>
  </section>
  <section>
    <hgroup>
      <h2>"2. Ask your colleagues"</h2>
      <p>
        "Choose people who see you at work. Your chart needs three replies, so ask five or more."
      </p>
    </hgroup>
    <Colleagues assessment={assessment}/>
  </section>
  <section>
    <hgroup>
      <h2>"3. Get your chart"</h2>
      <p>
        "Your chart comes when your coach closes your part, if you have your five and three replies by then. That may be before any due date."
      </p>
    </hgroup>
    if assessment.has_begun { <WaitRequest assessment={assessment}/> }
  </section>
}

view WaitRequest(assessment: Assessment) {
  <p role="status" class.alert={assessment.is_waiting}>
    if assessment.is_waiting {
      "You've asked {assessment.coach} to wait. They can still close your part, but they'll be told first."
    } else {
      "If you're hoping for more replies, you can ask {assessment.coach} to wait. Only the two of you see that, and it sends no mail."
    }
  </p>
  <div>
    <button
      on.click={await Server.assessments.set_waiting(assessment.id, not assessment.is_waiting)}
    >
      if assessment.is_waiting { "Take back my request" } else { "Ask my coach to wait" }
    </button>
  </div>
}
