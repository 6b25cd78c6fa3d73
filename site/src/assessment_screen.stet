// A participant's own screen.
import ../../src/assessments { Assessment }
import ../../src/results
import ./chart { ChartPage, NoChart }
import ./colleagues { Colleagues }
import ./layout { Shell }
import ./parts { CoachMessage, DueDate }
import ./picker { Picker }

view AssessmentScreen(id: Text) at "/me/{id}" in Shell {
  live assessment = await Server.assessments.one(id)
  live found = await Server.results.one(id)

  <title>{@assessment.details.title}</title>
  if @found is some(found) {
    <ChartPage assessment={@assessment} found={found}/>
  } else if @assessment.stage is :open {
    <Steps assessment={@assessment}/>
  } else if not @assessment.is_ready {
    <NoChart assessment={@assessment}/>
  }
}

view Steps(assessment: Assessment) {
  <hgroup>
    <h1>{assessment.details.title}</h1>
    <p class="row facts">
      <span>"Coached by {assessment.coach}"</span>
      <DueDate details={assessment.details}/>
    </p>
  </hgroup>
  <CoachMessage details={assessment.details}/>
  <section>
    <hgroup>
      <h2>"1. Pick the five that describe you"</h2>
      <p>"Only you will see these. You can change them until the exercise closes."</p>
    </hgroup>
    <Picker about={:myself} id={assessment.id} words={assessment.words} picks={assessment.picks}/>
  </section>
  <section>
    <hgroup>
      <h2>"2. Ask your colleagues"</h2>
      <p>
        "Choose people who see you at work. Your chart needs three replies, so ask five or more."
      </p>
    </hgroup>
    <Colleagues assessment={assessment}/>
  </section>
}
