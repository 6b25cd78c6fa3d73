// One exercise, as its coach sees it.
import icons { Icon }
import router
import ../../src/exercises { Outline }
import ../../src/participants { Progress }
import ./details_dialog { DetailsDialog }
import ./layout { Shell }
import ./roster { Roster, Totals }
import ./small_views { CoachMessage, DueDate, StageBadge, Words }
import ./stage_buttons { CloseButton, DeleteButton, OpenButton }
import ./unsaved { Question }
import ./word_list { AddWordsForm, WordListEditor }

view ExerciseScreen(id: Text) at "/exercises/{id}" in Shell {
  live exercise = await Server.exercises.one(id)
  live everyone = await Server.participants.list(id)

  <title>{@exercise.details.title}</title>
  <Heading exercise={@exercise} everyone={@everyone}/>
  if @exercise.stage is :draft {
    <section>
      <hgroup>
        <h2>"The list of strengths"</h2>
        <p>"Everyone picks five of these. Twenty to forty works well, and you can paste a list."</p>
      </hgroup>
      <WordListEditor id={id} words={@exercise.words}/>
    </section>
  } else {
    <Totals stage={@exercise.stage} everyone={@everyone}/>
  }
  <Roster id={id} stage={@exercise.stage} everyone={@everyone}/>
  if @exercise.stage is not :draft {
    <section>
      <header><h2>"The list of strengths"</h2><ReuseButton id={id}/></header>
      <Words words={@exercise.words}/>
      if @exercise.stage is :open { <AddWordsForm id={id}/> }
    </section>
  }
}

view Heading(exercise: Outline, everyone: List<Progress>) {
  var is_editing = false

  <header>
    <hgroup>
      <h1>{exercise.details.title}</h1>
      <p class="row">
        <StageBadge stage={exercise.stage}/>
        if exercise.stage is not :closed { <DueDate details={exercise.details}/> }
      </p>
    </hgroup>
    if exercise.stage is not :closed {
      <button class="ghost" on.click={@is_editing = true}>
        <Icon name={icons.pencil}/>"Edit details"
      </button>
    }
    if exercise.stage is :draft {
      <DeleteButton exercise={exercise}/>
      <OpenButton exercise={exercise}/>
    }
    if exercise.stage is :open { <CloseButton id={exercise.id} everyone={everyone}/> }
  </header>
  <CoachMessage details={exercise.details}/>
  if @is_editing {
    <DetailsDialog id={exercise.id} details={exercise.details} on.close={@is_editing = false}/>
  }
}

view ReuseButton(id: Text) {
  <button
    class="ghost"
    on.click={
      await unsaved.leave(
        Question { title: "Leave for a new exercise?", accept: "Start it" },
        () => {
          new_id = await Server.exercises.reuse(id)
          router.push("/exercises/{new_id}")
        },
      )
    }
  >
    <Icon name={icons.files}/>
    "Use it in a new exercise"
  </button>
}
