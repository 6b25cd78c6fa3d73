// One exercise, as its coach sees it.
import calls
import icons { Icon }
import router
import widgets/dialog
import ../../src/exercises { Outline }
import ./details_dialog { DetailsDialog }
import ./layout { Shell }
import ./parts { DueDate, StageBadge }
import ./word_list { WordListEditor }

view ExerciseScreen(id: Text) at "/exercises/{id}" in Shell {
  live exercise = await Server.exercises.one(id)

  <title>{@exercise.details.title}</title>
  <Heading exercise={@exercise}/>
  <section>
    <hgroup>
      <h2>"The list of strengths"</h2>
      <p>"Everyone picks five of these. Twenty to forty works well, and you can paste a list."</p>
    </hgroup>
    <WordListEditor id={id} words={@exercise.words}/>
  </section>
}

view Heading(exercise: Outline) {
  var is_editing = false

  <header>
    <hgroup>
      <h1>{exercise.details.title}</h1>
      <p class="row">
        <StageBadge stage={exercise.stage}/>
        if exercise.stage is not :closed { <DueDate details={exercise.details}/> }
      </p>
    </hgroup>
    if exercise.stage is not :closed {
      <button class="ghost" on.click={@is_editing = true}>
        <Icon name={icons.pencil}/>"Edit details"
      </button>
    }
    if exercise.stage is :draft { <DeleteButton exercise={exercise}/> }
  </header>
  if not exercise.details.message.is_blank() { <blockquote>{exercise.details.message}</blockquote> }
  if @is_editing {
    <DetailsDialog id={exercise.id} details={exercise.details} on.close={@is_editing = false}/>
  }
}

view DeleteButton(exercise: Outline) {
  live decision = calls.deciding_on(exercise)

  <button
    class="ghost"
    on.click={
      if await dialog.confirm("Delete this draft?", accept: "Delete", is_destructive: true) {
        await Server.exercises.delete(@decision.seen)
        router.replace("/")
      }
    }
  >
    <Icon name={icons.trash}/>
    "Delete draft"
  </button>
}
