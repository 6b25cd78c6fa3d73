// The first screen, which lists everything that the user has a part in.
import router
import ../../src/account
import ../../src/exercises { Summary }
import ./layout { Shell }
import ./parts { StageBadge }

view HomeScreen() at "/" in Shell {
  live me = await Server.account.me()
  live coached = await Server.exercises.mine()

  <h1>"Hello, {@me.name}"</h1>
  if @me.may_coach { <CoachedExercises coached={@coached}/> }
}

view CoachedExercises(coached: List<Summary>) {
  <section class="coached">
    <h2>"Exercises that you coach"</h2>
    <ul class="tiles">
      for exercise in coached {
        <li>
          <a
            class="tile"
            href="/exercises/{exercise.id}"
            aria-label="Manage {exercise.details.title}"
          >
            <h3>{exercise.details.title}</h3>
            <StageBadge stage={exercise.stage}/>
          </a>
        </li>
      }
    </ul>
    <form
      class="row add-form"
      on.submit={
        id = await Server.exercises.create(form)
        router.push("/exercises/{id}")
      }
    >
      <div>
        <input
          name="title"
          aria-label="Title of a new exercise"
          placeholder="A title, such as Team leads, spring"
          required
        />
      </div>
      <button class="primary">"Start an exercise"</button>
    </form>
  </section>
}
