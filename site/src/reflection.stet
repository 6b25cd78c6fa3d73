// A participant's private notes on their chart, with some questions to start from.
import editing { Draft }
import widgets/toasts
import ../../src/results { Chart, Results }
import ./quoting { any_of }

pub view ReflectionSection(id: Text, found: Results) {
  var draft = Draft.of(found.reflection)

  <section>
    <h2>"What will you do with this?"</h2>
    <div class="columns">
      <ul class="questions">
        for question in questions_about(found.chart) { <li>{question}</li> }
      </ul>
      <form
        class="no-print"
        edits={edit @draft}
        key={id}
        on.submit={
          await Server.results.reflect(id, form)
          toasts.show("Your reflection is saved.", kind: :success)
        }
      >
        <label>"Your private reflection" <textarea rows="5" value={edit @draft}></textarea></label>
        <button class="primary">"Save my reflection"</button>
      </form>
    </div>
    <p class="printed-reflection">{@draft.text()}</p>
  </section>
}

fn questions_about(chart: Chart) -> List<Text> {
  var questions = List<Text>()
  if not chart.only_colleagues.is_empty() {
    questions.push(
      "What have you done lately that would make a colleague pick {any_of(chart.only_colleagues)}?"
    )
  }

  if not chart.only_participant.is_empty() {
    questions.push("How could you let more people see {any_of(chart.only_participant)}?")
  }

  if not chart.both.is_empty() {
    questions.push("Where would {any_of(chart.both)} help most this month?")
  }

  questions
}
