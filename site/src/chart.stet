// A participant's chart, which is laid out as a window with four panes.
import icons { Icon }
import ../../share/numbers { min_replies }
import ../../src/assessments { Assessment }
import ../../src/results { Chart, Results }
import ./reflection { ReflectionSection }
import ./small_views { Words }

pub view ChartPage(assessment: Assessment, found: Results) {
  <header>
    <hgroup>
      <h1>{headline(found.chart)}</h1>
      <p class="privacy">
        <Icon name={icons.lock}/>"{assessment.details.title} · Only you can see this chart."
      </p>
    </hgroup>
    <button class="no-print" on.click={Window.print()}><Icon name={icons.printer}/>"Print"</button>
  </header>
  <Panes chart={found.chart}/>
  <p class="muted">
    "{found.reply_count} colleagues replied, so a word counts as seen by them if at least {found.votes_needed} chose it."
  </p>
  <ReflectionSection id={assessment.id} found={found}/>
}

fn headline(chart: Chart) -> Text {
  if not chart.only_colleagues.is_empty() {
    "Your colleagues see {chart.only_colleagues.size.with_noun("strength", "strengths")} that you overlooked"
  } else if not chart.both.is_empty() {
    "Your colleagues see {chart.both.size} of your five"
  } else {
    "Your colleagues see different strengths in you"
  }
}

view Panes(chart: Chart) {
  <div class="window">
    <Pane kind="both" title="Seen by both" words={chart.both}>
      "You picked these, and so did your colleagues."
    </Pane>
    <Pane kind="only-colleagues" title="Seen only by colleagues" words={chart.only_colleagues}>
      "These may come so easily that you don't notice them."
    </Pane>
    <Pane kind="only-me" title="Seen only by you" words={chart.only_participant}>
      "Your colleagues may not have had the chance to see these."
    </Pane>
    <Pane kind="neither" title="Seen by neither" words={chart.neither}>
      "These aren't weaknesses. Everyone had only five picks."
    </Pane>
  </div>
}

view Pane(kind: Literal, title: Str, words: List<Text>, children: view()) {
  <div class="pane {kind}">
    <h2>{title}</h2>
    <p>children()</p>
    if words.is_empty() {
      <p class="nothing">"No words landed here."</p>
    } else {
      <Words words={words}/>
    }
  </div>
}

pub view NoChart(assessment: Assessment) {
  <hgroup>
    <h1>"There's no chart this time"</h1>
    <p>"Your part in {assessment.details.title} has closed."</p>
  </hgroup>
  if not assessment.has_enough_replies {
    <p>
      "You had fewer than {min_replies} replies. A chart from so few would give away what your colleagues picked."
    </p>
  }
  if assessment.picks.is_empty() {
    <p>"You hadn't picked your own five, so there was nothing to compare."</p>
  }
  <p>"To try again, ask {assessment.coach} for another round."</p>
  if not assessment.picks.is_empty() {
    <section class="picked">
      <h2>"The five that you picked"</h2><Words words={assessment.picks}/>
    </section>
  }
}
