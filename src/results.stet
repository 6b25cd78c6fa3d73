// What a participant reads once their part has closed. Each `id` here is a participant's.
import calls { Edit }
import server/backend { User }
import server/private_rows { Private }
import ./access
import ./chart
import ./chart_spec { is_chart_of, is_due_chart }
import ./state { State }

pub type Chart = chart.Chart
pub type Reflection = state.Reflection

pub data Results { chart: Chart, reply_count: Size, votes_needed: Int, reflection: Reflection }

// This is none until their part closes, and stays so for a participant who wasn't ready then.
export query one(user: User, db: State, id: Text) -> Results? {
  claim (succeeds and result is not none) == is_due_chart(db, user.id, id)
  claim if succeeds and result is some(found) {
    is_chart_of(db, id, found.chart) and found.reply_count == db.replies.count_in(:under(id))
  }

  _ = access.exercise_as_participant(db, user, id)
  reply_count = db.reply_count(id)
  Results {
    chart: try access.own_chart(db, user, id),
    reply_count,
    votes_needed: chart.votes_needed(reply_count),
    reflection: access.own_reflection(db, user, id),
  }
}

export mutation reflect(
  user: User,
  edit db: State,
  id: Text,
  change: Edit<Reflection>,
) -> Reflection {
  _ = access.exercise_as_participant(db, user, id)
  if access.own_chart(db, user, id) is none {
    fail calls.invalid("You have no chart to reflect on.")
  }

  reflection = change.over(access.own_reflection(db, user, id))
  db.reflections.put(id, Private(user.id, reflection))
  reflection
}
