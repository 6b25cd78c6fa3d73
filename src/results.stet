// What a participant reads once the exercise has closed. Each `id` here is a participant's.
import server/backend { User }
import ./access
import ./chart
import ./state { State }

pub type Chart = chart.Chart

pub data Results { chart: Chart, reply_count: Size, votes_needed: Int }

// This is none until the exercise closes, and stays so for a participant who wasn't ready then.
export query one(user: User, db: State, id: Text) -> Results? {
  _ = access.exercise_as_participant(db, user, id)
  reply_count = db.reply_count(id)
  Results {
    chart: try access.own_chart(db, user, id),
    reply_count,
    votes_needed: chart.votes_needed(reply_count),
  }
}
