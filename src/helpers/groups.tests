// Exercises that are under way, which most scenes start from.
import calls { Seen }
import server/scenarios { TestClient }
import ../account { joined, signed_in }
import ../assessments
import ../chart { Chart }
import ../replies
import ./team { Team, inviting, listed, opened, picking, replying }

// Opens an exercise in which Ann has invited these colleagues. It also returns Ann, and her id.
pub fn with_invitations(names: Str) -> (Team, TestClient, Text) {
  (team, ann) = (opened("ann"), joined("ann"))
  id = team.id_of("ann")
  ann.send(inviting(id, names))
  (team, ann, id)
}

// The same, once Ann has picked and three of her five colleagues have replied.
pub fn with_three_replies() -> (Team, TestClient, Text) {
  (team, ann, id) = with_invitations("bo cy di ed flo")
  _ = ann.send(picking(id, "bold calm deft fair good"))
  _ = joined("bo").send(replying(id, "bold calm fair kind just"))
  _ = joined("cy").send(replying(id, "bold deft kind wise neat"))
  _ = joined("di").send(replying(id, "bold calm deft wise warm"))
  (team, ann, id)
}

// Ann is ready, Gus has two replies and has invited Ann, Hal is ready but has asked to wait, and
// Ivy hasn't begun.
pub fn group_of_four() -> Team {
  spring = opened("ann gus hal ivy")
  (ann, gus, hal) = (joined("ann"), joined("gus"), joined("hal"))
  (bo, cy, di) = (joined("bo"), joined("cy"), joined("di"))
  (ann_id, gus_id, hal_id) = (spring.id_of("ann"), spring.id_of("gus"), spring.id_of("hal"))

  _ = ann.send(picking(ann_id, "bold calm deft fair good"))
  ann.send(inviting(ann_id, "bo cy di ed"))
  _ = bo.send(replying(ann_id, "bold calm fair just kind"))
  _ = cy.send(replying(ann_id, "bold deft kind neat wise"))
  _ = di.send(replying(ann_id, "bold calm deft warm wise"))

  _ = gus.send(picking(gus_id, "just kind neat warm wise"))
  gus.send(inviting(gus_id, "ann bo cy"))
  _ = bo.send(replying(gus_id, "bold calm just kind warm"))
  _ = cy.send(replying(gus_id, "bold deft just neat warm"))

  _ = hal.send(picking(hal_id))
  hal.send(inviting(hal_id, "bo cy di"))
  for colleague in [bo, cy, di] { _ = colleague.send(replying(hal_id)) }
  hal.send(Server.assessments.set_waiting(hal_id, true))
  spring
}

pub const anns_chart = Chart {
  both: listed("bold calm deft"),
  only_participant: listed("fair good"),
  only_colleagues: listed("kind wise"),
  neither: listed("just neat warm"),
}

// This makes Gus ready.
pub fn have_ann_reply(spring: Team) {
  _ = signed_in("ann").send(replying(spring.id_of("gus"), "calm fair good just wise"))
}

// This leaves Ann with two replies.
pub fn have_di_decline(spring: Team) {
  seen = Seen.of(listed("bold calm deft warm wise"))
  signed_in("di").send(Server.replies.decline(spring.id_of("ann"), seen))
}
