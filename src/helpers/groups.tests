// Exercises that are under way, which most scenes start from.
import server/scenarios { TestClient }
import ../account { joined, signed_in }
import ../assessments
import ../chart { Chart }
import ./team { Team, declining, inviting, listed, opened, picking, replying }

// Bo's five aren't in the list's order, so that a test notices which order it gets back.
pub const bos_five = "bold calm fair kind just"
pub const cys_five = "bold deft kind wise neat"
pub const dis_five = "bold calm deft wise warm"

// This is what those three replies make of her picks.
pub const anns_chart = Chart {
  both: listed("bold calm deft"),
  only_participant: listed("fair good"),
  only_colleagues: listed("kind wise"),
  neither: listed("just neat warm"),
}

// Has Ann pick, and Bo, Cy and Di join and reply. She has to have invited them. They're returned.
pub fn make_ann_ready(ann: TestClient, id: Str) -> (TestClient, TestClient, TestClient) {
  _ = ann.send(picking(id, "bold calm deft fair good"))
  (bo, cy, di) = (joined("bo"), joined("cy"), joined("di"))
  _ = bo.send(replying(id, bos_five))
  _ = cy.send(replying(id, cys_five))
  _ = di.send(replying(id, dis_five))
  (bo, cy, di)
}

// Opens an exercise in which Ann has invited these colleagues. It also returns Ann, and her id.
pub fn with_invitations(names: Str) -> (Team, TestClient, Text) {
  (team, ann) = (opened("ann"), joined("ann"))
  id = team.id_of("ann")
  ann.send(inviting(id, names))
  (team, ann, id)
}

// The same, once Ann has picked and three of her five colleagues have replied.
pub fn with_three_replies() -> (Team, TestClient, Text) {
  (team, ann, id) = with_invitations("bo cy di ed flo")
  _ = make_ann_ready(ann, id)
  (team, ann, id)
}

// Ann is ready, Gus has two replies and has invited Ann, Hal is ready but has asked to wait, and
// Ivy hasn't begun.
pub fn group_of_four() -> Team {
  spring = opened("ann gus hal ivy")
  (ann, gus, hal) = (joined("ann"), joined("gus"), joined("hal"))
  (ann_id, gus_id, hal_id) = (spring.id_of("ann"), spring.id_of("gus"), spring.id_of("hal"))

  ann.send(inviting(ann_id, "bo cy di ed"))
  (bo, cy, di) = make_ann_ready(ann, ann_id)

  _ = gus.send(picking(gus_id, "just kind neat warm wise"))
  gus.send(inviting(gus_id, "ann bo cy"))
  _ = bo.send(replying(gus_id, "bold calm just kind warm"))
  _ = cy.send(replying(gus_id, "bold deft just neat warm"))

  _ = hal.send(picking(hal_id))
  hal.send(inviting(hal_id, "bo cy di"))
  for colleague in [bo, cy, di] { _ = colleague.send(replying(hal_id)) }
  hal.send(Server.assessments.set_waiting(hal_id, true))
  spring
}

// This makes Gus ready.
pub fn have_ann_reply(spring: Team) {
  _ = signed_in("ann").send(replying(spring.id_of("gus"), "calm fair good just wise"))
}

// This leaves Ann with two replies.
pub fn have_di_decline(spring: Team) {
  signed_in("di").send(declining(spring.id_of("ann"), dis_five))
}
