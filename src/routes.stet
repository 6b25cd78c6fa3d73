// The server's routes.
import server/backend
import server/http
import ./account
import ./account_mail
import ./assessments
import ./exercises
import ./invitations
import ./notices
import ./participants
import ./people
import ./replies
import ./reset
import ./results
import ./state { database }
import ./word_lists

// To keep one user from filling the server, add `calls_per_tenant` (`stet doc OVERLOAD`).
pub fn config() -> http.Config {
  http.Config {
    logged_params: ["id"],  // The log shows each mutation's id, so it mustn't be a secret.
  }
}

// A file's add_routes serves its queries and mutations.
pub fn add(edit router: backend.Router) {
  account.add_routes(edit router)
  exercises.add_routes(edit router)
  invitations.add_routes(edit router)
  participants.add_routes(edit router)
  people.add_routes(edit router)
  reset.add_routes(edit router)
  word_lists.add_routes(edit router)
  add_private(edit router)
  backend.add_sign_out(edit router, database)
  router.background(() => account_mail.send_codes(database))
  router.background(() => account_mail.send_links(database))
  router.background(() => notices.send_all())
}

// Only these files can get to a private row. An export can read the store and then save in a second
// step, so this keeps them away from names and mail altogether.
fn add_private(edit router: backend.Router) {
  claim never uses state.State.save_profile
  claim never uses notices.add

  assessments.add_routes(edit router)
  replies.add_routes(edit router)
  results.add_routes(edit router)
}

// Says who sent each request.
pub fn identify(request: backend.Credentials) -> backend.Identity {
  backend.identify(request, database.members())
}
