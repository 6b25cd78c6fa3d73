// Reading the mail that a scene has sent.
import server/scenarios { Checkpoint, last_as_reply, wait }

// Waits for the outbox to empty, and returns the text of each mail to them.
pub fn mail_to(name: Str, since: Checkpoint) -> List<Text> {
  wait(30s)
  since.outgoing_calls("MAIL {name}@example.com").map(sent => last_as_reply([sent]).body)
}
