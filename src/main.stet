// Starts the server, which embeds the built page. Its settings are HOST, PORT, HOSTS, DATA,
// STET_BEHIND_PROXY, ADMIN_EMAIL, ADMIN_PASSWORD and those in mail_settings.stet.

import cores
import settings
import system
import server/backend
import server/built_page
import server/compression
import server/config
import server/earlier_pages
import server/http
import server/private_rows
import server/saved_state
import ./access
import ./assessments
import ./people
import ./privacy
import ./promises
import ./replies
import ./results
import ./routes
import ./state { database }

// Only these can look inside a private row. Each of those in access.stet claims whom it reads for,
// and the rules show nobody anything.
claim never uses private_rows.read_as except [access.own, access.own_chart, state.State.rules]

// Only these exports get to a private row, and privacy.stet proves that each keeps it secret. Give
// a new one a case there before you list it here.
claim never uses access.own except [
  assessments.mine,
  assessments.one,
  assessments.pick,
  replies.mine,
  replies.one,
  replies.pick,
  replies.decline,
  results.one,
  results.reflect,
]

claim never uses access.own_chart except [results.one, results.reflect]

// Nor can another file's export or job get to one by calling those exports.
claim never uses access.own except [assessments.add_routes, replies.add_routes, results.add_routes]

// Nor can a new mutation in one of those files. A private row is only opened while the store is
// being read, as it is for a query, or inside these four mutations.
claim before access.own(_, _) inside saved_state.Database.read,
    assessments.pick,
    replies.pick,
    replies.decline,
    results.reflect {
  true
}

fn main() {
  system.private_file_modes()  // so that this machine's other users can't read what it saves
  host = settings.host("HOST") else "127.0.0.1"
  port = settings.port("PORT") else 8080
  routes.config().validate(host)  // so that a bad setting stops it before it upgrades the data
  var page = built_page.load()
  with saved_state.Store = database.open(state.store_options) {
    // After a deploy, a returning visitor then downloads only what has changed in the scripts.
    earlier_pages.remember(edit page, database.upload_folder().path)
    people.add_first_admin()

    // Up to four cores serve requests. They share what's provided above, and each has its own
    // copy of anything that's created inside this call (stet doc SERVICE.cores).
    cores.each(config.core_count(port), _ => {
      http.serve(
        host,
        port,
        routes.config(),
        routes.identify,
        backend.error_response,
        store: database.upkeep(),
        router => {
          routes.add(edit router)

          router.public_page("GET /*", page)
          router.health("/healthz", () => true)
        },
        order: compression.Gzipped(),
      )
    })
  }
}
