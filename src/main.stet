// Starts the server, which embeds the built page. Its settings are HOST, PORT, HOSTS, DATA,
// STET_BEHIND_PROXY and those in join_list.stet and mail_settings.stet.

import cores
import settings { Given }
import system
import server/backend
import server/built_page
import server/compression
import server/config
import server/earlier_pages
import server/http
import server/private_rows
import server/saved_state
import ./access
import ./join_list
import ./promises/entry_promises  // Importing these is what has `stet prove` prove them.
import ./promises/her_changes
import ./promises/offer_promises
import ./promises/privacy
import ./promises/visit_promises
import ./routes
import ./state { database }

// Only these functions can look inside a private row. Those in access.stet have claims about whom
// they let in or what comes out, and the rules return nothing.
claim never uses private_rows.read_as except [
  access.as_employee,
  access.Coach.entries,
  access.Coach.request,
  access.Coach.schedule,
  access.Coach.visit,
  access.Coach.visits,
  state.State.rules,
]

fn main() {
  system.private_file_modes()  // so that this machine's other users can't read what it saves
  host = settings.host("HOST") else "127.0.0.1"
  port = settings.port("PORT") else 8080
  routes.config().validate(host)  // so that a bad setting stops it before it upgrades the data
  may_join = join_list.from_settings()
  var page = built_page.load()
  with Given = settings.give(may_join), saved_state.Store = database.open(state.store_options) {
    // After a deploy, a returning visitor then downloads only what has changed in the scripts.
    earlier_pages.remember(edit page, database.upload_folder().path)

    // Up to four cores serve requests. They share what's provided above, and each has its own
    // copy of anything that's created inside this call (stet doc SERVICE.cores).
    cores.each(config.core_count(port), _ => {
      http.serve(
        host,
        port,
        routes.config(),
        routes.identify,
        backend.error_response,
        store: database.upkeep(),
        router => {
          routes.add(edit router)

          router.public_page("GET /*", page)
          router.health("/healthz", () => true)
        },
        order: compression.Gzipped(),
      )
    })
  }
}
