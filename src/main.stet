// Starts the server, which embeds the built page. Its settings are HOST, PORT, HOSTS, DATA,
// STET_BEHIND_PROXY, ADMIN_EMAIL, ADMIN_PASSWORD and those in mail_settings.stet.

import cores
import settings
import system
import server/backend
import server/built_page
import server/compression
import server/config
import server/earlier_pages
import server/http
import server/private_rows
import server/saved_state
import ./access
import ./change_checks
import ./impact
import ./let_down
import ./people
import ./privacy
import ./promises
import ./routes
import ./state { database }
import ./waiting_list

// Only these two can look inside a saved family, and they refuse volunteers.
claim never uses private_rows.read_as except [access.family, access.waiting_family]

// The only mutation that reads one is the one that corrects it. So no other can copy a name to
// where a volunteer would see it.
claim never uses access.family except [
  impact.of_shift,
  promises.open,
  promises.closed,
  promises.one,
  promises.correct_family,
]

// Nor can a mutation get one by calling those. This lets off the routes of two files, so a mutation
// in either has to make the claim itself, as promises.cancel does.
claim never uses access.family except [impact.add_routes, promises.add_routes]

// The same goes for a family that's waiting, and for the mutations in waiting_list.stet.
claim never uses access.waiting_family except [
  waiting_list.all,
  waiting_list.one,
  waiting_list.correct,
]

claim never uses access.waiting_family except [waiting_list.add_routes]

// Who has been let down is updated in just these places, and no mutation can check for harm without
// that being done first.
claim never uses let_down.update except [
  change_checks.finish_promise,
  change_checks.finish_handover,
  state.State.add_to_change,
]

claim never uses change_checks.may_promise except [change_checks.finish_promise, state.State.rules]

claim never uses change_checks.harms_nobody except [
  change_checks.finish_handover,
  state.State.rules,
]

fn main() {
  system.private_file_modes()  // so that this machine's other users can't read what it saves
  host = settings.host("HOST") else "127.0.0.1"
  port = settings.port("PORT") else 8080
  routes.config().validate(host)  // so that a bad setting stops it before it upgrades the data
  var page = built_page.load()
  with saved_state.Store = database.open(state.store_options) {
    // After a deploy, a returning visitor then downloads only what has changed in the scripts.
    earlier_pages.remember(edit page, database.upload_folder().path)
    people.add_first_admin()

    // Up to four cores serve requests. They share what's provided above, and each has its own
    // copy of anything that's created inside this call (stet doc SERVICE.cores).
    cores.each(config.core_count(port), _ => {
      http.serve(
        host,
        port,
        routes.config(),
        routes.identify,
        backend.error_response,
        store: database.upkeep(),
        router => {
          routes.add(edit router)

          router.public_page("GET /*", page)
          router.health("/healthz", () => true)
        },
        order: compression.Gzipped(),
      )
    })
  }
}
