// Starts the server, which embeds the built page. Its settings are HOST, PORT, HOSTS, DATA,
// STET_BEHIND_PROXY, ADMIN_EMAIL, ADMIN_PASSWORD and those in mail_settings.stet.

import cores
import settings
import system
import server/backend
import server/built_page
import server/compression
import server/config
import server/earlier_pages
import server/http
import server/members
import server/private_rows
import server/saved_state
import ./access
import ./doubt
import ./history_rules
import ./people
import ./privacy  // so that its claims are proved
import ./routes
import ./sheet_proofs  // so that its claims are proved
import ./sheet_rules
import ./state { database }
import ./year_proofs  // so that its claims are proved

// Only these can look inside a school's private rows.
claim never uses private_rows.read_as except [
  access.find_folder,
  doubt.public_grades,
  sheet_rules.SheetChange.new,
  history_rules.records_each_new_stage,
  history_rules.adds_only_true_steps,
  history_rules.adds_steps_to_their_year,
]

// Any other way to change a role could leave a planner among a school's principals.
claim never uses members.set_role except [people.give_role]

// The same goes for someone who has left.
claim never uses members.disable except [people.set_disabled]
claim never uses members.remove_account except [people.withdraw]
claim never uses members.withdraw_invitation except [people.withdraw]

fn main() {
  system.private_file_modes()  // so that this machine's other users can't read what it saves
  host = settings.host("HOST") else "127.0.0.1"
  port = settings.port("PORT") else 8080
  routes.config().validate(host)  // so that a bad setting stops it before it upgrades the data
  var page = built_page.load()
  with saved_state.Store = database.open(state.store_options) {
    // After a deploy, a returning visitor then downloads only what has changed in the scripts.
    earlier_pages.remember(edit page, database.upload_folder().path)
    people.add_first_admin()

    // Up to four cores serve requests. They share what's provided above, and each has its own
    // copy of anything that's created inside this call (stet doc SERVICE.cores).
    cores.each(config.core_count(port), _ => {
      http.serve(
        host,
        port,
        routes.config(),
        routes.identify,
        backend.error_response,
        store: database.upkeep(),
        router => {
          routes.add(edit router)

          // The list of a city of 500 schools is just over the usual limit.
          router.public_page("GET /*", page, limits: http.RenderLimits {
            max_added_bytes: 1_000_000,
          })

          router.health("/healthz", () => true)
        },
        order: compression.Gzipped(),
      )
    })
  }
}
