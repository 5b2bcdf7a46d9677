// Starts the server, which embeds the built page. Its settings are HOST, PORT, HOSTS, DATA,
// STET_BEHIND_PROXY, ADMIN_EMAIL, ADMIN_PASSWORD and those in mail_settings.stet.

import cores
import settings
import system
import server/backend
import server/built_page
import server/compression
import server/config
import server/earlier_pages
import server/http
import server/private_rows
import server/saved_state
import ./access
import ./forecasts
import ./home
import ./people
import ./privacy
import ./questions
import ./records
import ./results
import ./routes
import ./standings
import ./state { database }

// Nothing else can look inside a saved forecast.
claim never uses private_rows.read_as except [access.forecast, state.State.rules]
claim never uses private_rows.Private.read_for_index

// privacy.stet has a proof for each of these, so give it one for any that you add.
claim never uses access.forecast except [
  forecasts.enter,
  forecasts.enter_several,
  forecasts.withdraw,
  home.board,
  questions.one,
  records.of_player,
  results.list,
  standings.table,
]

// That lets off whatever calls one of them too, even with a copy of the data in which a question
// has closed. So no job, rule or other file's export may.
claim never uses access.forecast except [
  forecasts.add_routes,
  home.add_routes,
  questions.add_routes,
  records.add_routes,
  results.add_routes,
  standings.add_routes,
]

fn main() {
  system.private_file_modes()  // so that this machine's other users can't read what it saves
  host = settings.host("HOST") else "127.0.0.1"
  port = settings.port("PORT") else 8080
  routes.config().validate(host)  // so that a bad setting stops it before it upgrades the data
  var page = built_page.load()
  with saved_state.Store = database.open(state.store_options) {
    // After a deploy, a returning visitor then downloads only what has changed in the scripts.
    earlier_pages.remember(edit page, database.upload_folder().path)
    people.add_first_admin()

    // Up to four cores serve requests. They share what's provided above, and each has its own
    // copy of anything that's created inside this call (stet doc SERVICE.cores).
    cores.each(config.core_count(port), _ => {
      http.serve(
        host,
        port,
        routes.config(),
        routes.identify,
        backend.error_response,
        store: database.upkeep(),
        router => {
          routes.add(edit router)

          router.public_page("GET /*", page)
          router.health("/healthz", () => true)
        },
        order: compression.Gzipped(),
      )
    })
  }
}
