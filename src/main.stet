// A service that bundles likes, replies and follows into a few readable notifications. NOTES.md
// lists the rules that must always hold, and README.md says what checks each one.
import cores
import settings
import system
import server/config
import server/http
import server/saved_state
import ./access { Credentials }
import ./admin_routes
import ./app_routes
import ./older_data
import ./reader_routes
import ./state { database }

fn add_routes(edit router: http.Router<Text>) {
  admin_routes.add_routes(edit router)
  app_routes.add_routes(edit router)
  reader_routes.add_routes(edit router)
  router.health("/healthz", () => true)
}

fn main() {
  system.private_file_modes()  // so that this machine's other users can't read what it saves
  host = settings.host("HOST") else "127.0.0.1"
  port = settings.port("PORT") else 8080
  credentials = Credentials.from_settings()
  http_config = http.Config { max_body: 65_536 }

  // The application writes on behalf of all its users, so no cap on one caller's keys suits it.
  // Readers' keys aren't kept. Nor is there a cap on a change, as an unmute may rewrite many
  // bundles.
  store_options = saved_state.Options {
    max_idempotency_keys_per_caller: system.no_limit,
    max_change_bytes: system.no_limit,
  }

  // Check the settings first, since opening the data may upgrade it, and that can't be undone.
  http_config.validate(host)
  with saved_state.Store = database.open(store_options) {
    older_data.upgrade()
    cores.each(config.core_count(port), _ => {
      http.serve(
        host,
        port,
        http_config,
        request => credentials.sign_in(request),
        http.coded_errors,
        add_routes,
        store: database.upkeep(),
      )
    })
  }
}
