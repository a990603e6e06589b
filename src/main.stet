// The transect rate service. NOTES.md lists the rules that must always hold.
import cores
import settings
import system
import server/auth
import server/config
import server/http
import server/saved_state
import ./baseline
import ./casts
import ./exports
import ./kept_rates
import ./parameters
import ./reports
import ./shelf { Shelf }
import ./shorelines
import ./state { database }
import ./transects

// Rates are only kept, and only found, by the function whose claims say how.
claim never uses kept_rates.Kept except [kept_rates.get]

fn add_routes(edit router: http.Router<()>) {
  baseline.add_routes(edit router)
  transects.add_routes(edit router)
  casts.add_routes(edit router)
  shorelines.add_routes(edit router)
  reports.add_routes(edit router)
  exports.add_routes(edit router)
  router.health("/healthz", () => true)
}

// HOSTS lists the names that the server answers to, and DATA is the folder for its data.
fn main() {
  system.private_file_modes()  // so that this machine's other users can't read what it saves
  host = settings.host("HOST") else "127.0.0.1"
  port = settings.port("PORT") else 8080
  http_config = http.Config { max_body: 65_536 }

  // A cast is one change, which can have millions of crossings. Its CPU time is what limits it.
  store_options = saved_state.Options { max_change_bytes: system.no_limit }

  // Check the settings first, since opening the data may upgrade it, and that can't be undone.
  http_config.validate(host)
  with saved_state.Store = database.open(store_options), kept_rates.Kept = Shelf.new() {
    // Up to four cores serve requests. They share what's provided above.
    cores.each(config.core_count(port), _ => {
      http.serve(
        host,
        port,
        http_config,
        auth.no_sign_in,
        http.coded_errors,
        add_routes,
        store: database.upkeep(),
        order: parameters.CheckedFirst {},
      )
    })
  }
}
