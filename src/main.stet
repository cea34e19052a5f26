// Fits a home server's transfers under a monthly data cap. README.md describes the routes, and
// NOTES.md lists the rules that must always hold.

import cores
import settings
import system
import server/config
import server/http
import server/saved_state
import ./access
import ./routes/budget
import ./routes/clock
import ./routes/connection
import ./routes/plan
import ./routes/transfers
import ./routes/usage
import ./state { database }
import ./upkeep

fn add_routes(edit router: http.Router<Text>) {
  budget.add_routes(edit router)
  clock.add_routes(edit router)
  connection.add_routes(edit router)
  plan.add_routes(edit router)
  transfers.add_routes(edit router)
  usage.add_routes(edit router)
  upkeep.add_job(edit router)
  router.health("/healthz", () => true)
}

fn main() {
  system.private_file_modes()  // so that this machine's other users can't read what it saves
  host = settings.host("HOST") else "127.0.0.1"
  port = settings.port("PORT") else 8080
  tokens = access.tokens_from_env()
  http_config = http.Config { max_body: 65_536 }

  // Check the settings first, since opening the data may upgrade it, and that can't be undone.
  http_config.validate(host)
  with saved_state.Store = database.open() {
    cores.each(config.core_count(port), _ => {
      http.serve(
        host,
        port,
        http_config,
        request => tokens.sign_in(request),
        http.coded_errors,
        add_routes,
        store: database.upkeep(),
      )
    })
  }
}
