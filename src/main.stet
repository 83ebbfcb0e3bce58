// A service that bills cable customers on their near-peak traffic. NOTES.md has its rules.

import cores
import settings
import system
import server/config
import server/http
import server/saved_state
import server/saved_state_disk
import ./access
import ./closing
import ./contracts
import ./costs
import ./customers
import ./emergencies
import ./end_of_service
import ./issued_keys
import ./reports
import ./samples
import ./state { database }

// A reply is written as JSON inside the store's call that makes it. A read may go on past a
// request's CPU limit only while it's in there, and a long reply that's written later gets a 500.
claim before http.json_of(_, _) inside saved_state.Database.read, saved_state.Database.write {
  true
}

fn add_routes(edit router: http.Router<access.User>) {
  customers.add_routes(edit router)
  contracts.add_routes(edit router)
  end_of_service.add_routes(edit router)
  samples.add_routes(edit router)
  emergencies.add_routes(edit router)
  costs.add_routes(edit router)
  reports.add_routes(edit router)
  closing.add_routes(edit router)
  issued_keys.add_routes(edit router)
  router.health("/healthz", () => true)
}

pub fn main() {
  system.private_file_modes()  // so that this machine's other users can't read what it saves
  host = settings.host("HOST") else "127.0.0.1"
  port = settings.port("PORT") else 8080
  admins = config.tokens_from_env("ADMIN_TOKENS")
  http_config = http.Config {
    max_body: 65_536,
    logged_params: ["customer", "month", "id", "station", "start"],
  }

  // Check the settings first, since opening the data may upgrade it, and that can't be undone.
  http_config.validate(host)
  with saved_state.Store = saved_state_disk.open(database) {
    cores.each(config.core_count(port), _ => {
      http.serve(
        host,
        port,
        http_config,
        request => access.sign_in(admins, request),
        http.coded_errors,
        add_routes,
        store: database.upkeep(),
      )
    })
  }
}
