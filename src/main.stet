// A door interlock for a zoo. NOTES.md has the rules that must always hold.

import cores
import settings
import system
import server/config
import server/http
import server/saved_state
import server/saved_state_disk
import ./access { Tokens }
import ./actions
import ./room { Room, Shortage }
import ./routes
import ./state { database, State }
import ./submission

// Whatever is decided is logged, and no other decision is. package.stet lets only src/actions.stet
// edit the zoo.
claim never uses actions.decide except [State.decide_and_log]
claim never uses State.add_entry except [State.decide_and_log, State.log_only]

// Only `submit` changes what's stored, so every route that does has to keep its claims.
claim never uses submission.decide_and_log except [submission.submit]
claim never uses submission.log_only except [submission.submit]
claim never uses saved_state.Database.write except [submission.decide_and_log]
claim never uses saved_state.Database.change except [submission.log_only]

fn main() {
  system.private_file_modes()  // so that this machine's other users can't read what it saves
  host = settings.host("HOST") else "127.0.0.1"
  port = settings.port("PORT") else 8080
  tokens = Tokens.from_settings()

  // A decision may search the whole zoo, and a check-in must not be cut off on a slow machine.
  http_config = http.Config { max_body: 65_536, cpu: 1s }

  // Nor must it be turned away because its sender has had a busy day. The keys are on disk, and
  // there's at most one for each entry in the log.
  store_options = saved_state.Options { max_idempotency_keys_per_caller: system.no_limit }

  // Check the settings first, since opening the data may upgrade it, and that can't be undone.
  http_config.validate(host)
  with saved_state.Store = saved_state_disk.open(database, store_options), Room = Shortage() {
    cores.each(config.core_count(port), _ => {
      http.serve(
        host,
        port,
        http_config,
        request => tokens.sign_in(request),
        http.coded_errors,
        routes.add_routes,
        store: database.upkeep(),
      )
    })
  }
}
