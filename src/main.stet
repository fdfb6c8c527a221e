// Wheels for the Tower Clock: a slow workshop game, as an HTTP service. NOTES.md lists the rules
// that must always hold.

import cores
import settings
import system
import server/auth
import server/config
import server/http
import server/members
import server/saved_state
import ./accounts
import ./cutter
import ./dawn
import ./draft
import ./drawing_board
import ./entering
import ./giving
import ./mounting
import ./picture
import ./privacy
import ./state { database, max_day_seconds }
import ./towns

fn add_routes(edit router: http.Router<Text>) {
  accounts.add_routes(edit router)
  towns.add_routes(edit router)
  cutter.add_routes(edit router)
  draft.add_routes(edit router)
  drawing_board.add_routes(edit router)
  entering.add_routes(edit router)
  giving.add_routes(edit router)
  mounting.add_routes(edit router)
  picture.add_routes(edit router)
  dawn.add_job(edit router)
  router.health("/healthz", () => true)
}

fn sign_in(request: http.SignInRequest) -> auth.SignIn<Text> {
  members.identify_caller(request, database.members())
}

// HOSTS lists the names that the server answers to, and DATA is the folder for its data.
pub fn main() {
  system.private_file_modes()  // so that this machine's other users can't read what it saves
  host = settings.host("HOST") else "127.0.0.1"
  port = settings.port("PORT") else 8080
  day_seconds = settings.int("DAY_SECONDS", 1, max_day_seconds) else 86_400
  keys_per_account = settings.int("KEYS_PER_ACCOUNT", 1, 100_000) else 200

  http_config = http.Config {
    max_body: 65_536,
    logged_params: ["id"],  // The log shows each write's :id, so it mustn't be a secret.
  }

  // Check the settings first, since opening the data may upgrade it, and that can't be undone.
  http_config.validate(host)
  options = saved_state.Options { max_idempotency_keys_per_caller: keys_per_account }
  with saved_state.Store = database.open(options) {
    // Up to four cores serve requests. They share what's provided above, and each has its own
    // copy of anything that's created inside this call.
    cores.each(config.core_count(port), _ => {
      with settings.Given = settings.give(towns.Pace { day_seconds }) {
        http.serve(
          host,
          port,
          http_config,
          sign_in,
          http.coded_errors,
          add_routes,
          store: database.upkeep(),
        )
      }
    })
  }
}
