// A flood warning call queue. README.md describes the API, and NOTES.md lists the rules that must
// always hold.

import cores
import settings
import system
import server/auth
import server/config
import server/http
import server/members
import server/saved_state
import ./access { JoinCode, Role }
import ./routes/accounts
import ./routes/calls
import ./routes/households
import ./routes/promises
import ./routes/rivers
import ./routes/runs
import ./routes/warnings
import ./state { database }

fn add_routes(edit router: http.Router<Text>) {
  accounts.add_routes(edit router)
  rivers.add_routes(edit router)
  households.add_routes(edit router)
  warnings.add_routes(edit router)
  calls.add_routes(edit router)
  promises.add_routes(edit router)
  runs.add_routes(edit router)
  router.health("/healthz", () => true)
}

fn sign_in(request: http.SignInRequest) -> auth.SignIn<Text> {
  members.identify_caller(request, database.members())
}

// No request signs anyone up until it has passed the check of its join code.
claim before members.sign_up_by_name(request, _) { access.check_join_code(request) returned _ }

// HOSTS lists the names that the server answers to, and DATA is the folder for its data. If
// JOIN_CODE is set, new members have to send it.
fn main() {
  system.private_file_modes()  // so that this machine's other users can't read what it saves
  host = settings.host("HOST") else "127.0.0.1"
  port = settings.port("PORT") else 8080
  join_code = JoinCode.from_settings()

  http_config = http.Config {
    max_body: 65_536,
    staff_role: Role.officer.rank,
    // The log shows these for each write, so they mustn't be secrets.
    logged_params: ["id", "home", "run"],
  }

  // Check the settings first, since opening the data may upgrade it, and that can't be undone.
  http_config.validate(host)
  with saved_state.Store = database.open(), settings.Given = settings.give(join_code) {
    members.add_admin_from_env("ADMIN_NAME", "ADMIN_PASSWORD", database, role: Role.admin.rank)

    // Up to four cores serve requests. They share what's provided above, and each has its own
    // copy of anything that's created inside this call.
    cores.each(config.core_count(port), _ => {
      http.serve(
        host,
        port,
        http_config,
        sign_in,
        http.coded_errors,
        add_routes,
        store: database.upkeep(),
      )
    })
  }
}
