// A service that explains each trading desk's daily profit. NOTES.md lists what must always hold.

import cores
import settings
import system
import server/auth
import server/config
import server/http
import server/members
import server/saved_state
import ./access
import ./accounts
import ./days
import ./desks
import ./postings
import ./state { database }

fn add_routes(edit router: http.Router<Text>) {
  accounts.add_routes(edit router)
  desks.add_routes(edit router)
  postings.add_routes(edit router)
  days.add_routes(edit router)
  router.health("/healthz", () => true)
}

fn sign_in(request: http.SignInRequest) -> auth.SignIn<Text> {
  members.identify_caller(request, database.members())
}

fn main() {
  system.private_file_modes()  // so that this machine's other users can't read what it saves
  host = settings.host("HOST") else "127.0.0.1"
  port = settings.port("PORT") else 8080
  http_config = http.Config {
    max_body: 65_536,
    accepts_quoted_numbers: true,
    staff_role: access.admin_role,
    logged_params: ["desk", "day", "id"],
  }

  // Check the settings first, since opening the data may upgrade it, and that can't be undone.
  http_config.validate(host)

  // A sign-off saves its whole report in one change. A request's memory limits that instead.
  with saved_state.Store =
      database.open(saved_state.Options { max_change_bytes: system.no_limit }) {
    members.add_admin_from_env("ADMIN_NAME", "ADMIN_PASSWORD", database, role: access.admin_role)

    cores.each(config.core_count(port), _ => {
      http.serve(
        host,
        port,
        http_config,
        sign_in,
        http.coded_errors,
        add_routes,
        store: database.upkeep(),
      )
    })
  }
}
