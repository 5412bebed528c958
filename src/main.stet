// Books households' diary days, and the interviews around them, for a time use survey.
// NOTES.md lists what must always hold, and rules.stet enforces it.

import cores
import settings
import system
import server/auth
import server/config
import server/http
import server/members
import server/private_rows
import server/saved_state
import ./access
import ./accounts
import ./coverage
import ./outcomes
import ./assignment
import ./households
import ./privacy
import ./slots
import ./seasons
import ./regions
import ./staff
import ./visits
import ./state { database, supervisor_role }

// A household's address and members can only be read through access.stet, which checks who's
// asking.
claim never uses private_rows.read_as except [access.reader_for]

fn add_routes(edit router: http.Router<Text>) {
  accounts.add_routes(edit router)
  staff.add_routes(edit router)
  regions.add_routes(edit router)
  seasons.add_routes(edit router)
  slots.add_routes(edit router)
  households.add_routes(edit router)
  assignment.add_routes(edit router)
  outcomes.add_routes(edit router)
  visits.add_routes(edit router)
  coverage.add_routes(edit router)
  router.health("/healthz", () => true)
}

fn sign_in(request: http.SignInRequest) -> auth.SignIn<Text> {
  members.identify_caller(request, database.members())
}

pub fn main() {
  system.private_file_modes()  // so that this machine's other users can't read what it saves
  host = settings.host("HOST") else "127.0.0.1"
  port = settings.port("PORT") else 8080
  http_config = http.Config {
    max_body: 65_536,
    staff_role: supervisor_role,
    logged_params: ["id", "region", "season"],
  }

  // Check the settings first, since opening the data may upgrade it, and that can't be undone.
  http_config.validate(host)
  with saved_state.Store = database.open() {
    members.add_admin_from_env(
      "ADMIN_NAME",
      "ADMIN_PASSWORD",
      database,
      role: staff.next_admin_role(),
    )
    cores.each(config.core_count(port), _ => {
      http.serve(
        host,
        port,
        http_config,
        sign_in,
        http.coded_errors,
        add_routes,
        store: database.upkeep(),
      )
    })
  }
}
