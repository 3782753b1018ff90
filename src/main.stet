// The Drought Water Exchange. NOTES.md lists what must always hold, and README.md says how each of
// those rules is checked.

import cores
import settings
import system
import server/auth
import server/config
import server/http
import server/members
import server/private_rows
import server/saved_state
import ./access
import ./accounts
import ./closing
import ./offers
import ./planner
import ./results
import ./rounds
import ./state { database, planner_role }

// These are the only ways into a trader's rows, and each states whom it lets in, and when.
claim never uses private_rows.read_as except [
  access.read_allowance,
  access.read_sealed,
  access.own_holding,
  access.carry_over,
  access.unseal_holdings,
]

// A member's role changes only when a start appoints the planner.
claim never uses members.set_role except [planner.appoint]

// This call would set a member's password without the old one.
claim never uses members.set_password

fn add_routes(edit router: http.Router<Text>) {
  accounts.add_routes(edit router)
  rounds.add_routes(edit router)
  offers.add_routes(edit router)
  closing.add_routes(edit router)
  results.add_routes(edit router)
  router.health("/healthz", () => true)
}

fn sign_in(request: http.SignInRequest) -> auth.SignIn<Text> {
  members.identify_caller(request, database.members())
}

// HOSTS lists the names that the server answers to, and DATA is the folder for its data.
fn main() {
  system.private_file_modes()  // so that this machine's other users can't read sealed offers
  host = settings.host("HOST") else "127.0.0.1"
  port = settings.port("PORT") else 8080
  http_config = http.Config { max_body: 65_536, staff_role: planner_role }

  // Check the settings first, since opening the data may upgrade it, and that can't be undone.
  http_config.validate(host)
  with saved_state.Store = database.open() {
    planner.appoint()
    cores.each(config.core_count(port), _ => {
      http.serve(
        host,
        port,
        http_config,
        sign_in,
        http.coded_errors,
        add_routes,
        store: database.upkeep(),
      )
    })
  }
}
