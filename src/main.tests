// The ways in which the tests in scenes/ start the server. They're here because `main` is private.
import server/scenarios

// Every account in a scene starts with this password.
pub const first_password = "a long password"

const planner_settings: [Str] = ["PLANNER_NAME=planner", "PLANNER_PASSWORD={first_password}"]

pub fn with_server(scene: fn()) {
  scenarios.run(main, settings: planner_settings, other_programs: add_another_planner, scene)
}

// Stands in for the releases that added a planner and kept the others.
fn add_another_planner(_program: Str) -> u8 {
  {
    with saved_state.Store = database.open() {
      members.add_admin_from_env("PLANNER_NAME", "PLANNER_PASSWORD", database, planner_role)
    }
  } catch _ {
    return 1
  }

  0
}

// A scene has no limit on memory. So a store that takes only small changes stands in for a machine
// that's too small for the round.
fn cramped_main() {
  with saved_state.Store = database.open(saved_state.Options { max_change_bytes: 1024 }) {
    http_config = http.Config { staff_role: planner_role }
    http.serve(
      "127.0.0.1",
      scenarios.port,
      http_config,
      sign_in,
      http.coded_errors,
      add_routes,
      store: database.upkeep(),
    )
  }
}

fn main_or_cramped() -> u8 {
  if Env.get("CRAMPED") != "yes" { return main() }
  cramped_main() catch _ { return 1 }
  0
}

// The server is cramped after `start(["CRAMPED=yes"])`.
pub fn with_crampable_server(scene: fn()) {
  scenarios.run(main_or_cramped, settings: planner_settings, scene)
}
