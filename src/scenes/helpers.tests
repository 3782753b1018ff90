// What the scenes in this folder share. A scene runs the real server on a simulated network, disk
// and clock.
import json { Json }
import server/scenarios { Reply, TestClient, anonymous, as_user }
import ../main { first_password, with_server }

pub const second_password = "quite another password"

// `path` is /join or /login. This sends a form, and test/run.stet sends JSON. With JSON here, the
// access test reports that it never got a round to close.
pub fn send_login(path: Str, name: Str, password: Str = first_password) -> Reply {
  anonymous().post(path, "name={name.percent_encode()}&password={password.percent_encode()}", :form)
}

pub fn sign_up(name: Str, password: Str = first_password) -> TestClient {
  as_user(name).with_login(send_login("/join", name, password))
}

pub fn log_in(name: Str, password: Str = first_password) -> TestClient {
  as_user(name).with_login(send_login("/login", name, password))
}

pub fn change_password(member: TestClient, from: Str, to: Str) -> Reply {
  member.post("/password", json.object().put("old_password", from).put("new_password", to).finish())
}

// The planner and five members, who join in this order. No sample plan names the dairy.
pub data Cast {
  planner: TestClient,
  farm: TestClient,
  orchard: TestClient,
  mill: TestClient,
  town: TestClient,
  dairy: TestClient,
}

pub fn join_cast() -> Cast {
  Cast {
    planner: log_in("planner"),
    farm: sign_up("farm"),
    orchard: sign_up("orchard"),
    mill: sign_up("mill"),
    town: sign_up("town"),
    dairy: sign_up("dairy"),
  }
}

pub fn with_cast(scene: fn(Cast)) { with_server(() => scene(join_cast())) }
