// These tests run the real server on a simulated network, disk and clock.
import server/scenarios { TestClient, anonymous, as_user, kill, start }

with scenarios

fn with_server(scene: fn()) {
  scenarios.run(
    main,
    settings: ["PLANNER_NAME=planner", "PLANNER_PASSWORD=planner password"],
    scene,
  )
}

fn enter(path: Str, name: Str) -> TestClient {
  as_user(name).with_login(anonymous().post(path, "name={name}&password={name}+password", :form))
}

fn sign_up(name: Str) -> TestClient { enter("/join", name) }

fn log_in(name: Str) -> TestClient { enter("/login", name) }

test "only the planner opens a round, and only one for each week" {
  with_server(() => {
    (planner, round) = (log_in("planner"), `{"week":"2027-03-08"}`)
    expect anonymous().post("/rounds", round).status() == 401
    expect sign_up("farm").post("/rounds", round).status() == 403
    expect planner.post("/rounds", round.replace("03-08", "03-09")).text_at("field") == "week"
    expect planner.post("/rounds", round).status() == 201

    kill()
    start([])
    expect planner.post("/rounds", round).text_at("error") == "round_exists"
  })
}
