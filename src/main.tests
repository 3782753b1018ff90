// These tests run the real server on a simulated network, disk and clock.
import tasks
import server/scenarios { Reply, TestClient, anonymous, as_user, becomes_true, kill, start }
import server/two_worlds
import ./samples { valley_json }

with scenarios

fn with_server(scene: fn()) {
  scenarios.run(
    main,
    settings: ["PLANNER_NAME=planner", "PLANNER_PASSWORD=planner password"],
    scene,
  )
}

fn enter(path: Str, name: Str) -> TestClient {
  as_user(name).with_login(anonymous().post(path, "name={name}&password={name}+password", :form))
}

fn sign_up(name: Str) -> TestClient { enter("/join", name) }

fn log_in(name: Str) -> TestClient { enter("/login", name) }

const round = "/rounds/2027-03-08"

fn new_round(week: Str = "2027-03-08") -> Text { "\{\"week\":\"{week}\",\"plan\":{valley_json}}" }

data Valley {
  planner: TestClient,
  orchard: TestClient,
  mill: TestClient,
  farm: TestClient,
  town: TestClient,
}

fn join_valley() -> Valley {
  Valley {
    planner: log_in("planner"),
    orchard: sign_up("orchard"),
    mill: sign_up("mill"),
    farm: sign_up("farm"),
    town: sign_up("town"),
  }
}

fn open_valley() -> Valley {
  valley = join_valley()
  expect valley.planner.post("/rounds", new_round()).status() == 201
  valley
}

test "only the planner opens a round, and only one for each week" {
  with_server(() => {
    Valley { planner, farm, .. } = join_valley()
    expect anonymous().post("/rounds", new_round()).status() == 401
    expect farm.post("/rounds", new_round()).status() == 403
    expect planner.post("/rounds", new_round("2027-03-09")).text_at("field") == "week"
    expect planner.post("/rounds", new_round()).status() == 201

    kill()
    start([])
    expect planner.post("/rounds", new_round()).text_at("error") == "round_exists"
    expect planner.post("/rounds", new_round("2027-03-15")).status() == 201
    newest = farm.get("/rounds?limit=1")
    expect newest.text_at("rounds.0.week") == "2027-03-15"
    expect farm.get("/rounds?from={newest.text_at("next")}").text_at("rounds.0.week")
      == "2027-03-08"
  })
}

test "a bad plan is refused with the field at fault, and none of it is saved" {
  with_server(() => {
    planner = join_valley().planner
    for (right, wrong, status, field) in [
      (`"town"`, `"ghost"`, 400, "plan.allowances[3].trader"),
      (`"town"`, `"FARM"`, 400, "plan.allowances[3].trader"),
      (`percent": 20`, `percent": 100`, 400, "plan.channels[3].seepage_percent"),
      ("1100", "1100.5", 400, "plan.sites[0].inflow"),
      ("810", "901", 422, "plan.channels[1]"),
    ] {
      reply = planner.post("/rounds", new_round().replace(right, wrong))
      expect reply.status() == status and reply.text_at("field") == field
    }

    expect planner.get(round).status() == 404
  })
}

test "members see the river and their own allowance, and the planner sees every allowance" {
  with_server(() => {
    Valley { planner, farm, .. } = open_valley()
    seen = farm.get(round)
    expect seen.json_at("planned.balance")
      == `{"entering":1200,"taken":660,"lost":140,"flowing_out":400}`
    expect seen.json_at("allowances") == `[{"trader":"farm","site":"fields","units":160}]`
    expect planner.get(round).int_at("allowances.size") == 4
  })
}

test "the planner can cancel a round and enter it again" {
  with_server(() => {
    Valley { planner, farm, .. } = open_valley()
    expect farm.delete(round).status() == 403
    expect planner.delete(round).status() == 204
    expect planner.delete(round).status() == 404
    expect planner.post("/rounds", new_round()).status() == 201
  })
}

fn offer(trader: TestClient, side: Str, units: Int, price: Str) -> Reply {
  trader.post("{round}/offers", "\{\"side\":\"{side}\",\"units\":{units},\"price\":{price}}")
}

test "a trader seals, lists and withdraws offers" {
  with_server(() => {
    Valley { farm, town, .. } = open_valley()
    id = offer(farm, "sell", 160, "2.5").text_at("id")
    expect offer(farm, "sell", 1, "3").text_at("error") == "over_allowance"
    expect farm.get("{round}/offers").json_at("offers.0.price") == "2.50"

    expect town.delete("{round}/offers/{id}").status() == 404
    expect farm.delete("{round}/offers/{id}").status() == 204
    expect farm.get("{round}/offers").int_at("offers.size") == 0
  })
}

test "an offer needs an allowance, whole units and a price in cents" {
  with_server(() => {
    farm = open_valley().farm
    expect offer(sign_up("stranger"), "buy", 1, "1").text_at("error") == "no_allowance"
    expect offer(farm, "lend", 1, "1").text_at("field") == "side"
    for units in [-1, 0, 1_000_000_001] {
      expect offer(farm, "buy", units, "1").text_at("field") == "units"
    }

    for price in ["-0.01", "0.005", "1000000.01"] {
      expect offer(farm, "buy", 1, price).text_at("field") == "price"
    }
  })
}

test "offers that arrive together can't oversell an allowance" {
  with_server(() => {
    farm = open_valley().farm
    statuses =
      simulate(only: [], () => tasks.map_index(3, _ => offer(farm, "sell", 60, "1").status()))
    expect statuses.sorted() == [201, 201, 409]
  })
}

test "nobody else can tell that an offer was sealed, not even the planner" {
  two_worlds.run(with_server, worlds => {
    Valley { planner, farm, town, .. } = open_valley()
    _ = worlds.secretly(
      owner: farm,
      outsiders: [planner, town, anonymous()],
      () => offer(farm, "sell", 77, "12.34"),
    )
  })
}

fn wait_for_closing(member: TestClient) {
  expect becomes_true(15m, () => member.get(round).text_at("status") == "closed")
}

fn close(planner: TestClient) {
  expect planner.post("{round}/close", "").status() == 202
  wait_for_closing(planner)
}

test "closing is final, and opens the offers to the planner alone" {
  with_server(() => {
    Valley { planner, farm, town, .. } = open_valley()
    id = offer(farm, "sell", 10, "1").text_at("id")
    expect farm.post("{round}/close", "").status() == 403
    close(planner)

    for late in [
      offer(farm, "sell", 10, "1"),
      farm.delete("{round}/offers/{id}"),
      planner.delete(round),
      planner.post("{round}/close", ""),
    ] {
      expect late.text_at("error") == "not_open"
    }

    expect planner.get("{round}/offers").text_at("offers.0.id") == id
    expect town.get("{round}/offers").int_at("offers.size") == 0
  })
}
