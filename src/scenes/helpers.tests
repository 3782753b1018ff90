// What the scenes in this folder share. A scene runs the real server on a simulated network, disk
// and clock.
import json { Json }
import server/scenarios {
  Reply, StoredRow, TestClient, anonymous, as_user, becomes_true, start, stored_rows,
}
import ../main { first_password, with_server }
import ../samples { example, valley_json }

pub const second_password = "quite another password"

// `path` is /join or /login. This sends a form, and test/run.stet sends JSON. With JSON here, the
// access test reports that it never got a round to close.
pub fn send_login(path: Str, name: Str, password: Str = first_password) -> Reply {
  anonymous().post(path, "name={name.percent_encode()}&password={password.percent_encode()}", :form)
}

pub fn sign_up(name: Str, password: Str = first_password) -> TestClient {
  as_user(name).with_login(send_login("/join", name, password))
}

pub fn log_in(name: Str, password: Str = first_password) -> TestClient {
  as_user(name).with_login(send_login("/login", name, password))
}

pub fn change_password(member: TestClient, from: Str, to: Str) -> Reply {
  member.post("/password", json.object().put("old_password", from).put("new_password", to).finish())
}

// The planner and five members, who join in this order. No sample plan names the dairy.
pub data Cast {
  planner: TestClient,
  farm: TestClient,
  orchard: TestClient,
  mill: TestClient,
  town: TestClient,
  dairy: TestClient,
}

pub fn join_cast() -> Cast {
  Cast {
    planner: log_in("planner"),
    farm: sign_up("farm"),
    orchard: sign_up("orchard"),
    mill: sign_up("mill"),
    town: sign_up("town"),
    dairy: sign_up("dairy"),
  }
}

pub fn with_cast(scene: fn(Cast)) { with_server(() => scene(join_cast())) }

// A helper acts on `this_week` unless it's given another.
pub const last_week = "2027-03-01"
pub const this_week = "2027-03-08"
pub const next_week = "2027-03-15"

pub const round: Text = "/rounds/{this_week}"

// A plan just as it's written. Sending a Plan would spell out the fields that it leaves out.
pub fn as_written(plan_json: Str) -> json.Tree { json.decode<json.Tree>(plan_json) }

// Sets a field such as "sites.0.inflow" to any JSON, even what a Plan can't hold.
pub fn with_field(plan_json: Str, field: Str, value_json: Str) -> json.Tree {
  var plan = as_written(plan_json)
  expect plan.put_at(field.split('.').list(), json.decode<json.Tree>(value_json))
  plan
}

// Here and below, a plan is a Plan or a json.Tree.
pub fn try_opening<P: Json>(member: TestClient, plan: P, week: Str = this_week) -> Reply {
  member.post("/rounds", "\{\"week\":\"{week}\",\"plan\":{json.encode(plan)}}")
}

pub fn open_round<P: Json>(planner: TestClient, plan: P, week: Str = this_week) {
  expect try_opening(planner, plan, week).status() == 201
}

fn plan_body<P: Json>(plan: P) -> Text { "\{\"plan\":{json.encode(plan)}}" }

pub fn preview<P: Json>(member: TestClient, plan: P) -> Reply {
  member.post("/plans/preview", plan_body(plan))
}

pub fn revise<P: Json>(member: TestClient, plan: P, week: Str = this_week) -> Reply {
  member.put("/rounds/{week}/plan", plan_body(plan))
}

pub fn offer(
  trader: TestClient,
  side: Str,
  units: Int,
  price: Str,
  week: Str = this_week,
) -> Reply {
  trader.post("/rounds/{week}/offers", "\{\"side\":\"{side}\",\"units\":{units},\"price\":{price}}")
}

pub fn withdraw(trader: TestClient, id: Str, week: Str = this_week) -> Reply {
  trader.delete("/rounds/{week}/offers/{id}")
}

pub fn start_closing(member: TestClient, week: Str = this_week) -> Reply {
  member.post("/rounds/{week}/close", "")
}

pub fn wait_for_closing(member: TestClient, week: Str = this_week) {
  expect becomes_true(15m, () => member.get("/rounds/{week}").text_at("status") == "closed")
}

pub fn close(planner: TestClient, week: Str = this_week) {
  expect start_closing(planner, week).status() == 202
  wait_for_closing(planner, week)
}

// Opens a round, in which the farm offers 200 at 2.00 and the town bids for 150 at 4.00.
pub fn open_example<P: Json>(cast: Cast, plan: P, week: Str = this_week) {
  open_round(cast.planner, plan, week)
  expect offer(cast.farm, "sell", 200, "2.00", week).status() == 201
  expect offer(cast.town, "buy", 150, "4.00", week).status() == 201
}

// The round is open, with the valley's plan and no offers.
pub fn with_valley(scene: fn(Cast)) {
  with_cast(cast => {
    open_round(cast.planner, as_written(valley_json))
    scene(cast)
  })
}

// The farm and the town have made the same offers last week and this week. Last week's round is
// closed, and this week's is open.
pub fn with_two_rounds(scene: fn(Cast)) {
  with_cast(cast => {
    for week in [last_week, this_week] { open_example(cast, example(), week) }
    close(cast.planner, last_week)
    scene(cast)
  })
}

// The planner sees two, each trader sees one, and other members see none.
pub fn bills_seen(member: TestClient) -> Int {
  member.get("/rounds/{last_week}/bills").int_at("bills.size")
}

// A setting that's empty isn't set.
pub fn restart_naming(planner: Str, password: Str = first_password) {
  start(["PLANNER_NAME={planner}", "PLANNER_PASSWORD={password}"])
}

pub fn stored_rounds() -> List<StoredRow> {
  ["rounds", "planned_rivers", "holdings", "outcomes", "statements", "refusals"].flat_map(
    name => stored_rows(name)
  )
}

data SeenAllowance is Json { trader: Text, units: Int }

// The units that a reply shows for each trader, in the order of their names.
pub fn grants_in(reply: Reply) -> Text {
  seen = json.decode<List<SeenAllowance>>(reply.json_at("allowances"))
  seen.map(it => Text("{it.trader} {it.units}")).sorted().join(", ")
}

// The sums on a trader's bill, and then on each of its trades.
pub fn billed(trader: TestClient) -> List<Text> {
  reply = trader.get("{round}/bills")
  sums = ["charges", "levy", "credits", "due"].map(name => reply.json_at("bills.0.{name}"))
  var lines: List<Text> = ["{sums[0]} + {sums[1]} - {sums[2]} = {sums[3]}"]
  for at in 0..reply.int_at("bills.0.trades.size") {
    parts = ["delivered", "released", "amount", "levy"].map(name => {
      reply.json_at("bills.0.trades.{at}.{name}")
    })

    lines.push("{parts[0]} from {parts[1]} for {parts[2]} + {parts[3]}")
  }

  lines
}

// Giving the field that value spoils the plan in `drought_json`, and gets that status and code.
pub const spoilers: [(Str, Str, Int, Str)] = [
  ("sites.0.inflow", "888", 422, "protected_flow"),
  ("sites.0.inflow", "1500", 422, "capacity"),
  ("channels.0.diversion", "1201", 422, "short_of_water"),
  ("allowances.2.trader", `"ghost"`, 400, "bad_plan"),
  ("allowances.2.trader", `"FARM"`, 400, "bad_plan"),
  ("allowances.2.site", `"moon"`, 400, "bad_plan"),
  ("channels.0.to", `"dam"`, 400, "bad_plan"),
  ("allowances.0.priority", "0", 400, "bad_request"),
  ("allowances.0.priority", "10", 400, "bad_request"),
]
