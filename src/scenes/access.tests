// That no route gives away or changes another trader's data, or breaks a rule of the store.
import server/access_test { Customer }
import server/request_search
import server/scenarios { anonymous }
import server/two_worlds
import ../main { with_server }
import ../samples { drought, valley, with_trader_renamed }
import ./helpers {
  Cast, change_password, close, join_cast, log_in, next_week, offer, open_round, preview, revise,
  round, sign_up, this_week, withdraw,
}

with scenarios

test "nobody else can tell that an offer was sealed, not even the planner" {
  set_time_limit(5m)
  two_worlds.run(with_server, worlds => {
    Cast { planner, farm, town, .. } = join_cast()
    open_round(planner, valley())
    sealed_offer = worlds.secretly(
      owner: farm,
      outsiders: [planner, town, anonymous()],
      () => offer(farm, "sell", 77, "12.34"),
    )

    for outsider in [planner, town, anonymous()] {
      _ = outsider.get("{round}/offers/{sealed_offer.text_at("id")}/refusals")
      _ = withdraw(outsider, sealed_offer.text_at("id"))
      _ = change_password(outsider, "not their password", "a stolen account")
      _ = preview(outsider, valley())
      _ = revise(outsider, valley())
    }
  })
}

test "no revision tells the planner whether it shrank or removed an offer" {
  set_time_limit(5m)
  var moved = drought(1100), left_out = drought(1100)
  moved.allowances[0].site = "mouth"
  _ = left_out.allowances.remove(0)
  last = each(drought(889), moved, left_out)

  two_worlds.run(with_server, worlds => {
    Cast { planner, farm, .. } = join_cast()
    open_round(planner, drought())
    sale =
      worlds.secretly(owner: farm, outsiders: [planner], () => offer(farm, "sell", 177, "12.34"))

    expect preview(planner, drought(1100)).status() == 200
    expect revise(planner, drought(888)).status() == 422
    for entered in [drought(1100), drought(), last] {
      expect revise(planner, entered).status() == 200
      for reader in [planner, farm] { _ = reader.get("{round}/offers") }
    }

    _ = withdraw(planner, sale.text_at("id"))
    _ = change_password(planner, "not their password", "a stolen account")
  })
}

// Both of the access test's customers trade in one round that's closed, and hold allowances in one
// that's open.
fn with_shared_rounds(scene: fn()) {
  with_server(() => {
    (seller, buyer) = (access_test.names[0], access_test.names[1])
    (planner, selling, buying) = (join_cast().planner, sign_up(seller), sign_up(buyer))
    entered = with_trader_renamed(with_trader_renamed(valley(), "mill", seller), "town", buyer)
    for week in [this_week, next_week] { open_round(planner, entered, week) }

    _ = offer(selling, "sell", 60, "1")
    _ = offer(buying, "buy", 60, "3")
    close(planner)
    scene()
  })
}

fn set_up_customer(name: Str) -> Customer {
  (planner, trader, spare) = (log_in("planner"), log_in(name), log_in(name))
  refused = trader.get("{round}/offers").text_at("offers.0.id")
  expect trader.get("{round}/offers/{refused}/refusals").int_at("refusals.size") == 1

  _ = offer(trader, "sell", 60, "3", next_week)
  withdrawn = offer(trader, "buy", 5, "2", next_week).text_at("id")
  expect withdraw(trader, withdrawn, next_week).status() == 204

  // These give the tests a working request for each of the other routes.
  password = "{name}-neighbor password"
  expect change_password(sign_up("{name}-neighbor", password), password, password).status() == 200
  spare_week = "2027-03-22"
  open_round(planner, valley(), spare_week)
  expect revise(planner, valley(), spare_week).status() == 200
  expect planner.delete("/rounds/{spare_week}").status() == 204
  expect preview(planner, valley()).status() == 200

  Customer {
    people: [trader],
    staff: [planner],
    staff_only: [
      "POST /rounds",
      "DELETE /rounds/:week",
      "POST /rounds/:week/close",
      "POST /plans/preview",
      "PUT /rounds/:week/plan",
    ],
    leavers: [(spare, spare.new_request("POST", "/logout", ""))],
  }
}

// This fails if one trader can see or change another's data, by any route.
test "each route keeps traders apart" {
  set_time_limit(5m)
  access_test.run(with_shared_rounds, set_up_customer, [:shared("GET /rounds/:week/releases")])
}

// This sends thousands of generated requests, and fails if one breaks a rule in state.stet, causes
// a panic or gets a 500.
test "no sequence of requests breaks a rule" (seed: request_search.Seed) {
  request_search.run(with_shared_rounds, seed, set_up_customer)
}
