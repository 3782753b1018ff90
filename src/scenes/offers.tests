// Sealing and withdrawing offers.
import tasks
import server/scenarios
import ../samples { example }
import ./helpers { Cast, offer, open_round, round, sign_up, with_cast, with_valley, withdraw }

with scenarios

test "a trader seals, lists and withdraws offers" {
  with_valley(Cast { farm, town, .. } => {
    id = offer(farm, "sell", 160, "2.5").text_at("id")
    expect offer(farm, "sell", 1, "3").text_at("error") == "over_allowance"
    expect farm.get("{round}/offers").json_at("offers.0.price") == "2.50"

    expect withdraw(town, id).status() == 404
    expect withdraw(farm, id).status() == 204
    expect farm.get("{round}/offers").int_at("offers.size") == 0
  })
}

test "an offer needs an allowance, whole units and a price in cents" {
  with_valley(Cast { farm, .. } => {
    expect offer(sign_up("stranger"), "buy", 1, "1").text_at("error") == "no_allowance"
    expect offer(farm, "lend", 1, "1").text_at("field") == "side"
    for units in [-1, 0, 1_000_000_001] {
      expect offer(farm, "buy", units, "1").text_at("field") == "units"
    }

    for price in ["-0.01", "0.005", "1000000.01"] {
      expect offer(farm, "buy", 1, price).text_at("field") == "price"
    }
  })
}

test "a trader can't bid their own asking price, and a fifth offer is refused as one too many" {
  with_cast(Cast { planner, farm, .. } => {
    open_round(planner, example())
    expect offer(farm, "sell", 10, "2.00").status() == 201
    crossing = offer(farm, "buy", 10, "2.00")
    expect crossing.status() == 409 and crossing.text_at("error") == "trades_with_self"

    for _ in 0..3 { expect offer(farm, "buy", 10, "1.99").status() == 201 }
    fifth = offer(farm, "sell", 500, "2.00")  // It's over the allowance too.
    expect fifth.status() == 409 and fifth.text_at("error") == "too_many_offers"
  })
}

test "offers that arrive together can't oversell an allowance" {
  with_valley(Cast { farm, .. } => {
    statuses =
      simulate(only: [], () => tasks.map_index(3, _ => offer(farm, "sell", 60, "1").status()))
    expect statuses.sorted() == [201, 201, 409]
  })
}

test "whatever fails, an acknowledged offer is kept and a retry doesn't seal it twice" {
  set_time_limit(5m)
  with_valley(Cast { town, .. } => {
    retrying = town.with_header("idempotency-key", "bid")
    reply = simulate(() => offer(retrying, "buy", 10, "3"))
    if reply.end is :status(201) {
      expect town.get("{round}/offers").contains(reply.text_at("id"))
    }

    expect offer(retrying, "buy", 10, "3").status() == 201
    expect town.get("{round}/offers").int_at("offers.size") == 1
  })
}
