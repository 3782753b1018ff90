// The schedules, bills and refusals of a closed round.
import server/scenarios { kill, start }
import ../holding { Price }
import ../plan { Allowance, Plan, PlannedChannel, PlannedSite }
import ../river { max_units, Name }
import ../samples { example }
import ./helpers {
  as_written, Cast, close, next_week, offer, open_round, round, sign_up, this_week, with_cast,
  with_valley,
}

with scenarios

test "there are no results before closing, and without offers the plan stands" {
  with_valley(Cast { planner, .. } => {
    for name in ["releases", "pumping", "bills"] {
      expect planner.get("{round}/{name}").text_at("error") == "not_closed"
      expect planner.get("/rounds/{next_week}/{name}").status() == 404
    }

    close(planner)
    expect planner.get("{round}/releases").body == planner.get(round).json_at("planned")
  })
}

test "closing issues schedules, bills and explanations" {
  with_valley(Cast { planner, orchard, farm, town, .. } => {
    sale = offer(orchard, "sell", 100, "2").text_at("id")
    purchase = offer(town, "buy", 80, "4").text_at("id")
    low_bid = offer(farm, "buy", 10, "2.50").text_at("id")
    close(planner)

    // The lower river has room for 50 more, and it takes 56 to get that many through the gorge.
    releases = farm.get("{round}/releases")
    expect releases.int_at("channels.0.release") == 750
    expect releases.int_at("channels.1.release") == 1056
    expect releases.int_at("channels.1.lost") == 106
    expect releases.int_at("channels.1.arriving") == 950
    expect releases.json_at("balance")
      == `{"entering":1200,"taken":654,"lost":146,"flowing_out":400}`

    expect town.get("{round}/pumping").json_at("pumping")
      == `[{"trader":"town","site":"mouth","allowance":300,"bought":50,"sold":0,"pump":350}]`
    pumping = planner.get("{round}/pumping")
    expect List.filled_by(4, at => pumping.int_at("pumping.{at}.pump")).sorted()
      == [44, 100, 160, 350]

    // That's halfway between the 112.00 that was asked and the 200.00 that was bid.
    bill = town.get("{round}/bills")
    expect bill.int_at("bills.size") == 1 and bill.json_at("bills.0.due") == "156.00"
    expect bill.json_at("bills.0.trades.0").replace(purchase, "P").replace(sale, "S")
      == `{"offer":"P","side":"buy","price":4.00,"other_offer":"S","other_site":"dam",`
        + `"released":56,"delivered":50,"amount":156.00,"levy":0.00}`
    expect orchard.get("{round}/bills").json_at("bills.0.due") == "-156.00"
    expect farm.get("{round}/bills").json_at("bills.0.due") == "0.00"

    expect town.get("{round}/offers/{purchase}/refusals").text_at("refusals.0.explanation")
      == "lower, from weir to mouth, would rise above its capacity of 750."
    for reader in [orchard, planner] {
      refused = reader.get("{round}/offers/{sale}/refusals")
      expect refused.int_at("refusals.size") == 2
      expect refused.text_at("refusals.1.other_offer") == low_bid
      expect refused.text_at("refusals.1.channel") == "canal"
      expect refused.text_at("refusals.1.reason") == "seepage"
    }

    expect town.get("{round}/offers/{sale}/refusals").status() == 404
  })
}

test "a trader who both buys and sells is billed for the difference, and pumps it" {
  with_valley(Cast { planner, orchard, mill, town, .. } => {
    _ = offer(town, "sell", 30, "1")
    _ = offer(mill, "buy", 30, "2")
    _ = offer(mill, "sell", 18, "2.01")
    _ = offer(orchard, "buy", 20, "1.85")
    close(planner)

    bill = mill.get("{round}/bills")
    expect ["charges", "credits", "due"].map(name => bill.json_at("bills.0.{name}"))
      == ["45.00", "36.59", "8.41"]
    expect mill.get("{round}/pumping").json_at("pumping")
      == `[{"trader":"mill","site":"weir","allowance":100,"bought":30,"sold":18,"pump":112}]`
  })
}

test "the earlier of two equal bids gets the water above a protected flow" {
  with_valley(Cast { planner, mill, town, .. } => {
    _ = offer(town, "sell", 300, "1")
    earlier = offer(mill, "buy", 80, "3").text_at("id")
    kill()
    start([])
    later = offer(mill, "buy", 80, "3").text_at("id")
    close(planner)

    expect mill.get("{round}/offers/{earlier}/refusals").int_at("refusals.size") == 0
    expect mill.get("{round}/offers/{later}/refusals").text_at("refusals.0.explanation")
      == "lower, from weir to mouth, would fall below its protected flow of 620."
  })
}

test "a refusal says whether seepage or rounding stopped the trade" {
  with_cast(Cast { planner, farm, town, .. } => {
    for week in [this_week, next_week] { open_round(planner, example(), week) }
    for (week, ask, units, bid, reason, why) in [
      (this_week, "2.00", 90, "2.10", "seepage", "the bid doesn't cover the route's losses"),
      (next_week, "0.90", 8, "1.00", "rounding", "the trade doesn't work out in whole units"),
    ] {
      expect offer(farm, "sell", 200, ask, week).status() == 201
      id = offer(town, "buy", units, bid, week).text_at("id")
      close(planner, week)

      expect town.get("/rounds/{week}/bills").json_at("bills.0.trades") == "[]"
      refused = town.get("/rounds/{week}/offers/{id}/refusals")
      expect refused.int_at("refusals.size") == 1 and refused.text_at("refusals.0.reason") == reason
      expect refused.text_at("refusals.0.explanation")
        == "gorge, from dam to mouth, loses 10.00%, and {why}."
    }
  })
}

test "the most water at the highest price is cleared, saved and billed to the cent" {
  with_cast(Cast { planner, farm, town, .. } => {
    sand_json = `
      {
        "sites": [{"name": "dam", "inflow": 1000000000}, {"name": "mouth"}],
        "channels": [{"name": "sand", "from": "dam", "to": "mouth", "capacity": 1000000000,
                      "protected_flow": 0, "seepage_percent": 99.99}],
        "allowances": [{"trader": "farm", "site": "mouth", "units": 100000},
                       {"trader": "town", "site": "dam", "units": 0}]
      }
      `
    open_round(planner, as_written(sand_json))
    _ = offer(farm, "sell", 100_000, "999999.99")
    for _ in 0..4 { _ = offer(town, "buy", 1_000_000_000, "1000000") }
    close(planner)

    kill()
    start([])
    expect town.get("{round}/pumping").int_at("pumping.0.pump") == 1_000_000_000
    expect farm.get("{round}/pumping").int_at("pumping.0.pump") == 0
    expect town.get("{round}/bills").json_at("bills.0.due") == "500049999999500.00"
  })
}

// Each spring's buyer can have all of its water, for which the farm at the lake gives up a 200th.
fn lake_and_springs(springs: [Name], levy: Price) -> Plan {
  Plan {
    levy,
    sites: [PlannedSite { name: "lake", inflow: max_units }]
      + springs.map(name => PlannedSite { name, inflow: max_units }),
    channels: springs.map(name => PlannedChannel {
      name,
      from: name,
      to: "lake",
      capacity: max_units,
      protected_flow: 0,
      seepage_percent: 99.5,
    }),
    allowances: [Allowance { trader: "farm", site: "lake", units: max_units }]
      + springs.map(name => Allowance { trader: name, site: name, units: 0 }),
  }
}

test "a seller who is owed more than a Money holds is billed to the cent" {
  set_time_limit(5m)
  (count, levy, credits, due, total_levy) = each(
    (185, Price(0), "92500000000000000.00", "500000000000000.00", "0.00"),
    (199, 0.01, "99500000000000000.00", "500000010000000.00", "1990000000.00"),
  )

  with_cast(Cast { planner, farm, .. } => {
    springs = List.filled_by(count, at => Name("spring{at}"))
    buyers = springs.map(name => sign_up(name))
    open_round(planner, lake_and_springs(springs, levy))
    _ = offer(farm, "sell", max_units, "0.00")
    for buyer in buyers { _ = offer(buyer, "buy", max_units, "1000000.00") }
    close(planner)

    owed = farm.get("{round}/bills")
    expect owed.json_at("bills.0.credits") == credits
      and owed.json_at("bills.0.due") == "-{credits}"
    expect buyers.all(buyer => buyer.get("{round}/bills").json_at("bills.0.due") == due)
    expect planner.get("{round}/bills").int_at("bills.size") == count + 1
    expect planner.get("{round}/bills").json_at("total_levy") == total_levy
  })
}
