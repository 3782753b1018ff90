// These tests run the real server on a simulated network, disk and clock.
import tasks
import server/scenarios { TestClient, becomes_true, kill, power_loss, set_disk_fault, start, wait }
import ./holding { Price }
import ./plan { Allowance, Plan, PlannedChannel, PlannedSite }
import ./river { max_units, Name }
import ./samples { example, example_json, valley }
import ./scenes/helpers {
  as_written, billed, Cast, close, join_cast, next_week, offer, open_example, open_round, preview,
  revise, round, sign_up, start_closing, try_opening, wait_for_closing, with_cast, with_field,
  with_valley, withdraw,
}

with scenarios

// Every account in a scene starts with this password.
pub const first_password = "a long password"

const planner_settings: [Str] = ["PLANNER_NAME=planner", "PLANNER_PASSWORD={first_password}"]

pub fn with_server(scene: fn()) {
  scenarios.run(main, settings: planner_settings, other_programs: add_another_planner, scene)
}

// Stands in for the releases that added a planner and kept the others.
fn add_another_planner(_program: Str) -> u8 {
  {
    with saved_state.Store = database.open() {
      members.add_admin_from_env("PLANNER_NAME", "PLANNER_PASSWORD", database, planner_role)
    }
  } catch _ {
    return 1
  }

  0
}

test "closing is final, and opens the offers to the planner alone" {
  with_valley(Cast { planner, farm, town, .. } => {
    id = offer(farm, "sell", 10, "1").text_at("id")
    expect start_closing(farm).status() == 403
    close(planner)

    for late in [
      offer(farm, "sell", 10, "1"),
      withdraw(farm, id),
      planner.delete(round),
      start_closing(planner),
    ] {
      expect late.text_at("error") == "not_open"
    }

    expect planner.get("{round}/offers").text_at("offers.0.id") == id
    expect town.get("{round}/offers").int_at("offers.size") == 0
  })
}

test "closing issues schedules, bills and explanations" {
  with_valley(Cast { planner, orchard, farm, town, .. } => {
    sale = offer(orchard, "sell", 100, "2").text_at("id")
    purchase = offer(town, "buy", 80, "4").text_at("id")
    low_bid = offer(farm, "buy", 10, "2.50").text_at("id")
    close(planner)

    // The lower river has room for 50 more, and it takes 56 to get that many through the gorge.
    releases = farm.get("{round}/releases")
    expect releases.int_at("channels.0.release") == 750
    expect releases.int_at("channels.1.release") == 1056
    expect releases.int_at("channels.1.lost") == 106
    expect releases.int_at("channels.1.arriving") == 950
    expect releases.json_at("balance")
      == `{"entering":1200,"taken":654,"lost":146,"flowing_out":400}`

    expect town.get("{round}/pumping").json_at("pumping")
      == `[{"trader":"town","site":"mouth","allowance":300,"bought":50,"sold":0,"pump":350}]`
    pumping = planner.get("{round}/pumping")
    expect List.filled_by(4, at => pumping.int_at("pumping.{at}.pump")).sorted()
      == [44, 100, 160, 350]

    // That's halfway between the 112.00 that was asked and the 200.00 that was bid.
    bill = town.get("{round}/bills")
    expect bill.int_at("bills.size") == 1 and bill.json_at("bills.0.due") == "156.00"
    expect bill.json_at("bills.0.trades.0").replace(purchase, "P").replace(sale, "S")
      == `{"offer":"P","side":"buy","price":4.00,"other_offer":"S","other_site":"dam",`
        + `"released":56,"delivered":50,"amount":156.00,"levy":0.00}`
    expect orchard.get("{round}/bills").json_at("bills.0.due") == "-156.00"
    expect farm.get("{round}/bills").json_at("bills.0.due") == "0.00"

    expect town.get("{round}/offers/{purchase}/refusals").text_at("refusals.0.explanation")
      == "lower, from weir to mouth, would rise above its capacity of 750."
    for reader in [orchard, planner] {
      refused = reader.get("{round}/offers/{sale}/refusals")
      expect refused.int_at("refusals.size") == 2
      expect refused.text_at("refusals.1.other_offer") == low_bid
      expect refused.text_at("refusals.1.channel") == "canal"
      expect refused.text_at("refusals.1.reason") == "seepage"
    }

    expect town.get("{round}/offers/{sale}/refusals").status() == 404
  })
}

test "a trader who both buys and sells is billed for the difference, and pumps it" {
  with_valley(Cast { planner, orchard, mill, town, .. } => {
    _ = offer(town, "sell", 30, "1")
    _ = offer(mill, "buy", 30, "2")
    _ = offer(mill, "sell", 18, "2.01")
    _ = offer(orchard, "buy", 20, "1.85")
    close(planner)

    bill = mill.get("{round}/bills")
    expect ["charges", "credits", "due"].map(name => bill.json_at("bills.0.{name}"))
      == ["45.00", "36.59", "8.41"]
    expect mill.get("{round}/pumping").json_at("pumping")
      == `[{"trader":"mill","site":"weir","allowance":100,"bought":30,"sold":18,"pump":112}]`
  })
}

test "the most water at the highest price is cleared, saved and billed to the cent" {
  with_cast(Cast { planner, farm, town, .. } => {
    sand_json = `
      {
        "sites": [{"name": "dam", "inflow": 1000000000}, {"name": "mouth"}],
        "channels": [{"name": "sand", "from": "dam", "to": "mouth", "capacity": 1000000000,
                      "protected_flow": 0, "seepage_percent": 99.99}],
        "allowances": [{"trader": "farm", "site": "mouth", "units": 100000},
                       {"trader": "town", "site": "dam", "units": 0}]
      }
      `
    open_round(planner, as_written(sand_json))
    _ = offer(farm, "sell", 100_000, "999999.99")
    for _ in 0..4 { _ = offer(town, "buy", 1_000_000_000, "1000000") }
    close(planner)

    kill()
    start([])
    expect town.get("{round}/pumping").int_at("pumping.0.pump") == 1_000_000_000
    expect farm.get("{round}/pumping").int_at("pumping.0.pump") == 0
    expect town.get("{round}/bills").json_at("bills.0.due") == "500049999999500.00"
  })
}

test "the earlier of two equal bids gets the water above a protected flow" {
  with_valley(Cast { planner, mill, town, .. } => {
    _ = offer(town, "sell", 300, "1")
    earlier = offer(mill, "buy", 80, "3").text_at("id")
    kill()
    start([])
    later = offer(mill, "buy", 80, "3").text_at("id")
    close(planner)

    expect mill.get("{round}/offers/{earlier}/refusals").int_at("refusals.size") == 0
    expect mill.get("{round}/offers/{later}/refusals").text_at("refusals.0.explanation")
      == "lower, from weir to mouth, would fall below its protected flow of 620."
  })
}

test "there are no results before closing, and without offers the plan stands" {
  with_valley(Cast { planner, .. } => {
    for name in ["releases", "pumping", "bills"] {
      expect planner.get("{round}/{name}").text_at("error") == "not_closed"
      expect planner.get("/rounds/{next_week}/{name}").status() == 404
    }

    close(planner)
    expect planner.get("{round}/releases").body == planner.get(round).json_at("planned")
  })
}

test "an offer or a withdrawal that races with closing counts just if it was acknowledged" {
  with_valley(Cast { planner, mill, town, .. } => {
    _ = offer(mill, "sell", 100, "1")
    first = offer(town, "buy", 10, "3").text_at("id")
    statuses = simulate(only: [], () => tasks.map_index(3, racer => match racer {
      0 => start_closing(planner).status()
      1 => withdraw(town, first).status()
      else => offer(town, "buy", 20, "3").status()
    }))

    expect statuses is [202, 204 | 409, 201 | 409]
    wait_for_closing(town)
    expected = (if statuses[1] == 204 { 0 } else { 10 }) + (if statuses[2] == 201 { 20 } else { 0 })
    expect town.get("{round}/pumping").int_at("pumping.0.bought") == expected
  })
}

test "whatever fails, an acknowledged closing is finished, and bills each trade once" {
  set_time_limit(5m)
  with_valley(Cast { planner, mill, town, .. } => {
    _ = offer(mill, "sell", 100, "1")
    _ = offer(town, "buy", 10, "3")
    retrying = planner.with_header("idempotency-key", "close")
    reply = simulate(() => {
      sent = start_closing(retrying)
      wait(2s)
      sent
    })

    if reply.end is not :status(202) { expect start_closing(retrying).status() == 202 }
    wait_for_closing(town)
    expect town.get("{round}/bills").json_at("bills.0.due") == "20.00"

    bills = planner.get("{round}/bills").body
    power_loss()
    start([])
    expect planner.get("{round}/bills").body == bills
  })
}

test "a closing is finished even if the disk fails for a week" {
  with_valley(Cast { planner, town, .. } => {
    set_disk_fault(:error_after(1))  // The request is saved, but the results can't be.
    expect start_closing(planner).status() == 202
    wait(168h)
    expect town.get(round).text_at("status") == "closing"

    set_disk_fault(:ok)
    expect becomes_true(24h, () => town.get(round).text_at("status") == "closed")
  })
}

// A scene has no limit on memory. So a store that takes only small changes stands in for a machine
// that's too small for the round.
fn cramped_main() {
  with saved_state.Store = database.open(saved_state.Options { max_change_bytes: 1024 }) {
    http_config = http.Config { staff_role: planner_role }
    http.serve(
      "127.0.0.1",
      scenarios.port,
      http_config,
      sign_in,
      http.coded_errors,
      add_routes,
      store: database.upkeep(),
    )
  }
}

fn main_or_cramped() -> u8 {
  if Env.get("CRAMPED") != "yes" { return main() }
  cramped_main() catch _ { return 1 }
  0
}

test "a closing that has failed for weeks is finished once the server has room for it" {
  scenarios.run(main_or_cramped, settings: planner_settings, () => {
    Cast { planner, mill, town, .. } = join_cast()
    open_round(planner, valley())
    for _ in 0..4 {
      _ = offer(mill, "sell", 10, "1")
      _ = offer(town, "buy", 10, "3")
    }

    start(["CRAMPED=yes"])
    expect start_closing(planner).status() == 202
    wait(3 * 168h)
    expect town.get(round).text_at("status") == "closing"

    start(["CRAMPED=no"])
    wait_for_closing(town)
    expect town.get("{round}/bills").json_at("bills.0.due") == "80.00"
  })
}

// The next tests are about the levy.
fn levied(levy: Price) -> Plan { Plan { ..example(), levy } }

test "a preview and a round show the plan's levy, which is 0.00 if it's left out" {
  (entered, shown) = each(
    (with_field(example_json, "levy", "0.25"), "0.25"),
    (with_field(example_json, "levy", "0"), "0.00"),
    (with_field(example_json, "levy", "1000000"), "1000000.00"),
    (as_written(example_json), "0.00"),
  )

  with_cast(Cast { planner, dairy, .. } => {
    expect preview(planner, entered).json_at("levy") == shown
    open_round(planner, entered)
    expect [planner, dairy].all(member => member.get(round).json_at("levy") == shown)
  })
}

fn total_levy_seen(member: TestClient) -> Text { member.get("{round}/bills").json_at("total_levy") }

test "the buyer pays the levy on top of the amount, and the seller pays none" {
  with_cast(cast => {
    Cast { planner, farm, town, dairy, .. } = cast
    open_example(cast, levied(0.25))
    close(planner)
    expect [planner, town, farm, dairy].map(total_levy_seen) == ["22.50", "22.50", "0.00", "0.00"]
    expect billed(town) == ["280.00 + 22.50 - 0.00 = 302.50", "90 from 100 for 280.00 + 22.50"]
    expect billed(farm) == ["0.00 + 0.00 - 280.00 = -280.00", "90 from 100 for 280.00 + 0.00"]
  })
}

test "the exchange takes nothing if the plan gives no levy" {
  with_cast(cast => {
    open_example(cast, as_written(example_json))
    close(cast.planner)
    expect billed(cast.town)[0] == "280.00 + 0.00 - 0.00 = 280.00"
    expect total_levy_seen(cast.planner) == "0.00"
  })
}

test "a levy changes no schedule or refusal, and nothing that the seller is paid" {
  entered = levied(each(0, 0.25, 1_000_000))
  with_cast(cast => {
    Cast { planner, farm, town, .. } = cast
    open_example(cast, entered)
    close(planner)

    releases = town.get("{round}/releases")
    expect releases.int_at("channels.0.release") == 1100
    expect releases.json_at("balance")
      == `{"entering":1200,"taken":490,"lost":110,"flowing_out":600}`
    expect [farm, town].map(it => it.get("{round}/pumping").int_at("pumping.0.pump")) == [100, 390]

    bid = town.get("{round}/offers").text_at("offers.0.id")
    refused = town.get("{round}/offers/{bid}/refusals")
    expect refused.int_at("refusals.size") == 1
    expect refused.text_at("refusals.0.explanation")
      == "gorge, from dam to mouth, would rise above its capacity of 1100."
    expect billed(farm) == ["0.00 + 0.00 - 280.00 = -280.00", "90 from 100 for 280.00 + 0.00"]
  })
}

test "the levy is on the units delivered, even if fewer were given up" {
  with_cast(Cast { planner, farm, town, .. } => {
    open_round(planner, levied(0.10))
    _ = offer(town, "sell", 100, "1.00")
    _ = offer(farm, "buy", 50, "3.00")
    close(planner)
    expect billed(farm) == ["97.50 + 5.00 - 0.00 = 102.50", "50 from 45 for 97.50 + 5.00"]
    expect billed(town) == ["0.00 + 0.00 - 97.50 = -97.50", "50 from 45 for 97.50 + 0.00"]
  })
}

test "a bill's levy is the sum over its trades" {
  with_cast(Cast { planner, farm, orchard, town, dairy, .. } => {
    var entered = levied(0.15)
    entered.allowances.push(Allowance { trader: "orchard", site: "dam", units: 100 })
    entered.allowances.push(Allowance { trader: "dairy", site: "dam", units: 0 })
    open_round(planner, entered)
    _ = offer(farm, "sell", 60, "1.00")
    _ = offer(orchard, "sell", 100, "2.00")
    _ = offer(town, "buy", 90, "5.00")
    _ = offer(dairy, "buy", 25, "3.00")
    close(planner)

    expect billed(town) == [
      "295.00 + 13.50 - 0.00 = 308.50",
      "54 from 60 for 165.00 + 8.10",
      "36 from 40 for 130.00 + 5.40",
    ]

    expect billed(dairy) == ["62.50 + 3.75 - 0.00 = 66.25", "25 from 25 for 62.50 + 3.75"]
    expect billed(farm)[0] == "0.00 + 0.00 - 165.00 = -165.00"
    expect billed(orchard)[0] == "0.00 + 0.00 - 192.50 = -192.50"
    expect [planner, town, dairy].map(total_levy_seen) == ["17.25", "13.50", "3.75"]
  })
}

test "the levy on the most water is billed to the cent" {
  with_cast(Cast { planner, farm, town, .. } => {
    open_round(planner, Plan {
      levy: 400_000.01,
      sites: [PlannedSite { name: "lake", inflow: 1_000_000_000 }],
      channels: [],
      allowances: [
        Allowance { trader: "farm", site: "lake", units: 1_000_000_000 },
        Allowance { trader: "town", site: "lake", units: 0 },
      ],
    })

    _ = offer(farm, "sell", 1_000_000_000, "0.00")
    _ = offer(town, "buy", 1_000_000_000, "1000000.00")
    close(planner)
    expect billed(town) == [
      "500000000000000.00 + 400000010000000.00 - 0.00 = 900000010000000.00",
      "1000000000 from 1000000000 for 500000000000000.00 + 400000010000000.00",
    ]

    expect total_levy_seen(planner) == "400000010000000.00"
  })
}

// Each spring's buyer can have all of its water, for which the farm at the lake gives up a 200th.
fn lake_and_springs(springs: [Name], levy: Price) -> Plan {
  Plan {
    levy,
    sites: [PlannedSite { name: "lake", inflow: max_units }]
      + springs.map(name => PlannedSite { name, inflow: max_units }),
    channels: springs.map(name => PlannedChannel {
      name,
      from: name,
      to: "lake",
      capacity: max_units,
      protected_flow: 0,
      seepage_percent: 99.5,
    }),
    allowances: [Allowance { trader: "farm", site: "lake", units: max_units }]
      + springs.map(name => Allowance { trader: name, site: name, units: 0 }),
  }
}

test "a seller who is owed more than a Money holds is billed to the cent" {
  set_time_limit(5m)
  (count, levy, credits, due, total_levy) = each(
    (185, Price(0), "92500000000000000.00", "500000000000000.00", "0.00"),
    (199, 0.01, "99500000000000000.00", "500000010000000.00", "1990000000.00"),
  )

  with_cast(Cast { planner, farm, .. } => {
    springs = List.filled_by(count, at => Name("spring{at}"))
    buyers = springs.map(name => sign_up(name))
    open_round(planner, lake_and_springs(springs, levy))
    _ = offer(farm, "sell", max_units, "0.00")
    for buyer in buyers { _ = offer(buyer, "buy", max_units, "1000000.00") }
    close(planner)

    owed = farm.get("{round}/bills")
    expect owed.json_at("bills.0.credits") == credits
      and owed.json_at("bills.0.due") == "-{credits}"
    expect buyers.all(buyer => buyer.get("{round}/bills").json_at("bills.0.due") == due)
    expect planner.get("{round}/bills").int_at("bills.size") == count + 1
    expect total_levy_seen(planner) == total_levy
  })
}

// The town's bid of 4.00 comes to 360.00 for its 90 units.
test "a levy that's raised after the bids are sealed takes nobody past their bid" {
  (levy, bill) = each(
    (Price(0.88), "280.00 + 79.20 - 0.00 = 359.20"),
    (0.89, "280.00 + 80.00 - 0.00 = 360.00"),
    (1_000_000, "280.00 + 80.00 - 0.00 = 360.00"),
  )

  with_cast(cast => {
    open_example(cast, as_written(example_json))
    expect revise(cast.planner, levied(levy)).status() == 200
    close(cast.planner)
    expect billed(cast.town)[0] == bill
  })
}

test "a trade at just the bid pays no levy, and the trader's others don't make up for it" {
  with_cast(Cast { planner, mill, town, .. } => {
    open_round(planner, Plan { ..valley(), levy: 0.25 })
    _ = offer(town, "sell", 10, "1")
    _ = offer(town, "sell", 20, "2")
    _ = offer(mill, "buy", 30, "2")
    close(planner)
    expect billed(mill) == [
      "55.00 + 2.50 - 0.00 = 57.50",
      "10 from 10 for 15.00 + 2.50",
      "20 from 20 for 40.00 + 0.00",
    ]
  })
}

test "a revision changes the levy, unless it isn't a price" {
  with_cast(cast => {
    Cast { planner, farm, town, .. } = cast
    open_example(cast, levied(0.25))
    revised = revise(planner, levied(0.50))
    expect revised.int_at("revision") == 1 and revised.json_at("levy") == "0.50"
    expect [farm, town].map(it => it.get("{round}/offers").int_at("offers.0.units")) == [200, 150]

    for written in ["-0.01", "0.005", "1000000.01", "null", "true", `"free"`] {
      entered = with_field(example_json, "levy", written)
      for refused in [
        revise(planner, entered),
        preview(planner, entered),
        try_opening(planner, entered, next_week),
      ] {
        expect refused.status() == 400 and refused.text_at("field") == "plan.levy"
      }
    }

    expect planner.get(round).body == revised.body
    close(planner)
    for has_restarted in [false, true] {
      if has_restarted { start([]) }
      shown = town.get(round)
      expect shown.int_at("revision") == 1 and shown.json_at("levy") == "0.50"
      expect billed(town) == ["280.00 + 45.00 - 0.00 = 325.00", "90 from 100 for 280.00 + 45.00"]
      expect total_levy_seen(planner) == "45.00"
    }
  })
}

test "a revision that leaves out the levy sets it to 0.00" {
  with_cast(cast => {
    Cast { planner, town, .. } = cast
    open_example(cast, levied(0.25))
    expect revise(planner, as_written(example_json)).status() == 200
    expect town.get(round).json_at("levy") == "0.00"
    close(planner)
    expect billed(town)[0] == "280.00 + 0.00 - 0.00 = 280.00"
  })
}

test "of levies that race with closing, the bills have the last one that was accepted" {
  with_cast(cast => {
    Cast { planner, town, .. } = cast
    open_example(cast, levied(0.25))
    replies = simulate(only: [], () => tasks.map_index(3, racer => match racer {
      0 => start_closing(planner)
      1 => revise(planner, levied(0.50))
      else => revise(planner, levied(0.10))
    }))

    expect replies.map(reply => reply.status()) is [202, 200 | 409, 200 | 409]
    wait_for_closing(town)
    accepted = replies.filter(reply => reply.status() == 200)
    latest = accepted.max_by(reply => reply.int_at("revision"))?.json_at("levy") else "0.25"
    expect town.get(round).json_at("levy") == latest
    expect (latest[..], total_levy_seen(planner)[..]) is ("0.25", "22.50")
      | ("0.50", "45.00")
      | ("0.10", "9.00")
  })
}
