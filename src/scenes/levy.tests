// Setting a levy, and what it adds to the bills.
import tasks
import server/scenarios { TestClient, start }
import ../holding { Price }
import ../plan { Allowance, Plan, PlannedSite }
import ../samples { example, example_json, valley }
import ./helpers {
  as_written, billed, Cast, close, next_week, offer, open_example, open_round, preview, revise,
  round, start_closing, try_opening, wait_for_closing, with_cast, with_field,
}

with scenarios

// The next tests are about the levy.
fn levied(levy: Price) -> Plan { Plan { ..example(), levy } }

test "a preview and a round show the plan's levy, which is 0.00 if it's left out" {
  (entered, shown) = each(
    (with_field(example_json, "levy", "0.25"), "0.25"),
    (with_field(example_json, "levy", "0"), "0.00"),
    (with_field(example_json, "levy", "1000000"), "1000000.00"),
    (as_written(example_json), "0.00"),
  )

  with_cast(Cast { planner, dairy, .. } => {
    expect preview(planner, entered).json_at("levy") == shown
    open_round(planner, entered)
    expect [planner, dairy].all(member => member.get(round).json_at("levy") == shown)
  })
}

fn total_levy_seen(member: TestClient) -> Text { member.get("{round}/bills").json_at("total_levy") }

test "the buyer pays the levy on top of the amount, and the seller pays none" {
  with_cast(cast => {
    Cast { planner, farm, town, dairy, .. } = cast
    open_example(cast, levied(0.25))
    close(planner)
    expect [planner, town, farm, dairy].map(total_levy_seen) == ["22.50", "22.50", "0.00", "0.00"]
    expect billed(town) == ["280.00 + 22.50 - 0.00 = 302.50", "90 from 100 for 280.00 + 22.50"]
    expect billed(farm) == ["0.00 + 0.00 - 280.00 = -280.00", "90 from 100 for 280.00 + 0.00"]
  })
}

test "the exchange takes nothing if the plan gives no levy" {
  with_cast(cast => {
    open_example(cast, as_written(example_json))
    close(cast.planner)
    expect billed(cast.town)[0] == "280.00 + 0.00 - 0.00 = 280.00"
    expect total_levy_seen(cast.planner) == "0.00"
  })
}

test "a levy changes no schedule or refusal, and nothing that the seller is paid" {
  entered = levied(each(0, 0.25, 1_000_000))
  with_cast(cast => {
    Cast { planner, farm, town, .. } = cast
    open_example(cast, entered)
    close(planner)

    releases = town.get("{round}/releases")
    expect releases.int_at("channels.0.release") == 1100
    expect releases.json_at("balance")
      == `{"entering":1200,"taken":490,"lost":110,"flowing_out":600}`
    expect [farm, town].map(it => it.get("{round}/pumping").int_at("pumping.0.pump")) == [100, 390]

    bid = town.get("{round}/offers").text_at("offers.0.id")
    refused = town.get("{round}/offers/{bid}/refusals")
    expect refused.int_at("refusals.size") == 1
    expect refused.text_at("refusals.0.explanation")
      == "gorge, from dam to mouth, would rise above its capacity of 1100."
    expect billed(farm) == ["0.00 + 0.00 - 280.00 = -280.00", "90 from 100 for 280.00 + 0.00"]
  })
}

test "the levy is on the units delivered, even if fewer were given up" {
  with_cast(Cast { planner, farm, town, .. } => {
    open_round(planner, levied(0.10))
    _ = offer(town, "sell", 100, "1.00")
    _ = offer(farm, "buy", 50, "3.00")
    close(planner)
    expect billed(farm) == ["97.50 + 5.00 - 0.00 = 102.50", "50 from 45 for 97.50 + 5.00"]
    expect billed(town) == ["0.00 + 0.00 - 97.50 = -97.50", "50 from 45 for 97.50 + 0.00"]
  })
}

test "a bill's levy is the sum over its trades" {
  with_cast(Cast { planner, farm, orchard, town, dairy, .. } => {
    var entered = levied(0.15)
    entered.allowances.push(Allowance { trader: "orchard", site: "dam", units: 100 })
    entered.allowances.push(Allowance { trader: "dairy", site: "dam", units: 0 })
    open_round(planner, entered)
    _ = offer(farm, "sell", 60, "1.00")
    _ = offer(orchard, "sell", 100, "2.00")
    _ = offer(town, "buy", 90, "5.00")
    _ = offer(dairy, "buy", 25, "3.00")
    close(planner)

    expect billed(town) == [
      "295.00 + 13.50 - 0.00 = 308.50",
      "54 from 60 for 165.00 + 8.10",
      "36 from 40 for 130.00 + 5.40",
    ]

    expect billed(dairy) == ["62.50 + 3.75 - 0.00 = 66.25", "25 from 25 for 62.50 + 3.75"]
    expect billed(farm)[0] == "0.00 + 0.00 - 165.00 = -165.00"
    expect billed(orchard)[0] == "0.00 + 0.00 - 192.50 = -192.50"
    expect [planner, town, dairy].map(total_levy_seen) == ["17.25", "13.50", "3.75"]
  })
}

test "the levy on the most water is billed to the cent" {
  with_cast(Cast { planner, farm, town, .. } => {
    open_round(planner, Plan {
      levy: 400_000.01,
      sites: [PlannedSite { name: "lake", inflow: 1_000_000_000 }],
      channels: [],
      allowances: [
        Allowance { trader: "farm", site: "lake", units: 1_000_000_000 },
        Allowance { trader: "town", site: "lake", units: 0 },
      ],
    })

    _ = offer(farm, "sell", 1_000_000_000, "0.00")
    _ = offer(town, "buy", 1_000_000_000, "1000000.00")
    close(planner)
    expect billed(town) == [
      "500000000000000.00 + 400000010000000.00 - 0.00 = 900000010000000.00",
      "1000000000 from 1000000000 for 500000000000000.00 + 400000010000000.00",
    ]

    expect total_levy_seen(planner) == "400000010000000.00"
  })
}

// The town's bid of 4.00 comes to 360.00 for its 90 units.
test "a levy that's raised after the bids are sealed takes nobody past their bid" {
  (levy, bill) = each(
    (Price(0.88), "280.00 + 79.20 - 0.00 = 359.20"),
    (0.89, "280.00 + 80.00 - 0.00 = 360.00"),
    (1_000_000, "280.00 + 80.00 - 0.00 = 360.00"),
  )

  with_cast(cast => {
    open_example(cast, as_written(example_json))
    expect revise(cast.planner, levied(levy)).status() == 200
    close(cast.planner)
    expect billed(cast.town)[0] == bill
  })
}

test "a trade at just the bid pays no levy, and the trader's others don't make up for it" {
  with_cast(Cast { planner, mill, town, .. } => {
    open_round(planner, Plan { ..valley(), levy: 0.25 })
    _ = offer(town, "sell", 10, "1")
    _ = offer(town, "sell", 20, "2")
    _ = offer(mill, "buy", 30, "2")
    close(planner)
    expect billed(mill) == [
      "55.00 + 2.50 - 0.00 = 57.50",
      "10 from 10 for 15.00 + 2.50",
      "20 from 20 for 40.00 + 0.00",
    ]
  })
}

test "a revision changes the levy, unless it isn't a price" {
  with_cast(cast => {
    Cast { planner, farm, town, .. } = cast
    open_example(cast, levied(0.25))
    revised = revise(planner, levied(0.50))
    expect revised.int_at("revision") == 1 and revised.json_at("levy") == "0.50"
    expect [farm, town].map(it => it.get("{round}/offers").int_at("offers.0.units")) == [200, 150]

    for written in ["-0.01", "0.005", "1000000.01", "null", "true", `"free"`] {
      entered = with_field(example_json, "levy", written)
      for refused in [
        revise(planner, entered),
        preview(planner, entered),
        try_opening(planner, entered, next_week),
      ] {
        expect refused.status() == 400 and refused.text_at("field") == "plan.levy"
      }
    }

    expect planner.get(round).body == revised.body
    close(planner)
    for has_restarted in [false, true] {
      if has_restarted { start([]) }
      shown = town.get(round)
      expect shown.int_at("revision") == 1 and shown.json_at("levy") == "0.50"
      expect billed(town) == ["280.00 + 45.00 - 0.00 = 325.00", "90 from 100 for 280.00 + 45.00"]
      expect total_levy_seen(planner) == "45.00"
    }
  })
}

test "a revision that leaves out the levy sets it to 0.00" {
  with_cast(cast => {
    Cast { planner, town, .. } = cast
    open_example(cast, levied(0.25))
    expect revise(planner, as_written(example_json)).status() == 200
    expect town.get(round).json_at("levy") == "0.00"
    close(planner)
    expect billed(town)[0] == "280.00 + 0.00 - 0.00 = 280.00"
  })
}

test "of levies that race with closing, the bills have the last one that was accepted" {
  with_cast(cast => {
    Cast { planner, town, .. } = cast
    open_example(cast, levied(0.25))
    replies = simulate(only: [], () => tasks.map_index(3, racer => match racer {
      0 => start_closing(planner)
      1 => revise(planner, levied(0.50))
      else => revise(planner, levied(0.10))
    }))

    expect replies.map(reply => reply.status()) is [202, 200 | 409, 200 | 409]
    wait_for_closing(town)
    accepted = replies.filter(reply => reply.status() == 200)
    latest = accepted.max_by(reply => reply.int_at("revision"))?.json_at("levy") else "0.25"
    expect town.get(round).json_at("levy") == latest
    expect (latest[..], total_levy_seen(planner)[..]) is ("0.25", "22.50")
      | ("0.50", "45.00")
      | ("0.10", "9.00")
  })
}
