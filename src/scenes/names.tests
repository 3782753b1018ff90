// The members' names that a plan may give.
import server/scenarios
import ../main { with_server }
import ../plan { Allowance, Plan }
import ../samples { example, with_trader_renamed }
import ./helpers {
  billed, close, grants_in, log_in, offer, open_round, preview, revise, send_login, sign_up,
  try_opening,
}

with scenarios

// The rest of these tests are about the names that a plan may give.
const farm_name = "Farm @ Millbrook"

fn with_addresses() -> Plan {
  with_trader_renamed(with_trader_renamed(example(), "farm", farm_name), "town", "Ann@Example.com")
}

test "members with an @ in their names trade like any others" {
  with_server(() => {
    planner = log_in("planner")
    (farm, ann) = (sign_up(farm_name), sign_up("ann@example.com"))
    expect preview(planner, with_addresses()).status() == 200
    open_round(planner, with_addresses())
    expect offer(farm, "sell", 200, "2.00").status() == 201
    expect offer(ann, "buy", 150, "4.00").status() == 201
    expect revise(planner, with_addresses()).status() == 200
    close(planner)
    expect billed(ann) == ["280.00 + 0.00 - 0.00 = 280.00", "90 from 100 for 280.00 + 0.00"]
  })
}

test "a name with an @ has to be a member's, and has only one allowance" {
  with_server(() => {
    planner = log_in("planner")
    for name in [farm_name, "ann@example.com"] { _ = sign_up(name) }

    var entered = with_addresses()
    trader = each(Text("bob@example.com"), "ann@example.com")
    entered.allowances.push(Allowance { trader, site: "dam", units: 0 })
    refused = try_opening(planner, entered)
    expect refused.status() == 400 and refused.text_at("error") == "bad_plan"
    expect refused.text_at("field") == "plan.allowances[2].trader"
  })
}

test "a plan can name whoever has joined, and a member's name has at most 64 bytes" {
  with_server(() => {
    planner = log_in("planner")
    for name in [Text("@farm"), "farm@", "a@b@c", `"Ann" \ Bo`, "x".repeat(64), "É@.".repeat(16)] {
      _ = sign_up(name)
      var entered = example()
      entered.allowances = [Allowance { trader: name, site: "dam", units: 200 }]
      expect grants_in(preview(planner, entered)) == "{name} 200"
    }

    expect send_login("/join", "x".repeat(65)).status() == 400
  })
}
