import error
import ./plan { Allowance, Plan }
import ./samples { canal, dam, drought, gorge, lower, valley, weir }

// Each allowance's grant and what limits it, or else the code and the field of the plan's refusal.
fn outcome(entered: Plan) -> Text {
  allotted = entered.allot() catch e { return "{e.code} {error.field_of(e).trim_prefix("plan.")}" }
  allotted.holdings.map(describe).join(", ")
}

fn describe(held: Holding) -> Text {
  match held.cut?.limited_by {
    none => "{held.allowance}"
    some(:site(name)) => "{held.allowance} at {name}"
    some(:channel(name)) => "{held.allowance} in {name}"
  }
}

test "a priority shares a cut by its entitlements, and the earlier of equals gets the odd unit" {
  expect outcome(drought()) == "200, 100, 300"
  expect outcome(drought(889)) == "0 in gorge, 0 in gorge, 300"

  var entered = drought(989)
  expect outcome(entered) == "67 in gorge, 33 in gorge, 300"
  expect entered.allot().planned.channels[0].flow == 889
  entered.allowances.swap(0, 1)
  expect outcome(entered) == "34 in gorge, 66 in gorge, 300"
}

test "an earlier priority is served first, wherever it is on the river" {
  var entered = drought(1000)
  entered.allowances[2].units = 850
  expect outcome(entered) == "37 at mouth, 18 at mouth, 850"
  entered.allowances[2].priority = 3
  expect outcome(entered) == "74 in gorge, 37 in gorge, 800 at mouth"
}

test "nobody is granted more than a channel can bring, and a flood is still refused" {
  var entered = drought()
  entered.allowances[2].units = 1050
  expect outcome(entered) == "67 at mouth, 33 at mouth, 990 at mouth"
  expect entered.allot().planned.channels[0].flow == 1100
  entered.sites[dam].inflow = 1500
  expect outcome(entered) == "capacity channels[0]"
}

test "a plan is refused if it isn't rationed, or if granting nothing doesn't help" {
  expect outcome(Plan { ..drought(989), ration: false }) == "protected_flow channels[0]"
  expect outcome(drought(888)) == "protected_flow channels[0]"

  var narrow = drought()
  narrow.channels[0].capacity = 888
  expect outcome(narrow) == "protected_flow channels[0]"
}

test "a diversion is never cut, and those beyond it share just what it brings" {
  var entered = Plan { ..valley(), ration: true }
  entered.allowances[2].units = 500
  expect outcome(entered) == "100, 100, 160 at fields, 300"

  entered.channels[lower].protected_flow = 890
  entered.channels[lower].capacity = 890
  expect outcome(entered) == "0 in lower, 0 in lower, 160 at fields, 300"

  entered.channels[canal].diversion = 1091
  expect outcome(entered) == "short_of_water sites[{weir}]"
}

test "an allowance goes on after one downstream has stopped, if its unit would only have seeped" {
  var entered = drought(1099)
  entered.channels[0].seepage_percent = 99
  entered.channels[0].protected_flow = 0
  expect outcome(entered) == "66 at mouth, 33 at mouth, 10 at mouth"
}

test "the most traders share the most water to the unit" {
  var entered = drought(max_units)
  entered.allowances =
    List.filled_by(500, at => Allowance { trader: "trader {at}", site: "dam", units: max_units })

  entered.channels[0].capacity = max_units
  for (protected_flow, first) in [(450_000_000, 1_000_000), (449_999_999, 1_000_001)] {
    entered.channels[0].protected_flow = protected_flow
    expect entered.allot().holdings.map(held => Int(held.allowance))
      == [first] + List.filled(499, 1_000_000)
  }
}
