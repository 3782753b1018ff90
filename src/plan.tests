import random
import ./model { Model }
import ./random_round { huge, RandomRound, small }
import ./river { Balance, max_units }
import ./samples { valley }

test "water runs down from the sources, whatever order the channels are listed in" {
  flowing = valley().allot().planned
  expect flowing.channels.map(channel => Int(channel.flow)) == [700, 1000, 100, 200]
  expect flowing.balance() == Balance { entering: 1200, taken: 660, lost: 140, flowing_out: 400 }
}

test "a river may be a single site" {
  lake = Plan { sites: [PlannedSite { name: "lake", inflow: 5 }], channels: [], allowances: [] }
  expect lake.allot().planned.balance().flowing_out == 5
}

test "the rest flows out of a site that only has diversions" {
  var plan = valley()
  plan.channels[0].diversion = 650
  expect plan.allot().planned.sites.map(site => Int(site.outflow)) == [0, 0, 50, 0, 350]
}

// Returns the code and the field that the valley is refused with, after a change.
fn refusal(change: fn(edit Plan)) -> Text {
  var plan = valley()
  change(edit plan)
  _ = plan.allot().planned catch e { return "{e.code} {error.field_of(e).trim_prefix("plan.")}" }
  "accepted"
}

test "names have to be unique and known" {
  expect refusal(plan => plan.sites[1].name = "dam") == "bad_plan sites[1].name"
  expect refusal(plan => plan.channels[2].name = "lower") == "bad_plan channels[2].name"
  expect refusal(plan => plan.channels[1].from = "moon") == "bad_plan channels[1].from"
  expect refusal(plan => plan.channels[1].to = "moon") == "bad_plan channels[1].to"
  expect refusal(plan => plan.allowances[3].site = "moon") == "bad_plan allowances[3].site"
}

test "there has to be exactly one route between two sites" {
  expect refusal(plan => plan.channels[0].to = "weir") == "bad_plan channels[0]"
  expect refusal(plan => plan.channels[3].to = "dam") == "bad_plan channels[3]"
  expect refusal(plan => plan.channels[3].to = "mouth") == "bad_plan channels[3]"
  expect refusal(plan => plan.channels.truncate(3)) == "bad_plan channels"
}

test "a fork has to say how its water is split" {
  expect refusal(plan => plan.channels[3].diversion = none) == "bad_plan channels[3].diversion"
}

test "the river has to be workable before any trade" {
  expect refusal(plan => plan.allowances[0].units = 1101) == "short_of_water sites[0]"
  expect refusal(plan => plan.allowances[2].units = 161) == "short_of_water sites[3]"
  expect refusal(plan => plan.allowances[1].units = 180) == "accepted"
  expect refusal(plan => plan.allowances[1].units = 181) == "protected_flow channels[0]"
  expect refusal(plan => plan.allowances[1].units = 50) == "accepted"
  expect refusal(plan => plan.allowances[1].units = 49) == "capacity channels[0]"
  expect refusal(plan => plan.sites[1].inflow = max_units) == "capacity channels[0]"
}

test "a plan is accepted just if its water works out, and flows as in the model" (seed: u64) {
  scale = each(small, huge)
  var plan = RandomRound(seed, scale).plan, rng = random.new(seed)
  expect plan.allot() succeeds

  // A little more or less water at one site often breaks a limit further down.
  edit site = plan.sites[rng.below(plan.sites.size)]
  site.inflow = (site.inflow + rng.between(-scale.units, scale.units)).clamp(0, max_units)
  flowing = plan.allot().planned catch e {
    expect e.status == 422 and not model.is_workable(plan)
    return
  }

  expect model.is_workable(plan)
  expect flowing.channels.map(channel => Int(channel.flow)) == Model(plan, []).flows()
}
