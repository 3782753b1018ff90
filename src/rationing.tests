import error
import random
import ./model { Model }
import ./plan { Allotment, Allowance, Plan }
import ./random_round { huge, random_drought, small, watertight }
import ./samples { canal, dam, drought, gorge, lower, valley, weir }

// Each allowance's grant and what limits it, or else the code and the field of the plan's refusal.
fn outcome(entered: Plan) -> Text {
  allotted = entered.allot() catch e { return "{e.code} {error.field_of(e).trim_prefix("plan.")}" }
  allotted.grants.map(describe).join(", ")
}

fn describe(given: Grant) -> Text {
  match given.cut?.limited_by {
    none => "{given.allowance}"
    some(:site(name)) => "{given.allowance} at {name}"
    some(:channel(name)) => "{given.allowance} in {name}"
  }
}

test "a priority shares a cut by its entitlements, and the earlier of equals gets the odd unit" {
  expect outcome(drought()) == "200, 100, 300"
  expect outcome(drought(889)) == "0 in gorge, 0 in gorge, 300"

  var entered = drought(989)
  expect outcome(entered) == "67 in gorge, 33 in gorge, 300"
  expect entered.allot().planned.channels[0].flow == 889
  entered.allowances.swap(0, 1)
  expect outcome(entered) == "34 in gorge, 66 in gorge, 300"
}

test "an earlier priority is served first, wherever it is on the river" {
  var entered = drought(1000)
  entered.allowances[2].units = 850
  expect outcome(entered) == "37 at mouth, 18 at mouth, 850"
  entered.allowances[2].priority = 3
  expect outcome(entered) == "74 in gorge, 37 in gorge, 800 at mouth"
}

test "nobody is granted more than a channel can bring, and a flood is still refused" {
  var entered = drought()
  entered.allowances[2].units = 1050
  expect outcome(entered) == "67 at mouth, 33 at mouth, 990 at mouth"
  expect entered.allot().planned.channels[0].flow == 1100
  entered.sites[dam].inflow = 1500
  expect outcome(entered) == "capacity channels[0]"
}

test "a plan is refused if it isn't rationed, or if granting nothing doesn't help" {
  expect outcome(Plan { ..drought(989), ration: false }) == "protected_flow channels[0]"
  expect outcome(drought(888)) == "protected_flow channels[0]"

  var narrow = drought()
  narrow.channels[0].capacity = 888
  expect outcome(narrow) == "protected_flow channels[0]"
}

test "a diversion is never cut, and those beyond it share just what it brings" {
  var entered = Plan { ..valley(), ration: true }
  entered.allowances[2].units = 500
  expect outcome(entered) == "100, 100, 160 at fields, 300"

  entered.channels[lower].protected_flow = 890
  entered.channels[lower].capacity = 890
  expect outcome(entered) == "0 in lower, 0 in lower, 160 at fields, 300"

  entered.channels[canal].diversion = 1091
  expect outcome(entered) == "short_of_water sites[{weir}]"
}

test "an allowance goes on after one downstream has stopped, if its unit would only have seeped" {
  var entered = drought(1099)
  entered.channels[0].seepage_percent = 99
  entered.channels[0].protected_flow = 0
  expect outcome(entered) == "66 at mouth, 33 at mouth, 10 at mouth"
}

test "the most traders share the most water to the unit" {
  var entered = drought(max_units)
  entered.allowances =
    List.filled_by(500, at => Allowance { trader: "trader {at}", site: "dam", units: max_units })

  entered.channels[0].capacity = max_units
  for (protected_flow, first) in [(450_000_000, 1_000_000), (449_999_999, 1_000_001)] {
    entered.channels[0].protected_flow = protected_flow
    expect entered.allot().grants.map(given => Int(given.allowance))
      == [first] + List.filled(499, 1_000_000)
  }
}

test "a plan is rationed as in the model, a unit at a time" (seed: u64) {
  entered = random_drought(seed, each(watertight, small))
  dry = model.with_nothing_granted(entered)
  if model.is_short(dry) {
    sites = List
      .filled_by(dry.sites.size, at => at)
      .filter(at => model.is_short_at(dry, :site(dry.sites[at].name)))
    channels = List
      .filled_by(dry.channels.size, at => at)
      .filter(at => model.is_short_at(dry, :channel(dry.channels[at].name)))
    expect sites.any(at => outcome(entered) == "short_of_water sites[{at}]")
      or channels.any(at => outcome(entered) == "protected_flow channels[{at}]")
    return
  }

  granted = model.ration(entered)
  if not model.is_workable(granted) {
    expect outcome(entered).starts_with("capacity ")
    return
  }

  Allotment { planned, grants } = entered.allot()
  expect planned.channels.map(channel => Int(channel.flow)) == Model(granted, []).flows()
  expect grants.map(given => given.allowance) == granted.allowances.map(it => it.units)
  for at, entitled in entered.allowances {
    if grants[at].allowance == entitled.units {
      expect grants[at].cut is none
      continue
    }

    limited_by = model.first_short_place(with_extra(granted, at, 1), entitled.site)
    expect grants[at].cut?.entitlement == entitled.units
    expect limited_by is not none and grants[at].cut?.limited_by == limited_by
  }
}

fn with_extra(take granted: Plan, at: Size, units: Int) -> Plan {
  granted.allowances[at].units += units
  granted
}

// The plan with what's granted in place of its entitlements, or none if it's refused.
fn as_granted(entered: Plan) -> Plan? {
  allotted = entered.allot() catch _ { return none }
  var granted = Plan { ..entered, ration: false }
  for at, given in allotted.grants { granted.allowances[at].units = given.allowance }
  granted
}

test "no allowance is cut while the river could spare it another unit" (seed: u64) {
  entered = random_drought(seed, each(small, huge))
  granted = as_granted(entered) else return
  expect model.is_workable(granted)
  for at, entitled in entered.allowances {
    expect granted.allowances[at].units <= entitled.units
    if granted.allowances[at].units < entitled.units {
      expect not model.is_workable(with_extra(granted, at, 1))
    }
  }
}

test "no entitlement of a later priority changes what's granted" (seed: u64) {
  scale = each(small, huge)
  entered = random_drought(seed, scale)
  var changed = copy entered, rng = random.new(seed)
  last_kept = rng.between(1, 8)
  for edit allowance in changed.allowances {
    if allowance.priority <= last_kept { continue }
    allowance.units = rng.between(0, min(9 * scale.units, max_units))
    allowance.priority = rng.between(last_kept + 1, 9)
    allowance.site = changed.sites[rng.below(changed.sites.size)].name
  }

  (before, after) = (as_granted(entered) else return, as_granted(changed) else return)
  expect before.allowances.filter(it => it.priority <= last_kept)
    == after.allowances.filter(it => it.priority <= last_kept)
}

// The model is too slow for numbers this large, whose fractions can differ by a part in 10^18. So
// this checks that nobody's last unit came after the one that someone else at their site was
// refused.
test "of a site's traders at one priority, none is served out of turn" (seed: u64) {
  entered = random_drought(seed, huge)
  granted = (as_granted(entered) else return).allowances
  for at, refused in entered.allowances {
    for other, served in entered.allowances {
      if (refused.site, refused.priority) != (served.site, served.priority) { continue }
      if granted[at].units == refused.units or granted[other].units == 0 { continue }
      expect ((granted[other].units - 1) * refused.units, other)
        < (granted[at].units * served.units, at)
    }
  }
}

test "fractions that differ by a part in 10^18 are told apart" {
  (larger, smaller) = (max_units, max_units - 1)
  var entered = Plan { ..drought(3), channels: [] }
  entered.sites.truncate(1)
  entered.allowances =
    [smaller, larger].map(units => Allowance { trader: "{units}", site: "dam", units })
  expect outcome(entered) == "1 at dam, 2 at dam"
}
