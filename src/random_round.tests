// Random rounds for the tests: a plan as the planner would enter it, and offers that fit it.
import random { Rng }
import ./holding { Holding, Money, Offer }
import ./market { Listing }
import ./plan { Allowance, Plan, PlannedChannel, PlannedSite }
import ./river { max_units, Percent }
import ./samples { new_holding }

// How large a round's numbers may be.
pub data Scale { units: Int = 30, least_cents: Int = 0, cents: Int = 11, seepages: List<Percent> }

// In these, limits are tight and prices often tie.
pub const watertight = Scale { seepages: [0] }
pub const small = Scale { seepages: [0, 2.5, 10, 20, 50] }

// Here trades often just break even, and are larger than the 50 sizes that are tried.
pub const thin = Scale { units: 1000, least_cents: 98, cents: 100, seepages: [0, 1, 2] }

// This goes up to the limits on units, prices and seepage.
pub const huge = Scale {
  units: max_units,
  cents: 100_000_000,
  seepages: [0, 0.01, 10, 37.37, 60, 90, 99, 99.99],
}

// The listings are the holdings' offers, in the order that they were sealed.
pub data RandomRound { plan: Plan, holdings: List<Holding>, listings: List<Listing> }

const site_count = 5
const trader_count = 8

pub fn RandomRound.new(seed: u64, scale: Scale) -> RandomRound {
  var rng = random.new(seed)
  var plan = dry_river(edit rng, scale)
  var holdings = share_out_water(edit rng, scale, edit plan)
  listings = seal_offers(edit rng, scale, edit holdings)
  RandomRound { plan, holdings, listings }
}

// A plan that asks to be rationed. Its entitlements are often more than the river can meet, and now
// and then the river floods, or is short with nothing granted.
pub fn random_drought(seed: u64, scale: Scale) -> Plan {
  var plan = RandomRound(seed, scale).plan, rng = random.new(seed)
  plan.ration = true
  rng.shuffle(edit plan.allowances)

  priorities = [1, 9, rng.between(1, 9)]
  common = up_to(edit rng, min(5 * scale.units, max_units))
  for edit allowance in plan.allowances {
    allowance.priority = priorities[rng.below(priorities.size)]
    more = allowance.units + up_to(edit rng, 3 * scale.units)
    allowance.units = if rng.chance(0.3) { common } else { min(more, max_units) }
  }

  edit site = plan.sites[rng.below(plan.sites.size)]
  site.inflow = (site.inflow + rng.between(-3 * scale.units, scale.units)).clamp(0, max_units)
  if rng.chance(0.1) and not plan.channels.is_empty() {
    plan.channels[0].capacity -= up_to(edit rng, plan.channels[0].capacity / 4)
  }

  plan
}

// Each channel runs to a site with a higher number, and there are tributaries and forks.
fn dry_river(edit rng: Rng, scale: Scale) -> Plan {
  var numbers = List.filled_by(rng.between(1, site_count), at => at)
  rng.shuffle(edit numbers)

  var channels = List<PlannedChannel>()
  for at in 1..numbers.size {
    other = numbers[rng.below(at)]
    channels.push(PlannedChannel {
      name: "channel {at}",
      from: "{min(numbers[at], other)}",
      to: "{max(numbers[at], other)}",
      capacity: 0,
      protected_flow: 0,
      seepage_percent: scale.seepages[rng.below(scale.seepages.size)],
    })
  }

  rng.shuffle(edit channels)
  Plan { sites: numbers.map(number => PlannedSite { name: "{number}" }), channels, allowances: [] }
}

// Goes down the river, and gives each site's water to its traders and then to its channels.
fn share_out_water(edit rng: Rng, scale: Scale, edit plan: Plan) -> List<Holding> {
  homes = List.filled_by(trader_count, _ => rng.below(plan.sites.size))
  var holdings = List<Holding>(), arriving = Map<Text, Int>()
  for number in 0..plan.sites.size {
    name = "{number}"
    at = plan.sites.find_where(site => site.name == name) else panic("the sites are numbered")
    plan.sites[at].inflow = min(3 * scale.units + up_to(edit rng, 5 * scale.units), max_units)
    var left = plan.sites[at].inflow + (arriving.get(name) else 0)

    for trader, home in homes {
      if home != at { continue }
      units = up_to(edit rng, min(min(left, 3 * scale.units), max_units))
      plan.allowances.push(Allowance { trader: "trader {trader}", site: name, units })
      holdings.push(new_holding("trader {trader}", at, units))
      left -= units
    }

    last = plan.channels.find_last_where(channel => channel.from == name)
    for position, edit channel in plan.channels {
      if channel.from != name { continue }
      if position != last or left > max_units or rng.chance(0.5) {
        channel.diversion = up_to(edit rng, min(min(left, 2 * scale.units), max_units))
      }

      flow = channel.diversion else left
      tail = flow * (10_000 - channel.seepage_percent.units) / 10_000
      channel.capacity = min(flow + up_to(edit rng, scale.units * 2 / 3), max_units)
      channel.protected_flow = tail - up_to(edit rng, min(tail, scale.units))
      arriving.get_or_insert(channel.to, 0) += tail
      left -= flow
    }
  }

  holdings
}

fn seal_offers(edit rng: Rng, scale: Scale, edit holdings: [Holding]) -> List<Listing> {
  var listings = List<Listing>()
  for number in 0..rng.below(20) {
    offer = Offer {
      id: number.zero_pad(2),
      side: if rng.chance(0.5) { :buy } else { :sell },
      units: 1 + up_to(edit rng, scale.units - 1),
      price: Money.units(scale.least_cents + up_to(edit rng, scale.cents - scale.least_cents)),
    }

    edit held = holdings[rng.below(holdings.size)]
    held.seal(offer) catch _ { continue }
    listings.push(Listing { offer, site: held.grant.site })
  }

  listings
}

// Leans toward both ends of the range.
fn up_to(edit rng: Rng, most: Int) -> Int {
  match rng.below(8) {
    0 => most
    1 => rng.between(0, min(most, 3))
    else => rng.between(0, most)
  }
}
