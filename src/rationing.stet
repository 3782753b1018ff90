// Sharing out a river that can't meet every allowance.
//
// The result is as if water were granted a unit at a time. Taking more never ends a shortage, so an
// allowance that has stopped stays stopped, and the next one to stop can be found by halving.
import ./grant { Cut, Entitlement, Grant, Place, Priority }
import ./river { Channel, max_units, Site, surviving, Units, Unworkable }

// A site and the channels that leave it, by their positions. `main` takes what the rest leave.
data Junction { site: Size, diverted: Int, outlets: List<Size>, main: Size? }

// A river before anything is granted. Its junctions are in order, upstream first.
pub type Basin { sites: List<Site>, channels: List<Channel>, junctions: List<Junction> }

// Only the channels with a diversion may have a flow. What the sites take is ignored.
pub fn Basin.new(
  take sites: List<Site>,
  take channels: List<Channel>,
  main_channels: Map<Size, Size>,
) -> Basin {
  junctions = river.upstream_first(sites.size, channels).map(site => {
    outlets = List.filled_by(channels.size, at => Size(at)).filter(at => channels[at].from == site)
    diverted = outlets.sum(at => Int(channels[at].flow))
    Junction { site, diverted, outlets, main: main_channels.get(site) }
  })

  Basin { sites, channels, junctions }
}

// The first place that's short, going downstream, if each site takes so much. Here a channel
// carries no more than its capacity, so nobody is granted water that could only reach them in a
// flood, which a later priority might then take away.
fn Basin.shortage(self, taken: [Int]) -> Unworkable? {
  var reaching = @sites.map(site => Int(site.inflow))
  for junction in @junctions {
    left = reaching[junction.site] - taken[junction.site] - junction.diverted
    if left < 0 { return :short_of_water(junction.site) }

    for at in junction.outlets {
      channel = @channels[at]
      flow = if junction.main == at { left } else { Int(channel.flow) }
      arriving = surviving(min(flow, channel.capacity), channel.seepage)
      if arriving < channel.protected_flow { return :past_limit(at, :protected_flow) }
      reaching[channel.to] += arriving
    }
  }

  none
}

fn Basin.place_of(self, shortage: Unworkable) -> Place {
  match shortage {
    :short_of_water(at) => :site(@sites[at].name)
    :past_limit(at, _) => :channel(@channels[at].name)
  }
}

// An allowance, of which `units` have been granted so far.
data Share { site: Size, priority: Priority, entitlement: Units, units: Units = 0 }

fn Basin.taken_by(self, shares: [Share]) -> List<Int> {
  var taken = List.filled(@sites.size, 0)
  for share in shares { taken[share.site] += share.units }
  taken
}

fn Basin.can_supply(self, shares: [Share]) -> Bool { @shortage(@taken_by(shares)) is none }

// For each site, the first place that one more unit there would leave short.
fn Basin.limits(self, shares: [Share]) -> List<Unworkable?> {
  taken = @taken_by(shares)
  List.filled_by(@sites.size, site => {
    var more = copy taken
    more[site] += 1
    @shortage(more)
  })
}

// Grants as much of each entitlement as the river can spare. Fails if it's short even with nothing
// granted.
pub fn Basin.ration(self, entitlements: [Entitlement]) -> List<Grant> {
  claim if succeeds {
    result.size == entitlements.size
      and every at, granted in result { granted.is_share_of(entitlements[at]) }
  }

  // An allowance is cut only if one more unit would leave the river short, at the place it names.
  claim if succeeds { @explains_cuts(result, @limits(result.map(share_in))) }

  var shares = entitlements.map(entitled => Share {
    site: entitled.site,
    priority: entitled.priority,
    entitlement: entitled.units,
  })

  if @shortage(@taken_by(shares)) is some(shortage) { fail shortage }

  // Each pass stops all of one site's allowances, or finishes a priority.
  loop {
    limits = @limits(shares)
    waiting = List.filled_by(shares.size, at => Size(at)).filter(at => {
      shares[at].units < shares[at].entitlement and limits[shares[at].site] is none
    })

    first = waiting.map(at => shares[at].priority).min()
      else return @cut_down(entitlements, shares, limits)
    @grant_until_one_stops(edit shares, waiting.filter(at => shares[at].priority == first))
  }
}

spec fn Basin.explains_cuts(self, grants: [Grant], limits: [Unworkable?]) -> Bool {
  every granted in grants {
    if granted.cut is some(cut) {
      limits.get(granted.site) is some(some(shortage)) and @place_of(shortage) == cut.limited_by
    }
  }
}

spec fn share_in(granted: Grant) -> Share {
  entitlement = granted.cut?.entitlement else granted.allowance
  Share { site: granted.site, priority: granted.priority, entitlement, units: granted.allowance }
}

spec fn are_shares_of(shares: [Share], entitlements: [Entitlement]) -> Bool {
  shares.size == entitlements.size and every at, share in shares {
    share.site == entitlements[at].site
      and share.priority == entitlements[at].priority
      and share.units <= share.entitlement == entitlements[at].units
  }
}

fn Basin.cut_down(
  self,
  entitlements: [Entitlement],
  shares: [Share],
  limits: [Unworkable?],
) -> List<Grant> {
  proved require are_shares_of(shares, entitlements)
  proved require every share in shares {
    share.units == share.entitlement or limits.get(share.site) is some(some(_))
  }

  claim result.size == entitlements.size
    and every at, granted in result { granted.is_share_of(entitlements[at]) }
  claim result.map(share_in) == shares and @explains_cuts(result, limits)

  var grants = List<Grant>()
  for at, entitled in entitlements {
    units = shares[at].units
    cut: Cut? = if units == entitled.units {
      none
    } else {
      shortage = limits[entitled.site] else panic("an allowance only stops short at a limit")
      Cut { entitlement: entitled.units, limited_by: @place_of(shortage) }
    }

    grants.push(Grant { ..entitled.in_full(), allowance: units, cut })
  }

  grants
}

// Grants units to the shares at the positions in `served`, each to the one with the smallest
// fraction, until they're all full or the next unit would leave the river short.
fn Basin.grant_until_one_stops(self, edit shares: List<Share>, served: [Size]) {
  claim only_grow(old shares, shares)

  level = (max_units - 1).partition_point(below => @can_supply(raised(shares, served, below + 1)))
  shares = raised(shares, served, level)

  // The sort is stable, so equals stay in the plan's order.
  var due = served.filter(at => shares[at].units < shares[at].units_at(level + 1))
  due.sort_with((one, other) => shares[one].has_smaller_fraction(shares[other]))
  count = due.size.partition_point(last => @can_supply(raised(shares, due[..last + 1], level + 1)))
  shares = raised(shares, due[..count], level + 1)
}

// A fraction of an entitlement, out of `max_units`. So a level adds at most one unit to a share.
type Level = Int where 0 <= it <= max_units

// The fewest units that bring a share up to a level.
fn Share.units_at(self, level: Level) -> Units { (@entitlement * level).ceil_div(max_units) }

fn Share.has_smaller_fraction(self, other: Share) -> Bool {
  @units * other.entitlement < other.units * @entitlement
}

// The shares, with those at `positions` brought up to a level if they're below it.
fn raised(shares: [Share], positions: [Size], level: Level) -> List<Share> {
  claim only_grow(shares, result)

  var after = copy shares
  for at in positions {
    after[at].units = max(after[at].units, after[at].units_at(level))
  }

  after
}

// Only the units have changed, and none has fallen or risen past its entitlement.
spec fn only_grow(before: [Share], after: [Share]) -> Bool {
  after.size == before.size and every at, share in after {
    share == Share { ..before[at], units: share.units }
      and before[at].units <= share.units <= max(before[at].units, share.entitlement)
  }
}
