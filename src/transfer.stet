// Moving the right to take water from one site to another.
//
// Where the route runs downstream, the channel carries more, and some of that seeps away. Where it
// runs upstream, the buyer takes water that would have flowed down, so the channel carries less and
// loses less. Either way, no other site's water changes.
part of river

// The channels between a seller's site and a buyer's, in order, by their positions in the river.
// `stops` is the sites along the way, with both ends.
pub data Route {
  from: Size,
  to: Size,
  channels: List<u32>,
  stops: ProofOnly<List<Size>> = proof_only([]),
}

// Each of the route's channels leads from one stop to the next, and none comes twice.
pub spec fn Route.runs_along(self, all: [Channel]) -> Bool {
  @stops.size == @channels.size + 1
    and @stops[0] == @from
    and @stops[@channels.size] == @to
    and (every step, at in @channels {
      at < all.size and all[at].joins(@stops[step], @stops[step + 1])
    })
    and every step in 0..@channels.size {
      every earlier in 0..step { @channels[earlier] != @channels[step] }
    }
}

pub spec fn Channel.joins(self, one: Int, other: Int) -> Bool {
  one != other and ((@from == one and @to == other) or (@from == other and @to == one))
}

pub spec fn Route.is_watertight(self, all: [Channel]) -> Bool {
  every at in @channels { at < all.size and all[at].seepage.units == 0 }
}

// A channel's new flow, and the water that then has to be found at its other end.
data Adjustment { flow: Units, other_end: Size, needed: Units }

// The flow that leaves `extra` more units at one of a channel's ends.
spec fn Channel.flow_for(self, site: Int, extra: Int) -> Int {
  if site == @from { return @flow - extra }
  if extra == 0 { return @flow }
  ((@arriving() + extra) * whole).ceil_div(whole - @seepage.units)
}

// What's then needed at its other end, or none if that flow would break a limit.
spec fn Channel.needs_for(self, site: Int, extra: Int) -> Int? {
  flow = @flow_for(site, extra)
  arriving = flow * (whole - @seepage.units) / whole
  if flow < 0 or flow > @capacity or arriving < @protected_flow { return none }
  if site == @from { @arriving() - arriving } else { flow - @flow }
}

// The water that a delivery needs at one of the route's stops, or none if a channel between there
// and the buyer blocks it.
pub spec fn Route.needs_at(self, stop: Int, all: [Channel], delivered: Int) -> Int? {
  decreases @channels.size - stop

  at = @channels.get(stop) else return delivered
  (try all.get(at)).needs_for(try @stops.get(stop + 1), try @needs_at(stop + 1, all, delivered))
}

// Works out the smallest change of flow that leaves `extra` more units at `site`, or fails with the
// limit that it would break.
fn Channel.adjustment(self, site: Size, extra: Units) -> Adjustment {
  require @from != @to, site == @from or site == @to
  claim never panics
  claim if succeeds {
    @needs_for(site, extra) == result.needed
  } else {
    @needs_for(site, extra) is none
  }

  claim if succeeds and @seepage.units == 0 { result.needed == extra }
  claim if succeeds {
    spec adjusted = Channel { ..self, flow: result.flow }
    adjusted.brings_to(site) == @brings_to(site) + extra
      and adjusted.brings_to(result.other_end) == @brings_to(result.other_end) - result.needed
      and result.other_end == @other_end(site)
      and @protected_flow <= adjusted.arriving()
      and result.flow <= @capacity
  }

  flow = if site == @from {
    @flow - extra
  } else if extra == 0 {
    @flow
  } else {
    ((@arriving() + extra) * whole).ceil_div(whole - @seepage.units)
  }

  if @limit_broken_by(flow) is some(limit) { fail limit }
  needed = if site == @from { @arriving() - surviving(flow, @seepage) } else { flow - @flow }
  Adjustment { flow, other_end: @other_end(site), needed }
}

pub fn Channel.other_end(self, site: Size) -> Size {
  if site == @from { @to } else { @from }
}

pub type Quote = needs(Units) | blocked(channel: Size, limit: Limit)

// Says how much the seller would have to give up for the buyer to get `delivered`, or else which
// channel stands in the way. If several do, it names the one that's nearest to the buyer.
pub fn River.quote(self, route: Route, delivered: Units) -> Quote {
  proved require route.runs_along(@channels)
  claim never panics
  claim match result {
    :needs(released) => route.needs_at(0, @channels, delivered) == released
      and (released == delivered or not route.is_watertight(@channels))
    :blocked(channel, _) => channel < @channels.size
  }

  var site = route.to, needed = delivered
  for step, at in reverse route.channels {
    invariant site == route.stops[step] and route.needs_at(step, @channels, delivered) == needed

    change = @channels[at].adjustment(site, needed) catch limit { return :blocked(at, limit) }
    site = change.other_end
    needed = change.needed
  }

  :needs(needed)
}

// The most that the buyer can get, up to `wanted`, if the seller gives up at most `supply`.
pub fn River.most_deliverable(self, route: Route, supply: Units, wanted: PositiveUnits) -> Units {
  proved require route.runs_along(@channels)
  claim never panics
  claim terminates
  claim result <= wanted
  claim result == 0 or @can_deliver(route, supply, result)
  claim result == wanted or not @can_deliver(route, supply, result + 1)

  if not @can_deliver(route, supply, 1) { return 0 }  // This spares most refusals the search.
  if @can_deliver(route, supply, wanted) { return wanted }
  wanted.partition_point(less => @can_deliver(route, supply, less + 1))
}

fn River.can_deliver(self, route: Route, supply: Units, delivered: Units) -> Bool {
  proved require route.runs_along(@channels)

  @quote(route, delivered) is :needs(released) and released <= supply
}

// Makes a transfer that `quote` allows, and returns how much the seller gives up.
pub fn River.transfer(edit self, route: Route, delivered: Units) -> Units {
  proved require route.runs_along(@channels) and @channels.size < max_sites
  proved require route.to < @sites.size and route.from < @sites.size
  proved require route.needs_at(0, @channels, delivered) is some(released)
    and released <= @sites[route.from].taken
  claim never panics
  claim route.needs_at(0, old @channels, delivered) == result

  // Only the buyer's and the seller's sites take different amounts, and no outflow changes.
  claim @is_same_course(old self)
  claim every at, site in @sites {
    site.taken
      == (old @sites)[at].taken
        + (if at == route.to { delivered } else { 0 })
        - (if at == route.from { result } else { 0 })
  }

  prove every stop in 0..route.channels.size + 1 {
    route.needs_at(stop, @channels, delivered) is not none
  }

  var site = route.to, needed = delivered
  for step, at in reverse route.channels {
    invariant is_same_channels(@channels, old @channels)
    invariant site == route.stops[step] and route.needs_at(step, old @channels, delivered) == needed
    invariant every ahead in 0..step {
      @channels[route.channels[ahead]] == (old @channels)[route.channels[ahead]]
    }

    // So far, the channels bring the buyer's water from `site`, which is short by `needed`.
    invariant every other in 0..@sites.size {
      @channels.sum(channel => channel.brings_to(other))
        == (old @channels).sum(channel => channel.brings_to(other))
          + (if other == route.to { delivered } else { 0 })
          - (if other == site { needed } else { 0 })
    }

    change = @channels[at].adjustment(site, needed) catch _ { panic("this transfer is blocked") }
    @channels[at].flow = change.flow
    site = change.other_end
    needed = change.needed
  }

  if site != route.from { panic("a route's channels lead back to its start") }
  @sites[route.to].taken += delivered
  @sites[route.from].taken -= needed
  needed
}

// The two differ at most in their channels' flows and in what their sites take.
pub spec fn River.is_same_course(self, other: River) -> Bool {
  is_same_channels(@channels, other.channels)
    and @sites.size == other.sites.size
    and every at, site in @sites { site == Site { ..other.sites[at], taken: site.taken } }
}

spec fn is_same_channels(these: [Channel], those: [Channel]) -> Bool {
  these.size == those.size
    and every at, channel in these { channel == Channel { ..those[at], flow: channel.flow } }
}
