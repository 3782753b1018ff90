// The route between each two sites of a river, and what seepage does on the way.
import ./river { is_uncrossed, max_sites, River, Route }

pub data Passage {
  route: Route,
  // How many units are given up for each one that's delivered, before rounding. It's only for
  // ranking trades, and never for an amount of water or money.
  release_ratio: F64,
  // The channel to name if seepage stops a trade, or none if nothing seeps on this route.
  leakiest: Size?,
}

// This is a way along the river from one site to the other. It names a channel of its own for
// seepage, unless none of them seeps.
pub spec fn Passage.leads(self, mapped: River, from: Int, to: Int) -> Bool {
  @route.from == from
    and @route.to == to
    and @route.runs_along(mapped.channels)
    and match @leakiest {
      some(channel) => channel < mapped.channels.size
      none => @route.is_watertight(mapped.channels)
    }
}

pub type Atlas { passages: List<List<Passage>> }

pub spec fn Atlas.covers(self, mapped: River) -> Bool {
  @passages.size == mapped.sites.size and every from, row in @passages {
    row.size == mapped.sites.size and every to, passage in row { passage.leads(mapped, from, to) }
  }
}

pub fn Atlas.new(mapped: River) -> Atlas {
  proved require mapped.is_whole()
  claim never panics
  claim terminates
  claim result.covers(mapped)

  var passages = List<List<Passage>>()
  for from in 0..mapped.sites.size {
    invariant passages.size == from

    passages.push(passages_from(mapped, from))
  }

  Atlas { passages }
}

pub spec fn Atlas.find(self, from: Int, to: Int) -> Passage? { (try @passages.get(from)).get(to) }

pub fn Atlas.passage(self, from: Size, to: Size) -> read Passage { @passages[from][to] }

fn passages_from(mapped: River, from: Size) -> List<Passage> {
  proved require mapped.is_whole() and from < mapped.sites.size
  claim never panics
  claim terminates
  claim result.size == mapped.sites.size
  claim every to, passage in result { passage.leads(mapped, from, to) }

  routes = routes_from(mapped, from)

  // No channel leads out of the sites that were reached, so in a whole river they're all of them.
  spec reached = routes.map(route => route is not none)
  prove is_uncrossed(reached, mapped.channels)

  var passages = List<Passage>()
  for route in routes {
    passages.push(survey(mapped, route else panic("a plan joins all of its sites")))
  }

  passages
}

// The route to each site, or none if there's no way there. It follows every channel that leads to
// a new site, until none does.
fn routes_from(mapped: River, from: Size) -> List<Route?> {
  proved require mapped.channels.size < max_sites and from < mapped.sites.size
  claim never panics
  claim terminates
  claim are_routes_from(result, mapped, from)
  claim every channel in mapped.channels {
    (result[channel.from] is none) == (result[channel.to] is none)
  }

  var routes = List.filled<Route?>(mapped.sites.size, none)
  routes[from] = Route { from, to: from, channels: [], stops: proof_only([from]) }
  loop {
    invariant are_routes_from(routes, mapped, from)
    decreases routes.count(route => route is none)

    spec missing = routes.count(route => route is none)
    var has_grown = false
    for at, channel in mapped.channels {
      invariant are_routes_from(routes, mapped, from)
      invariant routes.count(route => route is none) + (if has_grown { 1 } else { 0 }) <= missing
      invariant has_grown or every done in mapped.channels[..at] {
        (routes[done.from] is none) == (routes[done.to] is none)
      }

      (near, far) = if routes[channel.to] is none {
        (channel.from, channel.to)
      } else {
        (channel.to, channel.from)
      }

      if routes[far] is none and routes[near] is some(route) {
        routes[far] = extended(route, mapped, at, far)
        has_grown = true
      }
    }

    if not has_grown { return routes }
  }
}

// Each route that's been found leads to its own site, and only stops at sites that have one too.
spec fn are_routes_from(routes: [Route?], mapped: River, from: Int) -> Bool {
  routes.size == mapped.sites.size
    and 0 <= from < routes.size
    and routes[from] is not none
    and every to, found in routes {
      if found is some(route) {
        route.from == from
          and route.to == to
          and route.runs_along(mapped.channels)
          and every stop in route.stops { stop < routes.size and routes[stop] is not none }
      }
    }
}

fn extended(route: Route, mapped: River, at: Size, to: Size) -> Route {
  proved require route.runs_along(mapped.channels) and not route.stops.has(to)
  proved require at < mapped.channels.size < max_sites and mapped.channels[at].joins(route.to, to)
  claim never panics
  claim result.from == route.from and result.to == to and result.stops == route.stops + [to]
  claim result.runs_along(mapped.channels)

  Route {
    from: route.from,
    to,
    channels: route.channels + [u32(at)],
    stops: proof_only(route.stops + [to]),
  }
}

fn survey(mapped: River, take route: Route) -> Passage {
  proved require route.runs_along(mapped.channels)
  claim never panics
  claim result.leads(mapped, old route.from, old route.to)

  var site = route.from, release_ratio = 1.0, leakiest: Size? = none, worst_ratio = 0.0
  for at in route.channels {
    channel = mapped.channels[at]
    kept = F64(100 - channel.seepage) / 100.0
    ratio = if site == channel.from { 1.0 / kept } else { kept }
    if channel.seepage > 0 and (leakiest is none or ratio > worst_ratio) {
      leakiest = at
      worst_ratio = ratio
    }

    release_ratio *= ratio
    site = channel.other_end(site)
  }

  Passage { route, release_ratio, leakiest }
}
