// The route between each two sites of a river, and what seepage does on the way.
import big { Integer }
import ./river { is_uncrossed, max_sites, Percent, River, Route }

// So many units are given up for so many that are delivered, before rounding.
pub type Ratio { released: Integer, delivered: Integer }
  claim @released.value() > 0 and @delivered.value() > 0

// Multiplies an amount by the ratio, to the nearest whole number. Returns none if that's too large.
pub fn Ratio.times(self, amount: Size) -> Int? {
  claim never panics
  claim terminates
  claim if result is some(product) { product >= 0 }

  // The library's faster division is recursive, so it can't be proved never to panic.
  halves = @released.mul_int(2 * amount).magnitude.long_div_rem(@delivered.magnitude)
    else panic("no channel loses all of its water")
  halves.quotient.to_integer().add_int(1).shr(1).to_int()
}

pub data Passage {
  route: Route,
  // This is only for ranking trades, and never for an amount of water or money.
  release_ratio: Ratio,
  // The channel to name if seepage stops a trade, or none if nothing seeps on this route.
  leakiest: Size?,
}

// This is a way along the river from one site to the other. It names a channel of its own for
// seepage, unless none of them seeps.
pub spec fn Passage.leads(self, mapped: River, from: Int, to: Int) -> Bool {
  @route.from == from
    and @route.to == to
    and @route.runs_along(mapped.channels)
    and match @leakiest {
      some(channel) => channel < mapped.channels.size
      none => @route.is_watertight(mapped.channels)
    }
}

pub type Atlas { passages: List<List<Passage>> }

pub spec fn Atlas.covers(self, mapped: River) -> Bool {
  @passages.size == mapped.sites.size and every from, row in @passages {
    row.size == mapped.sites.size and every to, passage in row { passage.leads(mapped, from, to) }
  }
}

pub fn Atlas.new(mapped: River) -> Atlas {
  proved require mapped.is_whole()
  claim never panics
  claim terminates
  claim result.covers(mapped)

  var passages = List<List<Passage>>()
  for from in 0..mapped.sites.size {
    invariant passages.size == from

    passages.push(passages_from(mapped, from))
  }

  Atlas { passages }
}

pub spec fn Atlas.find(self, from: Int, to: Int) -> Passage? { (try @passages.get(from)).get(to) }

pub fn Atlas.passage(self, from: Size, to: Size) -> read Passage { @passages[from][to] }

fn passages_from(mapped: River, from: Size) -> List<Passage> {
  proved require mapped.is_whole() and from < mapped.sites.size
  claim never panics
  claim terminates
  claim result.size == mapped.sites.size
  claim every to, passage in result { passage.leads(mapped, from, to) }

  routes = routes_from(mapped, from)

  // No channel leads out of the sites that were reached, so in a whole river they're all of them.
  spec reached = routes.map(route => route is not none)
  prove is_uncrossed(reached, mapped.channels)

  var passages = List<Passage>()
  for route in routes {
    passages.push(survey(mapped, route else panic("a plan joins all of its sites")))
  }

  passages
}

// The route to each site, or none if there's no way there. It follows every channel that leads to
// a new site, until none does.
fn routes_from(mapped: River, from: Size) -> List<Route?> {
  proved require mapped.channels.size < max_sites and from < mapped.sites.size
  claim never panics
  claim terminates
  claim are_routes_from(result, mapped, from)
  claim every channel in mapped.channels {
    (result[channel.from] is none) == (result[channel.to] is none)
  }

  var routes = List.filled<Route?>(mapped.sites.size, none)
  routes[from] = Route { from, to: from, channels: [], stops: proof_only([from]) }
  loop {
    invariant are_routes_from(routes, mapped, from)
    decreases routes.count(route => route is none)

    spec missing = routes.count(route => route is none)
    var has_grown = false
    for at, channel in mapped.channels {
      invariant are_routes_from(routes, mapped, from)
      invariant routes.count(route => route is none) + (if has_grown { 1 } else { 0 }) <= missing
      invariant has_grown or every done in mapped.channels[..at] {
        (routes[done.from] is none) == (routes[done.to] is none)
      }

      (near, far) = if routes[channel.to] is none {
        (channel.from, channel.to)
      } else {
        (channel.to, channel.from)
      }

      if routes[far] is none and routes[near] is some(route) {
        routes[far] = extended(route, mapped, at, far)
        has_grown = true
      }
    }

    if not has_grown { return routes }
  }
}

// Each route that's been found leads to its own site, and only stops at sites that have one too.
spec fn are_routes_from(routes: [Route?], mapped: River, from: Int) -> Bool {
  routes.size == mapped.sites.size
    and 0 <= from < routes.size
    and routes[from] is not none
    and every to, found in routes {
      if found is some(route) {
        route.from == from
          and route.to == to
          and route.runs_along(mapped.channels)
          and every stop in route.stops { stop < routes.size and routes[stop] is not none }
      }
    }
}

fn extended(route: Route, mapped: River, at: Size, to: Size) -> Route {
  proved require route.runs_along(mapped.channels) and not route.stops.has(to)
  proved require at < mapped.channels.size < max_sites and mapped.channels[at].joins(route.to, to)
  claim never panics
  claim result.from == route.from and result.to == to and result.stops == route.stops + [to]
  claim result.runs_along(mapped.channels)

  Route {
    from: route.from,
    to,
    channels: route.channels + [u32(at)],
    stops: proof_only(route.stops + [to]),
  }
}

fn survey(mapped: River, take route: Route) -> Passage {
  proved require route.runs_along(mapped.channels)
  claim never panics
  claim result.leads(mapped, old route.from, old route.to)

  var site = route.from, leakiest: Size? = none, worst_loss = 0
  var released = Integer.from_int(1), delivered = Integer.from_int(1)
  for at in route.channels {
    channel = mapped.channels[at]
    if channel.seepage > 0 {
      runs_down = site == channel.from
      (whole, kept) = (Percent(100).units, (100 - channel.seepage).units)
      released = released.mul_int(if runs_down { whole } else { kept })
      delivered = delivered.mul_int(if runs_down { kept } else { whole })

      // On the way up, seepage is saved.
      loss = if runs_down { channel.seepage.units } else { -channel.seepage.units }
      if leakiest is none or loss > worst_loss {
        leakiest = at
        worst_loss = loss
      }
    }

    site = channel.other_end(site)
  }

  Passage { route, release_ratio: Ratio { released, delivered }, leakiest }
}
