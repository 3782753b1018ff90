// The route between each two sites of a river, and what seepage does on the way.
import graph
import ./river { River, Route }

pub data Passage {
  route: Route,
  // How many units are given up for each one that's delivered, before rounding. It's only for
  // ranking trades, and never for an amount of water or money.
  release_ratio: F64,
  // The channel to name if seepage stops a trade, or none if nothing seeps on this route.
  leakiest: Size?,
}

pub type Atlas { passages: List<List<Passage>> }

pub fn Atlas.new(mapped: River) -> Atlas {
  ends = mapped.channels.map(channel => (Int(channel.from), Int(channel.to)))
  network = graph.Network.undirected(mapped.sites.size, ends) else panic("channels end at sites")
  lengths = List.filled(ends.size, u32(1))

  var passages = List<List<Passage>>()
  for from in 0..mapped.sites.size {
    paths = network.shortest_paths([from], lengths)
    passages.push(List.filled_by(mapped.sites.size, to => {
      path = paths.path(to) else panic("a plan joins all of its sites")
      survey(mapped, Route { from, to, channels: path.edges })
    }))
  }

  Atlas { passages }
}

pub fn Atlas.passage(self, from: Size, to: Size) -> read Passage { @passages[from][to] }

fn survey(mapped: River, take route: Route) -> Passage {
  var site = route.from, release_ratio = 1.0, leakiest: Size? = none, worst_ratio = 0.0
  for at in route.channels {
    channel = mapped.channels[at]
    kept = F64(100 - channel.seepage) / 100.0
    ratio = if site == channel.from { 1.0 / kept } else { kept }
    if channel.seepage > 0 and ratio > worst_ratio {
      leakiest = at
      worst_ratio = ratio
    }

    release_ratio *= ratio
    site = channel.other_end(site)
  }

  Passage { route, release_ratio, leakiest }
}
