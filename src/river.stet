// A river during one week: its sites, its channels, and where every unit of its water goes.
import graph
import server/store

part transfer

pub const max_sites = 200
pub const max_units = 1_000_000_000

// A week's water, in whichever whole unit the planner uses.
pub type Units = Int where 0 <= it <= max_units
pub type PositiveUnits = Int where 1 <= it <= max_units
pub type Name = Text where 1 <= it.size <= 100

// The percentage of a channel's flow that's lost on the way.
pub type Percent = Decimal(2)
pub type Seepage = Percent where 0 <= it <= 99.99

// 100%, in the hundredths of a percent that a Seepage counts.
const whole = 10_000

// `from` and `to` are positions in the river's sites, and `flow` is what enters at `from`.
pub data Channel {
  name: Name,
  from: Size,
  to: Size,
  capacity: Units,
  protected_flow: Units,
  seepage: Seepage,
  flow: Units,
}

// How much of `flow` reaches the far end. A part of a unit counts as lost, so that no schedule
// relies on water that isn't there.
pub fn surviving(flow: Units, seepage: Seepage) -> Units {
  claim flow * seepage.units <= (flow - result) * 10_000 < flow * seepage.units + 10_000

  flow * (whole - seepage.units) / whole
}

pub fn Channel.arriving(self) -> Units { surviving(@flow, @seepage) }

pub fn Channel.lost(self) -> Units {
  claim result == (@flow * @seepage.units).ceil_div(10_000) and result + @arriving() == @flow

  @flow - @arriving()
}

pub type Limit = capacity | protected_flow

// A channel is fullest where the water enters it, and lowest at its far end, after seepage.
pub fn Channel.limit_broken_by(self, flow: Int) -> Limit? {
  if flow > @capacity { return :capacity }
  if flow < 0 or surviving(flow, @seepage) < @protected_flow { return :protected_flow }
  none
}

// `inflow` enters the river here, users pump out `taken`, and `outflow` leaves the river here.
pub data Site { name: Name, inflow: Units, taken: Size, outflow: Size = 0 }

// What a channel brings to a site, which is negative if it carries water away.
fn Channel.brings_to(self, site: Int) -> Int {
  (if @to == site { @arriving() } else { 0 }) - (if @from == site { @flow } else { 0 })
}

pub type River { pub readonly sites: List<Site>, pub readonly channels: List<Channel> }
  claim every channel in @channels { channel.from < @sites.size and channel.to < @sites.size }
  // Every channel is within its limits along its whole length.
  claim every channel in @channels {
    channel.protected_flow <= channel.arriving() and channel.flow <= channel.capacity
  }
  // The water that reaches a site equals the water that leaves it.
  // allow(slow-guard): a plan has at most `max_sites` sites.
  claim every at, site in @sites {
    site.inflow + @channels.sum(channel => channel.brings_to(at)) == site.taken + site.outflow
  }

pub River is store.Row
pub River is Equal

// The river is in one piece, and is no larger than a plan may be.
pub spec fn River.is_whole(self) -> Bool {
  @channels.size < @sites.size <= max_sites and joins_all(@channels, @sites.size)
}

// The only way to mark some of the sites, with no channel between a marked one and another, is to
// mark all or none of them.
pub spec fn joins_all(channels: [Channel], site_count: Int) -> Bool {
  every marks: List<Bool> {
    if marks.size == site_count and is_uncrossed(marks, channels) {
      every site in 0..site_count { marks[site] == marks[0] }
    }
  }
}

pub spec fn is_uncrossed(marks: [Bool], channels: [Channel]) -> Bool {
  every channel in channels { marks.get(channel.from) == marks.get(channel.to) }
}

pub fn is_in_one_piece(channels: [Channel], site_count: Size) -> Bool {
  require site_count <= max_sites
  require every channel in channels { channel.from < site_count and channel.to < site_count }
  claim result == (channels.size < site_count and joins_all(channels, site_count))

  var joined = graph.UnionFind()
  for at, channel in channels {
    invariant every done in channels[..at] {
      joined.smallest_in_set(done.from) == joined.smallest_in_set(done.to)
    }

    invariant every marks: List<Bool> {
      if marks.size == site_count and is_uncrossed(marks, channels) {
        every site in 0..site_count { marks[site] == marks[joined.smallest_in_set(site)] }
      }
    }

    _ = joined.union(channel.from, channel.to)
  }

  labels = joined.labels(site_count)
  is_with_first = labels.map(label => label == labels[0])
  channels.size < site_count and is_with_first.all(it => it)
}

// The positions of a branching river's sites, each after all of those whose water reaches it.
pub fn upstream_first(site_count: Size, channels: [Channel]) -> List<Size> {
  fed_by = channels.map(channel => (channel.to, channel.from))
  :sorted(sites) = graph.dependency_order(List.filled_by(site_count, at => Size(at)), fed_by)
    else panic("a branching river has no loop")
  sites
}

pub type Unworkable = short_of_water(site: Size) | past_limit(channel: Size, limit: Limit)

// What's left at a site once its users and its channels have had their water.
pub fn water_left(sites: [Site], channels: [Channel], at: Size) -> Int {
  sites[at].inflow + channels.sum(channel => channel.brings_to(at)) - sites[at].taken
}

// The water that's left at each site becomes its outflow.
pub fn River.new(sites: [Site], take channels: List<Channel>) -> River {
  require every channel in channels { channel.from < sites.size and channel.to < sites.size }
  claim if succeeds {
    result.channels == old channels
      and result.sites.size == sites.size
      and every at, site in result.sites { site == Site { ..sites[at], outflow: site.outflow } }
  }

  var balanced = List<Site>()
  for at, site in sites {
    left = water_left(sites, channels, at)
    balanced.push(Site { ..site, outflow: Size.of(left) else fail Unworkable.short_of_water(at) })
  }

  for at, channel in channels {
    if channel.limit_broken_by(channel.flow) is some(limit) {
      fail Unworkable.past_limit(at, limit)
    }
  }

  River { sites: balanced, channels }
}

pub data Balance { entering: Int, taken: Int, lost: Int, flowing_out: Int }

pub fn River.balance(self) -> Balance {
  claim result.entering == result.taken + result.lost + result.flowing_out
  claim result.entering == @sites.sum(site => site.inflow)
  claim result.taken == @sites.sum(site => site.taken)
  claim result.flowing_out == @sites.sum(site => site.outflow)

  proof first_sites_balance(self, @sites.size)
  Balance {
    entering: @sites.sum(site => site.inflow),
    taken: @sites.sum(site => site.taken),
    lost: @channels.sum(channel => channel.lost()),
    flowing_out: @sites.sum(site => site.outflow),
  }
}

// What a channel brings to the first `count` sites together.
spec fn brought_to_first(channel: Channel, count: Int) -> Int {
  (if channel.to < count { channel.arriving() } else { 0 })
    - (if channel.from < count { channel.flow } else { 0 })
}

// Adds up the sites' own balances, one site at a time.
proof fn first_sites_balance(river: River, count: Int) {
  require 0 <= count <= river.sites.size
  claim river.sites[..count].sum(site => site.inflow)
      + river.channels.sum(channel => brought_to_first(channel, count))
    == river.sites[..count].sum(site => site.taken) + river.sites[..count].sum(site => site.outflow)

  if count > 0 { first_sites_balance(river, count - 1) }
}
