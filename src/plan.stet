// What the planner enters for a week, and how the river flows under it before any trade.
import error
import graph
import json { Json }
import ./grant { Entitlement, Grant, Priority }
import ./holding { Price }
import ./rationing { Basin }
import ./river { Channel, max_sites, Name, River, Seepage, Site, Units, Unworkable }
import ./settlement

pub const max_traders = 500

pub data PlannedSite { name: Name, inflow: Units = 0 }

// A channel with a `diversion` is given just that much. One without takes all that's left at its
// site.
pub data PlannedChannel {
  name: Name,
  from: Name,
  to: Name,
  capacity: Units,
  protected_flow: Units,
  seepage_percent: Seepage,
  diversion: Units? = none,
}

pub data Allowance { trader: Name, site: Name, units: Units, priority: Priority = 1 }

type Sites = List<PlannedSite> where 1 <= it.size <= max_sites
type Allowances = List<Allowance> where it.size <= max_traders

// With `ration`, an allowance's units are an entitlement, which may be cut. `levy` is what a buyer
// pays the exchange for each delivered unit.
pub data Plan is Json {
  sites: Sites,
  channels: List<PlannedChannel>,
  allowances: Allowances,
  ration: Bool = false,
  levy: Price = 0,
}

// What a round gets from its plan. The grants are in the order of the plan's allowances.
pub data Allotment { planned: River, grants: List<Grant> }

// Fails with a 400 if the plan isn't of a branching river, or a 422 if its water doesn't work out.
// Either names the field at fault.
pub fn Plan.allot(self) -> Allotment {
  claim if succeeds { result.planned.is_whole() and @has_unique_sites() }
  claim if succeeds {
    @has_sites(result.planned.sites) and @has_channels(result.planned.channels)
  }

  // Each site takes just what's granted there, so the round can be settled.
  claim if succeeds { settlement.is_sound(result.planned, result.grants) }
  claim if succeeds {
    result.grants.size == @allowances.size
      and every at, granted in result.grants { @allots(granted, @allowances[at]) }
  }

  course = @course()
  {
    grants = if @ration { course.ration() } else { course.entitlements.map(it => it.in_full()) }
    Allotment { planned: course.river_under(grants), grants }
  } catch problem {
    fail explain(problem)
  }
}

// These are the sites that the planner entered, in order.
spec fn Plan.has_sites(self, built: [Site]) -> Bool {
  built.size == @sites.size and every at, site in built {
    site.name == @sites[at].name and site.inflow == @sites[at].inflow
  }
}

// The grant is as the planner entered it, unless they asked for rationing and it shows a cut.
spec fn Plan.allots(self, granted: Grant, entered: Allowance) -> Bool {
  granted.trader == entered.trader
    and @sites.get(granted.site)?.name == entered.site
    and granted.priority == entered.priority
    and match granted.cut {
      some(cut) =>
        @ration and granted.allowance < entered.units and cut.entitlement == entered.units
      none => granted.allowance == entered.units
    }
}

// These are the channels that the planner entered, in order, with their limits and diversions.
spec fn Plan.has_channels(self, built: [Channel]) -> Bool {
  built.size == @channels.size
    and every at, channel in built { @is_as_entered(channel, @channels[at]) }
}

spec fn Plan.is_as_entered(self, channel: Channel, entered: PlannedChannel) -> Bool {
  channel.name == entered.name
    and @sites.get(channel.from)?.name == entered.from
    and @sites.get(channel.to)?.name == entered.to
    and channel.capacity == entered.capacity
    and channel.protected_flow == entered.protected_flow
    and channel.seepage == entered.seepage_percent
    and (entered.diversion is none or entered.diversion == channel.flow)
}

spec fn Plan.has_unique_sites(self) -> Bool {
  every later in 0..@sites.size {
    every at in 0..later { @sites[at].name != @sites[later].name }
  }
}

// A plan that's known to be of a branching river, with positions in place of names. No site takes
// any water yet, and no main channel has any flow, since those depend on what's granted.
data Course {
  sites: List<Site>,
  channels: List<Channel>,
  main_channels: Map<Size, Size>,
  entitlements: List<Entitlement>,
}

// The order of these steps decides which fault is reported, if a plan has several.
fn Plan.course(self) -> Course {
  check_unique("sites", @sites.map(site => site.name))
  check_unique("channels", @channels.map(channel => channel.name))

  sites = @sites.map(site => Site { name: site.name, inflow: site.inflow, taken: 0 })
  entitlements = @entitlements()
  channels = @entered_channels()
  check_branching(sites.size, channels)
  main_channels = @main_channels(channels)
  Course { sites, channels, main_channels, entitlements }
}

fn Course.ration(self) -> List<Grant> {
  Basin(@sites, @channels, @main_channels).ration(@entitlements)
}

// How the river flows if each trader takes all that they're granted.
fn Course.river_under(take self, grants: [Grant]) -> River {
  for granted in grants { @sites[granted.site].taken += granted.allowance }
  fill_main_channels(@sites, edit @channels, @main_channels)
  River(@sites, take @channels)
}

fn fill_main_channels(sites: [Site], edit channels: [Channel], main_channels: Map<Size, Size>) {
  claim every at, channel in channels {
    channel == Channel { ..(old channels)[at], flow: channel.flow }
      and (channel.flow == (old channels)[at].flow or any _, main in main_channels { main == at })
  }

  for at in river.upstream_first(sites.size, channels) {
    main = main_channels.get(at) else continue
    left = river.water_left(sites, channels, at)
    if left < 0 { fail Unworkable.short_of_water(at) }
    channels[main].flow = Units.of(left) else fail Unworkable.past_limit(main, :capacity)
  }
}

fn Plan.entitlements(self) -> List<Entitlement> {
  claim if succeeds {
    result.size == @allowances.size
      and every at, entitled in result { @allots(entitled.in_full(), @allowances[at]) }
  }

  var entitlements = List<Entitlement>()
  for at, Allowance { trader, site, units, priority } in @allowances {
    position = @find_site(site, "allowances[{at}].site")
    entitlements.push(Entitlement { trader, site: position, units, priority })
  }

  entitlements
}

// Only those with a diversion have any flow yet.
fn Plan.entered_channels(self) -> List<Channel> {
  claim if succeeds { @has_channels(result) }

  var channels = List<Channel>()
  for at, planned in @channels {
    channels.push(Channel {
      name: planned.name,
      from: @find_site(planned.from, "channels[{at}].from"),
      to: @find_site(planned.to, "channels[{at}].to"),
      capacity: planned.capacity,
      protected_flow: planned.protected_flow,
      seepage: planned.seepage_percent,
      flow: planned.diversion else 0,
    })
  }

  channels
}

pub fn bad_field(field: Str, take reason: error.Sentence) -> error.Error {
  error.with_field(error.bad_request(reason, code: "bad_plan"), "plan.{field}")
}

fn check_unique(list: Str, names: [Name]) {
  claim if succeeds {
    every later in 0..names.size {
      every at in 0..later { names[at] != names[later] }
    }
  }

  var seen = Set<Text>()
  for at, name in names {
    if seen.has(name) {
      fail bad_field("{list}[{at}].name", "That name is used twice.")
    }

    seen.add(name)
  }
}

fn Plan.find_site(self, name: Str, field: Str) -> Size {
  claim if succeeds { result < @sites.size and @sites[result].name == name }

  @sites.find_where(site => site.name == name) else fail bad_field(field, "There's no such site.")
}

// A trade needs exactly one route between any two sites.
fn check_branching(site_count: Size, channels: [Channel]) {
  claim if succeeds {
    channels.size < site_count and river.joins_all(channels, site_count)
  }

  var joined = graph.UnionFind()
  for at, channel in channels {
    if not joined.union(channel.from, channel.to) {
      fail bad_field(
        "channels[{at}]",
        "This channel makes a loop, or a second route between two sites.",
      )
    }
  }

  if not river.is_in_one_piece(channels, site_count) {
    fail bad_field("channels", "The channels have to join all the sites into one river.")
  }
}

// Returns, for each site, the channel that takes whatever is left there.
fn Plan.main_channels(self, channels: [Channel]) -> Map<Size, Size> {
  claim if succeeds {
    every _, at in result { @channels.get(at) is some(it) and it.diversion is none }
  }

  var by_site = Map<Size, Size>()
  for at, planned in @channels {
    if planned.diversion is not none { continue }
    if by_site.has(channels[at].from) {
      fail bad_field(
        "channels[{at}].diversion",
        "At a fork, all channels but one need a diversion.",
      )
    }

    by_site[channels[at].from] = at
  }

  by_site
}

fn explain(problem: Unworkable) -> error.Error {
  match problem {
    :short_of_water(site) => error.with_field(
      error.new(
        422,
        "This site's allowances and diversions are more than the water that reaches it.",
        code: "short_of_water",
      ),
      "plan.sites[{site}]",
    )
    :past_limit(channel, :capacity) => error.with_field(
      error.new(422, "This channel is above its capacity before any trade.", code: "capacity"),
      "plan.channels[{channel}]",
    )
    :past_limit(channel, :protected_flow) => error.with_field(
      error.new(
        422,
        "This channel is below its protected flow before any trade.",
        code: "protected_flow",
      ),
      "plan.channels[{channel}]",
    )
  }
}
