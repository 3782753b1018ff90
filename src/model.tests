// A slow, plain model of a round, which starts from the planner's entry and calls none of the real
// code. It ranks by exact fractions, and finds each flow and each size of trade by searching for
// it.
import big { Integer }
import ./grant { Place }
import ./market { Listing }
import ./plan { Allowance, Plan, PlannedChannel }
import ./river { Name }

// `price` is in cents, and `left` is the units that are still to be traded.
data Order { is_buy: Bool, site: Int, price: Int, left: Int }
data Reach { from: Int, to: Int, low: Int, high: Int, lost_per_10k: Int, flow: Int }
pub data Deal { buy: Int, sell: Int, delivered: Int, released: Int, cents: Int }

// `why` is the name of the reason.
pub data Excuse { buy: Int, sell: Int, reach: Int, why: Text }

pub type Model {
  orders: List<Order>,
  reaches: List<Reach>,
  trade_limit: Int,
  pub deals: List<Deal> = [],
  pub excuses: List<Excuse> = [],
}

pub fn Model.new(plan: Plan, listings: [Listing], trade_limit: Int = 20_000) -> Model {
  Model {
    orders: listings.map(it => Order {
      is_buy: it.offer.side is :buy,
      site: it.site,
      price: it.offer.price.units,
      left: it.offer.units,
    }),
    reaches: List.filled_by(plan.channels.size, at => planned_reach(plan, at)),
    trade_limit,
  }
}

fn planned_reach(plan: Plan, at: Int) -> Reach {
  channel = plan.channels[at]
  Reach {
    from: plan.sites.find_where(site => site.name == channel.from) else panic("no such site"),
    to: plan.sites.find_where(site => site.name == channel.to) else panic("no such site"),
    low: channel.protected_flow,
    high: channel.capacity,
    lost_per_10k: channel.seepage_percent.units,
    flow: if channel.diversion is some(units) { Int(units) } else { spare(plan, channel.from) },
  }
}

// The water that reaches a site, less its allowances and diversions.
fn spare(plan: Plan, name: Str) -> Int {
  var left = 0
  for site in plan.sites {
    if site.name == name { left += site.inflow }
  }

  for allowance in plan.allowances {
    if allowance.site == name { left -= allowance.units }
  }

  for at, channel in plan.channels {
    if channel.to == name { left += planned_reach(plan, at).tail() }
    if channel.from == name { left -= channel.diversion else 0 }
  }

  left
}

// Whether every site has enough water and every channel is within its limits, before any trade.
pub fn is_workable(plan: Plan) -> Bool {
  plan.sites.all(site => spare(plan, site.name) >= 0)
    and Model(plan, []).reaches.all(reach => reach.is_within_limits())
}

// The water that's left at a site in the test for a shortage, where a channel carries no more than
// its capacity.
fn left_when_capped(plan: Plan, name: Str) -> Int {
  var left = plan.sites.sum(site => if site.name == name { Int(site.inflow) } else { 0 })
  left -= plan.allowances.sum(it => if it.site == name { Int(it.units) } else { 0 })
  for channel in plan.channels {
    if channel.to == name { left += tail_when_capped(plan, channel) }
    if channel.from == name { left -= channel.diversion else 0 }
  }

  left
}

fn tail_when_capped(plan: Plan, channel: PlannedChannel) -> Int {
  sent = if channel.diversion is some(units) {
    Int(units)
  } else {
    left_when_capped(plan, channel.from)
  }

  flow = min(sent, channel.capacity)
  flow - (flow * channel.seepage_percent.units).ceil_div(10_000)
}

pub fn is_short_at(plan: Plan, place: Place) -> Bool {
  match place {
    :site(name) => left_when_capped(plan, name) < 0
    :channel(name) => plan.channels.any(channel => {
      channel.name == name and tail_when_capped(plan, channel) < channel.protected_flow
    })
  }
}

pub fn is_short(plan: Plan) -> Bool {
  plan.sites.any(site => is_short_at(plan, :site(site.name)))
    or plan.channels.any(channel => is_short_at(plan, :channel(channel.name)))
}

// The first place that's short, going downstream from a site.
pub fn first_short_place(plan: Plan, site: Name) -> Place? {
  if is_short_at(plan, :site(site)) { return :site(site) }
  for channel in plan.channels.filter(channel => channel.from == site) {
    if is_short_at(plan, :channel(channel.name)) { return :channel(channel.name) }
    if first_short_place(plan, channel.to) is some(place) { return place }
  }

  none
}

pub fn with_nothing_granted(plan: Plan) -> Plan {
  Plan {
    ..plan,
    allowances: plan.allowances.map(it => Allowance { ..it, units: 0 }),
    ration: false,
  }
}

// The plan with what's granted in place of its entitlements, which is found a unit at a time.
pub fn ration(plan: Plan) -> Plan {
  var granted = with_nothing_granted(plan)
  var has_stopped = plan.allowances.map(it => it.units == 0)
  for priority in 1..=9 {
    loop {
      var neediest: Int? = none
      for at, entitled in plan.allowances {
        if has_stopped[at] or entitled.priority != priority { continue }
        if neediest is some(other)
            and granted.allowances[other].units * entitled.units
              <= granted.allowances[at].units * plan.allowances[other].units {
          continue
        }

        neediest = at
      }

      next = neediest else break
      granted.allowances[next].units += 1
      has_stopped[next] = granted.allowances[next].units == plan.allowances[next].units
      if is_short(granted) {
        granted.allowances[next].units -= 1
        has_stopped[next] = true
      }
    }
  }

  granted
}

pub fn Model.flows(self) -> List<Int> { @reaches.map(reach => reach.flow) }

fn Reach.tail(self) -> Int { @flow - (@flow * @lost_per_10k).ceil_div(10_000) }

fn Reach.is_within_limits(self) -> Bool { @low <= @tail() and @flow <= @high }

// The reaches from `site` to `goal`, each with whether it flows toward `site`.
fn Model.path(self, site: Int, goal: Int, came_by: Int = -1) -> List<(Int, Bool)>? {
  if site == goal { return List<(Int, Bool)>() }
  for at, reach in @reaches {
    if at == came_by or (reach.from != site and reach.to != site) { continue }
    var rest = @path(reach.from + reach.to - site, goal, at) else continue
    rest.insert(0, (at, reach.to == site))
    return rest
  }

  none
}

// How much is given up for how much delivered along a path, before rounding.
fn Model.exchange_rate(self, path: [(Int, Bool)]) -> (Integer, Integer) {
  var given = Integer.from_int(1), got = Integer.from_int(1)
  for (at, flows_to_buyer) in path {
    kept = 10_000 - @reaches[at].lost_per_10k
    given = given.mul_int(if flows_to_buyer { 10_000 } else { kept })
    got = got.mul_int(if flows_to_buyer { kept } else { 10_000 })
  }

  (given, got)
}

// The gain on a delivered unit, to the nearest millionth of a cent. All costs that are too large
// for an Int count as the same.
pub fn Model.gain(self, pair: (Int, Int)) -> Int {
  (given, got) = @exchange_rate(@path_to_seller(pair))
  twice_cost = given.mul_int(2 * @orders[pair.1].price * 1_000_000)
  rounded = twice_cost.add(got).div_rem_floor(got.mul_int(2)) else panic("some water arrives")
  @orders[pair.0].price * 1_000_000 - (rounded.quotient.to_int() else Int.max_value())
}

fn Model.path_to_seller(self, pair: (Int, Int)) -> List<(Int, Bool)> {
  @path(@orders[pair.0].site, @orders[pair.1].site) else panic("it's a tree")
}

// The first number from `start` up to `end` that passes, or else `end`. It halves a long range, and
// tries each number of a short one.
fn first_where(start: Int, end: Int, passes: fn(Int) -> Bool) -> Int {
  var low = start, high = end
  while high - low > 64 {
    middle = (low + high) / 2
    if passes(middle) { high = middle } else { low = middle + 1 }
  }

  while low < high and not passes(low) { low += 1 }
  low
}

// The reaches after a delivery and what the seller gives up for it, or else the reach nearest the
// buyer that it takes past a limit.
type Delivery = made(List<Reach>, Int) | too_high(Int) | too_low(Int)

fn Model.deliver(self, pair: (Int, Int), delivered: Int) -> Delivery {
  var reaches = @reaches, short = delivered
  for (at, flows_to_buyer) in @path_to_seller(pair) {
    before = @reaches[at]
    if flows_to_buyer {
      reaches[at].flow = first_where(before.flow, before.high + 1, flow => {
        Reach { ..before, flow }.tail() >= before.tail() + short
      })

      short = reaches[at].flow - before.flow
    } else {
      reaches[at].flow -= short
      short = before.tail() - reaches[at].tail()
    }

    if reaches[at].flow > before.high { return :too_high(at) }
    if reaches[at].tail() < before.low { return :too_low(at) }
  }

  :made(reaches, short)
}

// The most that the river and the two offers allow, whatever it costs.
fn Model.largest(self, pair: (Int, Int)) -> Int {
  wanted = @orders[pair.0].left
  wanted - first_where(0, wanted, less => {
    @deliver(pair, wanted - less) is :made(_, released) and released <= @orders[pair.1].left
  })
}

// Makes the largest workable trade of a pair, and returns false if there's none. As NOTES.md says,
// it tries the largest size and the next 49.
fn Model.trade(edit self, pair: (Int, Int), heeds_limit: Bool = true) -> Bool {
  (buy, sell) = pair
  largest = @largest(pair)
  for delivered in reverse max(largest - 49, 1)..largest + 1 {
    :made(reaches, released) = @deliver(pair, delivered) else panic("less would fit too")
    (worth, cost) = (@orders[buy].price * delivered, @orders[sell].price * released)
    is_allowed = @deals.size < @trade_limit
      or delivered == @orders[buy].left
      or released == @orders[sell].left
      or not @deals.any(deal => deal.buy == buy)
      or not @deals.any(deal => deal.sell == sell)
    if 1 <= released <= @orders[sell].left and cost <= worth and (is_allowed or not heeds_limit) {
      @reaches = reaches
      @orders[buy].left -= delivered
      @orders[sell].left -= released
      @deals.push(Deal { buy, sell, delivered, released, cents: cost + (worth - cost) / 2 })
      return true
    }
  }

  false
}

// The pairs whose prices meet, as written or after seepage, the most valuable first.
pub fn Model.meeting_pairs(self) -> List<(Int, Int)> {
  var pairs = List<(Int, Int)>()
  for buy, buyer in @orders {
    for sell, seller in @orders {
      if not buyer.is_buy or seller.is_buy { continue }
      if buyer.price >= seller.price or @gain((buy, sell)) >= 0 { pairs.push((buy, sell)) }
    }
  }

  pairs.sorted_by(pair => -@gain(pair))
}

// The spec's own words: accepts the most valuable workable trade, until there's none.
pub fn Model.clear_strictly(edit self) {
  for pair in @meeting_pairs() {
    if @trade(pair) { return @clear_strictly() }
  }
}

// The same, except that a pair that wasn't workable in its turn waits for the rest to have theirs.
// As NOTES.md says, it's tried again at most ten times.
pub fn Model.clear_in_sweeps(edit self, retries: Int = 10) {
  deal_count = @deals.size
  for pair in @meeting_pairs() { @take_turn(pair) }
  if @deals.size > deal_count and retries > 0 { @clear_in_sweeps(retries - 1) }
}

fn Model.has_units_left(self, pair: (Int, Int)) -> Bool {
  @orders[pair.0].left > 0 and @orders[pair.1].left > 0
}

fn Model.has_excuse(self, pair: (Int, Int), why: Str) -> Bool {
  @excuses.any(it => (it.buy, it.sell) == pair and it.why == why)
}

// A pair's excuse is the one from the last turn that it had, except that the limit on trades stays
// the reason once it has been. After seepage, it gets no more turns.
fn Model.take_turn(edit self, pair: (Int, Int)) {
  if not @has_units_left(pair) or @has_excuse(pair, "seepage") { return }
  was_limited = @has_excuse(pair, "trade_limit")
  @excuses.retain(excuse => (excuse.buy, excuse.sell) != pair)
  while @trade(pair) {}
  if @has_units_left(pair) {
    (reach, why) = @blame(pair)
    var unlimited = copy self
    is_limited = was_limited or unlimited.trade(pair, heeds_limit: false)
    @excuses.push(Excuse {
      buy: pair.0,
      sell: pair.1,
      reach,
      why: if is_limited { "trade_limit" } else { why },
    })
  }
}

fn Model.blame(self, pair: (Int, Int)) -> (Int, Text) {
  if @gain(pair) < 0 and @largest(pair) > 0 { return (@costliest(pair), "seepage") }
  match @deliver(pair, min(@largest(pair) + 1, @orders[pair.0].left)) {
    :too_high(reach) => (reach, "capacity")
    :too_low(reach) => (reach, "protected_flow")
    :made(_, _) => (@costliest(pair), if @gain(pair) < 0 { "seepage" } else { "rounding" })
  }
}

// The seeping reach on the pair's path without whose seepage the seller would give up the least. A
// tie goes to the one nearest the seller.
fn Model.costliest(self, pair: (Int, Int)) -> Int {
  path = @path_to_seller(pair)
  rate_without = path.reversed().filter(step => @reaches[step.0].lost_per_10k > 0).map(step => {
    (step.0, @exchange_rate(path.filter(other => other != step)))
  })

  var best = rate_without.first() else panic("nothing seeps, so nothing but a limit can stop it")
  for (reach, (given, got)) in rate_without {
    if given.mul(best.1.1).compare(best.1.0.mul(got)) < 0 { best = (reach, (given, got)) }
  }

  best.0
}
