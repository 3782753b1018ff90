// A slow, plain model of a round, which starts from the planner's entry and calls none of the real
// code. It moves water one unit at a time, ranks by exact fractions, and tries every size of trade.
import ./market { Listing }
import ./plan { Plan }

// `price` is in cents, and `left` is the units that are still to be traded.
data Order { is_buy: Bool, site: Int, price: Int, left: Int }
data Reach { from: Int, to: Int, low: Int, high: Int, lost_per_10k: Int, flow: Int }
pub data Deal { buy: Int, sell: Int, delivered: Int, released: Int, cents: Int }

pub type Model { orders: List<Order>, reaches: List<Reach>, pub deals: List<Deal> = [] }

pub fn Model.new(plan: Plan, listings: [Listing]) -> Model {
  Model {
    orders: listings.map(it => Order {
      is_buy: it.offer.side is :buy,
      site: it.site,
      price: it.offer.price.units,
      left: it.offer.units,
    }),
    reaches: List.filled_by(plan.channels.size, at => planned_reach(plan, at)),
  }
}

fn planned_reach(plan: Plan, at: Int) -> Reach {
  channel = plan.channels[at]
  Reach {
    from: plan.sites.find_where(site => site.name == channel.from) else panic("no such site"),
    to: plan.sites.find_where(site => site.name == channel.to) else panic("no such site"),
    low: channel.protected_flow,
    high: channel.capacity,
    lost_per_10k: channel.seepage_percent.units,
    flow: if channel.diversion is some(units) { Int(units) } else { spare(plan, channel.from) },
  }
}

// The water that reaches a site, less its allowances and diversions.
fn spare(plan: Plan, name: Str) -> Int {
  var left = 0
  for site in plan.sites {
    if site.name == name { left += site.inflow }
  }

  for allowance in plan.allowances {
    if allowance.site == name { left -= allowance.units }
  }

  for at, channel in plan.channels {
    if channel.to == name { left += planned_reach(plan, at).tail() }
    if channel.from == name { left -= channel.diversion else 0 }
  }

  left
}

// Whether every site has enough water and every channel is within its limits, before any trade.
pub fn is_workable(plan: Plan) -> Bool {
  plan.sites.all(site => spare(plan, site.name) >= 0)
    and Model(plan, []).reaches.all(reach => reach.is_within_limits())
}

pub fn Model.flows(self) -> List<Int> { @reaches.map(reach => reach.flow) }

fn Reach.tail(self) -> Int { @flow - (@flow * @lost_per_10k).ceil_div(10_000) }

fn Reach.is_within_limits(self) -> Bool { @low <= @tail() and @flow <= @high }

// The reaches from `site` to `goal`, each with whether it flows toward `site`.
fn Model.path(self, site: Int, goal: Int, came_by: Int = -1) -> List<(Int, Bool)>? {
  if site == goal { return List<(Int, Bool)>() }
  for at, reach in @reaches {
    if at == came_by or (reach.from != site and reach.to != site) { continue }
    var rest = @path(reach.from + reach.to - site, goal, at) else continue
    rest.insert(0, (at, reach.to == site))
    return rest
  }

  none
}

// The gain on a delivered unit, as a numerator and a denominator.
fn Model.gain(self, pair: (Int, Int)) -> (i128, i128) {
  (buyer, seller) = (@orders[pair.0], @orders[pair.1])
  var given: i128 = 1, got: i128 = 1
  for (at, flows_to_buyer) in @path(buyer.site, seller.site) else panic("it's a tree") {
    kept = 10_000 - @reaches[at].lost_per_10k
    given *= if flows_to_buyer { 10_000 } else { kept }
    got *= if flows_to_buyer { kept } else { 10_000 }
  }

  (got * buyer.price - given * seller.price, got)
}

// The reaches after a delivery, whatever their limits, and what the seller gives up for it.
fn Model.deliver(self, pair: (Int, Int), delivered: Int) -> (List<Reach>, Int) {
  var reaches = @reaches, short = delivered
  for (at, flows_to_buyer) in @path(@orders[pair.0].site, @orders[pair.1].site)
      else panic("it's a tree") {
    before = @reaches[at]
    if flows_to_buyer {
      while reaches[at].tail() < before.tail() + short { reaches[at].flow += 1 }
      short = reaches[at].flow - before.flow
    } else {
      reaches[at].flow -= short
      short = before.tail() - reaches[at].tail()
    }
  }

  (reaches, short)
}

// Makes the largest workable trade of a pair, and returns false if there's none.
fn Model.trade(edit self, pair: (Int, Int)) -> Bool {
  (buy, sell) = pair
  for delivered in reverse 1..@orders[buy].left + 1 {
    (reaches, released) = @deliver(pair, delivered)
    (worth, cost) = (@orders[buy].price * delivered, @orders[sell].price * released)
    is_within_limits = reaches.all(reach => reach.is_within_limits())
    if is_within_limits and 1 <= released <= @orders[sell].left and cost <= worth {
      @reaches = reaches
      @orders[buy].left -= delivered
      @orders[sell].left -= released
      @deals.push(Deal { buy, sell, delivered, released, cents: cost + (worth - cost) / 2 })
      return true
    }
  }

  false
}

fn Model.gainful_pairs(self) -> List<(Int, Int)> {
  var pairs = List<(Int, Int)>()
  for buy, buyer in @orders {
    for sell, seller in @orders {
      if buyer.is_buy and not seller.is_buy and @gain((buy, sell)).0 >= 0 {
        pairs.push((buy, sell))
      }
    }
  }

  pairs.sort_with((a, b) => @gain(a).0 * @gain(b).1 > @gain(b).0 * @gain(a).1)
  pairs
}

// The spec's own words: accepts the most valuable workable trade, until there's none.
pub fn Model.clear_strictly(edit self) {
  for pair in @gainful_pairs() {
    if @trade(pair) { return @clear_strictly() }
  }
}

// The same, except that a pair that wasn't workable in its turn waits for the rest to have theirs.
pub fn Model.clear_in_sweeps(edit self) {
  deal_count = @deals.size
  for pair in @gainful_pairs() {
    while @trade(pair) {}
  }

  if @deals.size > deal_count { @clear_in_sweeps() }
}

// Whether some delivery that the buyer still wants would take this channel past that limit.
pub fn Model.could_break(self, pair: (Int, Int), channel: Int, is_capacity: Bool) -> Bool {
  reach = @deliver(pair, @orders[pair.0].left).0[channel]
  if is_capacity { reach.flow > reach.high } else { reach.tail() < reach.low }
}

pub fn Model.is_loss(self, pair: (Int, Int)) -> Bool { @gain(pair).0 < 0 }
