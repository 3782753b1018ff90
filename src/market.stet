// The offers, the trades made so far, and the river that they leave. Whatever order the trades are
// made in, the claims here hold.
import ./atlas { Passage, Ratio }
import ./holding { Money, Offer, Price }
import ./river { max_sites, PositiveUnits, River, Route, Units }

// Rounding to whole units can push a trade with a thin margin over the bid, where a slightly
// smaller one would fit. This many sizes are tried, from the largest down.
const sizes_tried = 50

// Two pairs can pass the same few units back and forth through a narrow channel. So after this many
// trades, each further one has to fill an offer or be an offer's first, which keeps the bills few
// enough to save. Only tests use another limit.
pub const default_trade_limit = 20_000

pub data Listing { offer: Offer, site: Size }

// An offer to buy and one to sell, by their positions in the listings.
pub data Pair { buy: Size, sell: Size }

// The seller gives up `released`, and the buyer gets `delivered` and pays the seller `amount`.
pub data Trade { pair: Pair, delivered: PositiveUnits, released: PositiveUnits, amount: Money }

// With `seepage`, the bid doesn't cover the water that's lost on the way. With `rounding` it would,
// but not in whole units. With `trade_limit`, the river and the prices allowed a trade.
pub type Reason = capacity | protected_flow | seepage | rounding | trade_limit
pub data Obstacle { channel: Size, reason: Reason }

// What's in a refused pair's way once a retry has run into `latest`. A pair that the limit stopped
// keeps that reason, since the river isn't to blame if later trades have taken its room.
pub fn Obstacle.after_retry(self, latest: Obstacle) -> Obstacle {
  if @reason is :trade_limit { latest.blamed_on_limit() } else { latest }
}

// The limit on trades belongs to no channel, so its refusal names the one that any other would.
fn Obstacle.blamed_on_limit(self) -> Obstacle { Obstacle { ..self, reason: :trade_limit } }

pub type Market {
  pub readonly listings: List<Listing>,
  pub readonly planned: River,
  pub readonly flowing: River,
  pub readonly trades: List<Trade> = [],
  pub readonly trade_limit: Size,
  unfilled: List<Units>,
}
  claim @unfilled.size == @listings.size
  claim every trade in @trades { honors_prices(trade, @listings) }
  // No offer is filled past its units.
  claim every at, listing in @listings {
    @trades.sum(trade => filled_by(trade, at)) + @unfilled[at] == listing.offer.units
  }
  // An offer allows two trades past the limit: the one that fills it, and its first.
  claim @trades.size
    <= @trade_limit + @unfilled.count(units => units == 0) + traded_count(@listings, @unfilled)
  // Trading leaves the planner's limits alone, and each site takes just what the trades give it.
  claim @flowing.is_same_course(@planned)
  claim every at, site in @flowing.sites {
    site.taken == @planned.sites[at].taken + @trades.sum(trade => brought_by(trade, @listings, at))
  }
  claim @flowing.channels.size < max_sites
  claim every listing in @listings { listing.site < @flowing.sites.size }
  // Every site takes at least the water that's still for sale there.
  claim every at, site in @flowing.sites { still_for_sale(@listings, @unfilled, at) <= site.taken }

// How many of the offers have had a trade.
spec fn traded_count(listings: [Listing], unfilled: [Units]) -> Int {
  range_list(0, listings.size).sum(at => has_traded(listings, unfilled, at))
}

spec fn has_traded(listings: [Listing], unfilled: [Units], at: Int) -> Int {
  if listings.get(at) is some(listing)
      and unfilled.get(at) is some(left)
      and left < listing.offer.units {
    1
  } else {
    0
  }
}

// An offer's first trade adds one to that count, and no trade lowers it.
proof fn trade_is_counted(listings: [Listing], before: [Units], after: [Units], at: Int) {
  require 0 <= at < listings.size and before.size == listings.size and after.size == listings.size
  require every other, left in after {
    if other == at { left < before[at] } else { left == before[other] }
  }

  claim traded_count(listings, after)
    >= traded_count(listings, before) + (if before[at] == listings[at].offer.units { 1 } else { 0 })

  sum_differs_at(
    range_list(0, listings.size),
    at,
    it => has_traded(listings, before, it),
    it => has_traded(listings, after, it),
  )
}

pub spec fn Listing.units_for_sale_at(self, site: Int) -> Int {
  if @offer.side is :sell and @site == site { @offer.units } else { 0 }
}

// Every listing is at a site of the river, and no site offers more water than it takes.
pub spec fn fit(listings: [Listing], planned: River) -> Bool {
  (every listing in listings { listing.site < planned.sites.size })
    and every at, site in planned.sites {
      listings.sum(listing => listing.units_for_sale_at(at)) <= site.taken
    }
}

spec fn still_for_sale(listings: [Listing], unfilled: [Units], site: Int) -> Int {
  range_list(0, listings.size).sum(at => left_for_sale(listings, unfilled, at, site))
}

spec fn left_for_sale(listings: [Listing], unfilled: [Units], at: Int, site: Int) -> Int {
  if listings.get(at) is some(listing)
      and listing.offer.side is :sell
      and listing.site == site
      and unfilled.get(at) is some(units) {
    units
  } else {
    0
  }
}

pub spec fn honors_prices(trade: Trade, listings: [Listing]) -> Bool {
  buy = listings.get(trade.pair.buy)?.offer else return false
  sell = listings.get(trade.pair.sell)?.offer else return false
  buy.side is :buy
    and trade.amount.units <= buy.price.units * trade.delivered
    and sell.side is :sell
    and trade.amount.units >= sell.price.units * trade.released
}

spec fn filled_by(trade: Trade, listing: Int) -> Int {
  (if trade.pair.buy == listing { trade.delivered } else { 0 })
    + (if trade.pair.sell == listing { trade.released } else { 0 })
}

pub spec fn brought_by(trade: Trade, listings: [Listing], site: Int) -> Int {
  (if listings.get(trade.pair.buy)?.site == site { trade.delivered } else { 0 })
    - (if listings.get(trade.pair.sell)?.site == site { trade.released } else { 0 })
}

// The units that a trade takes from some of the listings.
pub spec fn filled_among(trade: Trade, is_picked: [Bool]) -> Int {
  (if is_picked.get(trade.pair.buy) == true { trade.delivered } else { 0 })
    + (if is_picked.get(trade.pair.sell) == true { trade.released } else { 0 })
}

// Together, any of the listings are filled no further than their units. This adds up the first
// `count` listings' own limits, one at a time.
pub proof fn picked_stay_within(traded: Market, is_picked: [Bool], count: Int) {
  require 0 <= count <= is_picked.size and is_picked.size == traded.listings.size
  claim traded.trades.sum(trade => filled_among(trade, is_picked[..count]))
    <= range_list(0, count)
      .sum(at => if is_picked[at] { traded.listings[at].offer.units } else { 0 })

  if count > 0 { picked_stay_within(traded, is_picked, count - 1) }
}

pub fn Market.new(
  planned: River,
  listings: [Listing],
  trade_limit: Size = default_trade_limit,
) -> Market {
  proved require planned.channels.size < max_sites and fit(listings, planned)
  claim never panics
  claim result.planned == planned
    and result.listings == listings
    and result.trade_limit == trade_limit

  unfilled = listings.map(listing => Units(listing.offer.units))
  Market { listings, planned, flowing: planned, trade_limit, unfilled }
}

pub type Gain = Int where it >= -Int.max_value()

// The gain on each delivered unit, to the nearest millionth of a cent. A cost that's too large for
// an Int is far beyond any bid, so all of those count as the same.
pub fn gain_per_unit(bid: Price, ask: Price, ratio: Ratio) -> Gain {
  bid.units * 1_000_000 - (ratio.times(ask.units * 1_000_000) else Int.max_value())
}

// Splits a trade's gain evenly, with an odd cent going to the buyer. Returns none if there's a
// loss.
fn fair_amount(bid: Price, delivered: Units, ask: Price, released: Units) -> Money? {
  claim (result is none) == (ask * released > bid * delivered)
  claim if result is some(amount) {
    0 <= (bid * delivered - amount) - (amount - ask * released) <= 0.01
  }

  (most, least) = (bid * delivered, ask * released)
  if least > most { none } else { (least + most).div(2, :down) }
}

pub spec fn Market.units_left(self, listing: Int) -> Int { @unfilled.get(listing) else 0 }

// Whether both offers have units left.
pub fn Market.is_live(self, pair: Pair) -> Bool {
  @unfilled[pair.buy] > 0 and @unfilled[pair.sell] > 0
}

// Whether the limit on trades lets an offer trade this many of its units.
fn Market.limit_allows(self, listing: Size, units: Units) -> Bool {
  left = @unfilled[listing]
  @trades.size < @trade_limit or units == left or left == @listings[listing].offer.units
}

// The pair is an offer to buy and one to sell, and this is the way from its seller to its buyer.
// Unless seepage could make up the difference, their prices meet.
pub spec fn Pair.may_trade_by(self, passage: Passage, listings: [Listing], mapped: River) -> Bool {
  buy = listings.get(@buy) else return false
  sell = listings.get(@sell) else return false
  buy.offer.side is :buy
    and sell.offer.side is :sell
    and passage.leads(mapped, sell.site, buy.site)
    and (passage.leakiest is not none or buy.offer.price >= sell.offer.price)
}

// Makes the largest trade that it can between a live pair, or else returns what's in the way.
pub fn Market.try_trade(edit self, pair: Pair, passage: Passage) -> Obstacle? {
  proved require pair.may_trade_by(passage, @listings, @planned)
    and @units_left(pair.buy) > 0
    and @units_left(pair.sell) > 0
  claim never panics
  claim terminates
  claim match result {
    some(obstacle) => obstacle.channel < @planned.channels.size and self == old self
    none => @units_left(pair.buy) < (old self).units_left(pair.buy)
  }

  // The limit stops a pair only once it's been reached, and both offers have had a trade.
  claim if result?.reason == :trade_limit {
    @trades.size >= @trade_limit
      and @units_left(pair.buy) < @listings[pair.buy].offer.units
      and @units_left(pair.sell) < @listings[pair.sell].offer.units
  }

  most = @flowing.most_deliverable(passage.route, @unfilled[pair.sell], @unfilled[pair.buy])
  TradeSize { delivered, released } =
    @largest_affordable(pair, passage, most) else return @obstacle(pair, passage, most)

  // If this size fills neither offer, no smaller one would.
  if not (@limit_allows(pair.buy, delivered) or @limit_allows(pair.sell, released)) {
    return @obstacle(pair, passage, most).blamed_on_limit()
  }

  @accept(pair, passage.route, delivered)
  none
}

data TradeSize { delivered: PositiveUnits, released: PositiveUnits }

// Searches down from `most` delivered units for a trade that costs no more than the bid.
fn Market.largest_affordable(self, pair: Pair, passage: Passage, most: Units) -> TradeSize? {
  proved require pair.may_trade_by(passage, @listings, @flowing)
  proved require most == 0
    or (@flowing.quote(passage.route, most) is :needs(needed) and needed <= @units_left(pair.sell))
  claim never panics
  claim terminates
  claim if result is some(size) {
    size.delivered <= most
      and passage.route.needs_at(0, @flowing.channels, size.delivered) == size.released
      and size.released <= @units_left(pair.sell)
      and @listings[pair.sell].offer.price.units * size.released
        <= @listings[pair.buy].offer.price.units * size.delivered
  }

  // Without seepage nothing is rounded, so the first size works.
  claim if passage.leakiest is none and most > 0 {
    result is some(size) and size.delivered == most and size.released == most
  }

  if most == 0 { return none }
  (bid, ask) = (@listings[pair.buy].offer.price, @listings[pair.sell].offer.price)

  // No size can work if the smallest would cost more than the largest is worth.
  smallest = max(most - sizes_tried + 1, 1)
  if @flowing.quote(passage.route, smallest) is :needs(least) and ask * least > bid * most {
    return none
  }

  for less in 0..min(most, sizes_tried) {
    delivered = most - less

    // Going upstream, a very small trade can round to no release at all, and that isn't a sale.
    if @flowing.quote(passage.route, delivered) is :needs(released)
        and 0 < released <= @unfilled[pair.sell]
        and fair_amount(bid, delivered, ask, released) is not none {
      return TradeSize { delivered, released }
    }
  }

  none
}

// What on the river keeps a pair from filling an offer, when no more than `most` can be delivered.
fn Market.obstacle(self, pair: Pair, passage: Passage, most: Units) -> Obstacle {
  proved require pair.may_trade_by(passage, @listings, @flowing)
  proved require passage.leakiest is not none
    or (most < @units_left(pair.buy) and @flowing.quote(passage.route, most + 1) is :blocked(_, _))
  claim never panics
  claim terminates
  claim result.channel < @planned.channels.size and result.reason is not :trade_limit

  (bid, ask) = (@listings[pair.buy].offer.price, @listings[pair.sell].offer.price)
  is_losing = passage.leakiest is not none and gain_per_unit(bid, ask, passage.release_ratio) < 0

  // More room wouldn't help a pair that can't pay for the room that it has.
  if most < @unfilled[pair.buy]
      and (most == 0 or not is_losing)
      and @flowing.quote(passage.route, most + 1) is :blocked(channel, limit) {
    return Obstacle {
      channel,
      reason: match limit {
        :capacity => :capacity
        :protected_flow => :protected_flow
      },
    }
  }

  Obstacle {
    channel: passage.leakiest else panic("only seepage is rounded"),
    reason: if is_losing { :seepage } else { :rounding },
  }
}

fn Market.accept(edit self, pair: Pair, route: Route, delivered: PositiveUnits) {
  require @listings[pair.buy].offer.side is :buy and @listings[pair.buy].site == route.to
  require @listings[pair.sell].offer.side is :sell and @listings[pair.sell].site == route.from
  proved require route.runs_along(@flowing.channels) and delivered <= @unfilled[pair.buy]
  proved require route.needs_at(0, @flowing.channels, delivered) is some(needed)
    and 0 < needed <= @unfilled[pair.sell]
    and (@limit_allows(pair.buy, delivered) or @limit_allows(pair.sell, needed))
    and @listings[pair.sell].offer.price.units * needed
      <= @listings[pair.buy].offer.price.units * delivered
  claim never panics
  claim @units_left(pair.buy) < (old self).units_left(pair.buy)

  (bid, ask) = (@listings[pair.buy].offer.price, @listings[pair.sell].offer.price)
  prove @unfilled[pair.sell] <= still_for_sale(@listings, @unfilled, route.from) by {
    sum_without(
      range_list(0, @listings.size),
      pair.sell,
      at => left_for_sale(@listings, @unfilled, at, route.from),
    )
  }

  released = @flowing.transfer(route, delivered)
  amount = fair_amount(bid, delivered, ask, released) else panic("a transfer matches its quote")
  @trades.push(Trade { pair, delivered, released, amount })

  spec before = @unfilled
  @unfilled[pair.buy] -= delivered
  proof trade_is_counted(@listings, before, @unfilled, pair.buy)

  spec between = @unfilled
  @unfilled[pair.sell] -= released
  proof trade_is_counted(@listings, between, @unfilled, pair.sell)
}
