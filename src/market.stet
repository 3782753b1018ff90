// The offers, the trades made so far, and the river that they leave. Whatever order the trades are
// made in, the claims here hold.
import ./atlas { Passage }
import ./holding { Money, Offer, Price }
import ./river { PositiveUnits, River, Route, Units }

// Rounding to whole units can push a trade with a thin margin over the bid, where a slightly
// smaller one would fit. This many sizes are tried, from the largest down.
const sizes_tried = 50

pub data Listing { offer: Offer, site: Size }

// An offer to buy and one to sell, by their positions in the listings.
pub data Pair { buy: Size, sell: Size }

// The seller gives up `released`, and the buyer gets `delivered` and pays the seller `amount`.
pub data Trade { pair: Pair, delivered: PositiveUnits, released: PositiveUnits, amount: Money }

// With `seepage`, the bid doesn't cover the water that's lost on the way. With `rounding` it would,
// but not in whole units.
pub type Reason = capacity | protected_flow | seepage | rounding
pub data Obstacle { channel: Size, reason: Reason }

pub type Market {
  pub readonly listings: List<Listing>,
  pub readonly planned: River,
  pub readonly flowing: River,
  pub readonly trades: List<Trade> = [],
  unfilled: List<Units>,
}
  claim @unfilled.size == @listings.size
  claim every trade in @trades { honors_prices(trade, @listings) }
  // No offer is filled past its units.
  claim every at, listing in @listings {
    @trades.sum(trade => filled_by(trade, at)) + @unfilled[at] == listing.offer.units
  }
  // Trading leaves the planner's limits alone, and each site takes just what the trades give it.
  claim @flowing.is_same_course(@planned)
  claim every at, site in @flowing.sites {
    site.taken == @planned.sites[at].taken + @trades.sum(trade => brought_by(trade, @listings, at))
  }

spec fn honors_prices(trade: Trade, listings: [Listing]) -> Bool {
  buy = listings.get(trade.pair.buy)?.offer else return false
  sell = listings.get(trade.pair.sell)?.offer else return false
  buy.side is :buy
    and trade.amount.units <= buy.price.units * trade.delivered
    and sell.side is :sell
    and trade.amount.units >= sell.price.units * trade.released
}

spec fn filled_by(trade: Trade, listing: Int) -> Int {
  (if trade.pair.buy == listing { trade.delivered } else { 0 })
    + (if trade.pair.sell == listing { trade.released } else { 0 })
}

spec fn brought_by(trade: Trade, listings: [Listing], site: Int) -> Int {
  (if listings.get(trade.pair.buy)?.site == site { trade.delivered } else { 0 })
    - (if listings.get(trade.pair.sell)?.site == site { trade.released } else { 0 })
}

pub fn Market.new(planned: River, listings: [Listing]) -> Market {
  unfilled = listings.map(listing => Units(listing.offer.units))
  Market { listings, planned, flowing: planned, unfilled }
}

// Splits a trade's gain evenly, with an odd cent going to the buyer. Returns none if there's a
// loss.
fn fair_amount(bid: Price, delivered: Units, ask: Price, released: Units) -> Money? {
  claim (result is none) == (ask * released > bid * delivered)
  claim if result is some(amount) {
    0 <= (bid * delivered - amount) - (amount - ask * released) <= 0.01
  }

  (most, least) = (bid * delivered, ask * released)
  if least > most { none } else { (least + most).div(2, :down) }
}

// Whether both offers have units left.
pub fn Market.is_live(self, pair: Pair) -> Bool {
  @unfilled[pair.buy] > 0 and @unfilled[pair.sell] > 0
}

// Makes the largest trade that it can between a live pair, or else returns what's in the way.
pub fn Market.try_trade(edit self, pair: Pair, passage: Passage) -> Obstacle? {
  (buy, sell, route) = (@listings[pair.buy], @listings[pair.sell], passage.route)
  wanted = @unfilled[pair.buy]
  most = @flowing.most_deliverable(route, @unfilled[pair.sell], wanted)
  for less in 0..min(most, sizes_tried) {
    delivered = most - less

    // Going upstream, a very small trade can round to no release at all, and that isn't a sale.
    if @flowing.quote(route, delivered) is :needs(released)
        and released > 0
        and fair_amount(buy.offer.price, delivered, sell.offer.price, released) is not none {
      @accept(pair, route, delivered)
      return none
    }
  }

  if most < wanted and @flowing.quote(route, most + 1) is :blocked(channel, limit) {
    return Obstacle {
      channel,
      reason: match limit {
        :capacity => :capacity
        :protected_flow => :protected_flow
      },
    }
  }

  Obstacle { channel: passage.leakiest else panic("only seepage is rounded"), reason: :rounding }
}

fn Market.accept(edit self, pair: Pair, route: Route, delivered: PositiveUnits) {
  require @listings[pair.buy].offer.side is :buy and @listings[pair.buy].site == route.to
  require @listings[pair.sell].offer.side is :sell and @listings[pair.sell].site == route.from

  (bid, ask) = (@listings[pair.buy].offer.price, @listings[pair.sell].offer.price)
  released = @flowing.transfer(route, delivered)
  amount = fair_amount(bid, delivered, ask, released) else panic("a transfer matches its quote")
  @trades.push(Trade { pair, delivered, released, amount })
  @unfilled[pair.buy] -= delivered
  @unfilled[pair.sell] -= released
}
