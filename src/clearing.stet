// Gives each pair of offers its turn to trade, the most valuable first.
import ./atlas { Atlas, Passage }
import ./market { default_trade_limit, Gain, gain_per_unit, Listing, Market, Obstacle, Pair }
import ./river { River }

// A trade in the opposite direction can make room for one that was refused, so the refused pairs
// get more turns until none of them trades. The limit stops two such pairs from passing a few units
// back and forth through a narrow channel for hours.
const max_retries = 10

// A trade that wasn't made, or the rest of one that was cut down.
pub data Refusal { pair: Pair, obstacle: Obstacle }

pub spec fn Refusal.is_within(self, listings: [Listing], planned: River) -> Bool {
  @pair.buy < listings.size
    and @pair.sell < listings.size
    and @obstacle.channel < planned.channels.size
}

pub data Clearing { traded: Market, refusals: List<Refusal> }

// The listings are in the order that they were sealed, which settles ties.
pub fn clear(
  planned: River,
  listings: [Listing],
  trade_limit: Size = default_trade_limit,
) -> Clearing {
  proved require planned.is_whole() and market.fit(listings, planned)
  claim never panics
  claim terminates
  claim every refusal in result.refusals { refusal.is_within(listings, planned) }
  claim result.traded.planned == planned and result.traded.listings == listings
  claim result.traded.trade_limit == trade_limit

  routes = Atlas(planned)
  var traded = Market(planned, listings, trade_limit), refusals = List<Refusal>()
  for candidate in ranked(listings, routes, proof_only(planned)) {
    invariant may_be_retried(refusals, listings, routes, planned)

    pair = candidate.pair
    if not traded.is_live(pair) { continue }
    passage = passage_between(pair, listings, routes)
    if take_turn(edit traded, pair, passage) is some(obstacle) {
      refusals.push(Refusal { pair, obstacle })
    }
  }

  for _ in 0..max_retries {
    trade_count = traded.trades.size
    refusals = retry(edit traded, refusals, routes)
    if traded.trades.size == trade_count { break }
  }

  Clearing { traded, refusals }
}

spec fn may_trade(pair: Pair, listings: [Listing], routes: Atlas, planned: River) -> Bool {
  buy = listings.get(pair.buy) else return false
  sell = listings.get(pair.sell) else return false
  routes.find(sell.site, buy.site) is some(passage)
    and pair.may_trade_by(passage, listings, planned)
}

spec fn may_be_retried(
  refusals: [Refusal],
  listings: [Listing],
  routes: Atlas,
  planned: River,
) -> Bool {
  every refusal in refusals {
    refusal.is_within(listings, planned) and may_trade(refusal.pair, listings, routes, planned)
  }
}

// Trades until one of the offers is filled, or else returns what stopped it.
fn take_turn(edit traded: Market, pair: Pair, passage: Passage) -> Obstacle? {
  proved require pair.may_trade_by(passage, traded.listings, traded.planned)
  claim never panics
  claim terminates
  claim if result is some(obstacle) { obstacle.channel < traded.planned.channels.size }

  while traded.is_live(pair) {
    decreases traded.units_left(pair.buy)

    if traded.try_trade(pair, passage) is some(obstacle) { return obstacle }
  }

  none
}

// Returns the refusals that still stand. One whose offer has since been filled elsewhere is kept,
// as it explains why that trader had to settle for a worse price. So is one for seepage, which
// could only trade what rounding leaves spare, and is slow to try.
fn retry(edit traded: Market, refusals: [Refusal], routes: Atlas) -> List<Refusal> {
  proved require may_be_retried(refusals, traded.listings, routes, traded.planned)
  claim never panics
  claim terminates
  claim may_be_retried(result, traded.listings, routes, traded.planned)

  var standing = List<Refusal>()
  for refusal in refusals {
    pair = refusal.pair
    if refusal.obstacle.reason is :seepage or not traded.is_live(pair) {
      standing.push(refusal)
      continue
    }

    passage = passage_between(pair, traded.listings, routes)
    if take_turn(edit traded, pair, passage) is some(obstacle) {
      standing.push(Refusal { pair, obstacle: refusal.obstacle.after_retry(obstacle) })
    }
  }

  standing
}

fn passage_between(pair: Pair, listings: [Listing], routes: Atlas) -> read Passage {
  from routes

  routes.passage(listings[pair.sell].site, listings[pair.buy].site)
}

data Candidate { pair: Pair, gain: Gain }

// The pairs whose prices meet, either as they're written or once seepage is counted.
fn ranked(listings: [Listing], routes: Atlas, planned: ProofOnly<River>) -> List<Candidate> {
  proved require routes.covers(planned) and market.fit(listings, planned)
  claim never panics
  claim terminates
  claim every candidate in result { may_trade(candidate.pair, listings, routes, planned) }

  var candidates = List<Candidate>()
  for buy, buyer in listings {
    if buyer.offer.side is not :buy { continue }
    for sell, seller in listings {
      if seller.offer.side is not :sell { continue }
      (bid, ask) = (buyer.offer.price, seller.offer.price)
      passage = routes.passage(seller.site, buyer.site)
      gain = gain_per_unit(bid, ask, passage.release_ratio)
      if bid >= ask or (gain >= 0 and passage.leakiest is not none) {
        candidates.push(Candidate { pair: Pair { buy, sell }, gain })
      }
    }
  }

  candidates.sort_by(candidate => -candidate.gain)
  candidates
}
