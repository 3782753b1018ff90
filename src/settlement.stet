// Turns a round's holdings into what's issued at closing.
import ./clearing { Clearing, Refusal }
import ./holding { Holding, max_offers, Money, Offer }
import ./market { Listing, Reason, Trade }
import ./plan { max_traders }
import ./river { max_sites, Name, PositiveUnits, River, Units }

// All that a trader is told about the offer on the other side of a trade.
pub data Counterpart { offer_id: Text, site: Size }

// The part of a settlement that isn't any one trader's.
pub data Outcome {
  flowing: River,
  counterparts: List<Counterpart>,
  trade_count: Size,
  refusal_count: Size,
}

// One side of a trade. `counterpart` is a position in the outcome's counterparts.
pub data BillLine {
  offer: Offer,
  counterpart: Size,
  delivered: PositiveUnits,
  released: PositiveUnits,
  amount: Money,
}

// A buyer pays no more per delivered unit than they bid, and a seller gets no less than they asked.
pub spec fn BillLine.keeps_price(self) -> Bool {
  match @offer.side {
    :buy => @amount.units <= @offer.price.units * @delivered
    :sell => @amount.units >= @offer.price.units * @released
  }
}

// What a line adds to its trader's bill, in cents.
pub spec fn BillLine.cents_due(self) -> Int {
  if @offer.side is :buy { @amount.units } else { -@amount.units }
}

// What a line adds to its trader's pumping.
pub spec fn BillLine.extra_water(self) -> Int {
  if @offer.side is :buy { @delivered } else { -@released }
}

pub data Statement { trader: Name, site: Size, allowance: Units, lines: List<BillLine> = [] }

pub spec fn Statement.cents_due(self) -> Int { @lines.sum(line => line.cents_due()) }

pub spec fn Statement.water(self) -> Int { @allowance + @lines.sum(line => line.extra_water()) }

pub fn Statement.bought(self) -> Int { @purchases().sum(line => line.delivered) }

pub fn Statement.sold(self) -> Int { @sales().sum(line => line.released) }

pub fn Statement.to_pump(self) -> Size { @allowance + @bought() - @sold() }

pub fn Statement.charges(self) -> Money { @purchases().sum(line => line.amount) }

pub fn Statement.credits(self) -> Money { @sales().sum(line => line.amount) }

fn Statement.purchases(self) -> List<BillLine> { @lines.filter(line => line.offer.side is :buy) }

fn Statement.sales(self) -> List<BillLine> { @lines.filter(line => line.offer.side is :sell) }

// One side of a refusal. A round can have two million of these, so they're kept small.
pub data Refused { counterpart: u16, channel: u16, reason: Reason }

// An offer's refused trades, the most valuable first. `holder` is a position in the holdings.
pub data OfferRefusals { holder: Size, offer_id: Text, refused: List<Refused> = [] }

// The statements are in the same order as the holdings.
pub data Settlement { outcome: Outcome, statements: List<Statement>, refusals: List<OfferRefusals> }

data HeldListing { holder: Size, listing: Listing }

// All that `settle` needs: the river is whole, and each site takes just its traders' allowances.
pub spec fn is_sound(planned: River, holdings: [Holding]) -> Bool {
  planned.is_whole()
    and holdings.size <= max_traders
    and (every held in holdings { held.site < planned.sites.size })
    and every at, site in planned.sites { site.taken == allowed_at(holdings, at) }
}

pub spec fn allowed_at(holdings: [Holding], site: Int) -> Int {
  holdings.sum(held => if held.site == site { held.allowance } else { 0 })
}

pub fn can_settle(planned: River, holdings: [Holding]) -> Bool {
  claim never panics
  claim result == is_sound(planned, holdings)

  planned.sites.size <= max_sites
    and river.is_in_one_piece(planned.channels, planned.sites.size)
    and holdings.size <= max_traders
    and holdings.all(held => held.site < planned.sites.size)
    and every at, site in planned.sites {
      site.taken == holdings.sum(held => if held.site == at { Int(held.allowance) } else { 0 })
    }
}

pub fn settle(planned: River, holdings: [Holding]) -> Settlement {
  proved require is_sound(planned, holdings)
  claim never panics
  claim terminates

  book = in_sealing_order(holdings)
  Clearing { traded, refusals } = clearing.clear(planned, book.map(held => held.listing))
  Settlement {
    outcome: Outcome {
      flowing: traded.flowing,
      counterparts: traded.listings.map(it => Counterpart { offer_id: it.offer.id, site: it.site }),
      trade_count: traded.trades.size,
      refusal_count: refusals.size,
    },
    statements: draw_up_statements(holdings, book, traded.trades),
    refusals: refusals_by_offer(book, refusals),
  }
}

spec fn HeldListing.is_from(self, holdings: [Holding]) -> Bool {
  holdings.get(@holder) is some(held)
    and held.site == @listing.site
    and held.offers.has(@listing.offer)
}

fn in_sealing_order(holdings: [Holding]) -> List<HeldListing> {
  claim never panics
  claim result.size <= holdings.size * max_offers
  claim every held in result { held.is_from(holdings) }
  claim every site: Int {
    result.sum(held => held.listing.units_for_sale_at(site)) <= allowed_at(holdings, site)
  }

  var book = List<HeldListing>()
  for holder, held in holdings {
    invariant book.size <= holder * max_offers
    invariant every entry in book { entry.is_from(holdings) }
    invariant every site: Int {
      book.sum(entry => entry.listing.units_for_sale_at(site))
        <= allowed_at(holdings[..holder], site)
    }

    book.append(held.offers.map(offer => HeldListing {
      holder,
      listing: Listing { offer, site: held.site },
    }))
  }

  book.sort_by(held => held.listing.offer.id[..])  // The store gives out ids in rising order.
  book
}

fn draw_up_statements(
  holdings: [Holding],
  book: [HeldListing],
  trades: [Trade],
) -> List<Statement> {
  proved require every held in book { held.is_from(holdings) }
  proved require every trade in trades {
    trade.pair.buy < book.size and trade.pair.sell < book.size
  }

  claim never panics

  var statements = holdings.map(held => Statement {
    trader: held.trader,
    site: held.site,
    allowance: held.allowance,
  })

  for trade in trades {
    Trade { pair, delivered, released, amount } = trade
    for (own, counterpart) in [(pair.buy, pair.sell), (pair.sell, pair.buy)] {
      line = BillLine { offer: book[own].listing.offer, counterpart, delivered, released, amount }
      statements[book[own].holder].lines.push(line)
    }
  }

  statements
}

fn refusals_by_offer(book: [HeldListing], refusals: [Refusal]) -> List<OfferRefusals> {
  proved require book.size <= max_traders * max_offers
  proved require every refusal in refusals {
    refusal.pair.buy < book.size
      and refusal.pair.sell < book.size
      and refusal.obstacle.channel < max_sites
  }

  claim never panics

  var by_offer =
    book.map(held => OfferRefusals { holder: held.holder, offer_id: held.listing.offer.id })
  for refusal in refusals {
    Refusal { pair, obstacle } = refusal
    for (own, other) in [(pair.buy, pair.sell), (pair.sell, pair.buy)] {
      by_offer[own].refused.push(Refused {
        counterpart: u16(other),
        channel: u16(obstacle.channel),
        reason: obstacle.reason,
      })
    }
  }

  by_offer
}
