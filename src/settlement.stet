// Turns a round's holdings into what's issued at closing.
import server/store
import ./clearing { Clearing, Refusal }
import ./grant { Grant }
import ./holding { Holding, max_offers, Money, Offer }
import ./market { brought_by, filled_among, Listing, Market, Reason, Trade }
import ./plan { max_traders }
import ./river { max_sites, Name, PositiveUnits, River, Units }

part settlement_proofs

// All that a trader is told about the offer on the other side of a trade.
pub data Counterpart { offer_id: Text, site: Size }

// The part of a settlement that isn't any one trader's.
pub data Outcome { flowing: River, counterparts: List<Counterpart> }
pub Outcome is store.Row { removed = ["trade_count", "refusal_count"] }

// One side of a trade. `counterpart` is a position in the outcome's counterparts.
pub data BillLine {
  offer: Offer,
  counterpart: Size,
  delivered: PositiveUnits,
  released: PositiveUnits,
  amount: Money,
}

// A buyer pays no more per delivered unit than they bid, and a seller gets no less than they asked.
pub spec fn BillLine.keeps_price(self) -> Bool {
  match @offer.side {
    :buy => @amount.units <= @offer.price.units * @delivered
    :sell => @amount.units >= @offer.price.units * @released
  }
}

// What a line adds to its trader's bill, in cents.
pub spec fn BillLine.cents_due(self) -> Int {
  if @offer.side is :buy { @amount.units } else { -@amount.units }
}

// What a line adds to its trader's pumping.
pub spec fn BillLine.extra_water(self) -> Int {
  if @offer.side is :buy { @delivered } else { -@released }
}

pub data Statement { trader: Name, site: Size, allowance: Units, lines: List<BillLine> = [] }

pub spec fn Statement.cents_due(self) -> Int { @lines.sum(line => line.cents_due()) }

pub spec fn Statement.water(self) -> Int { @allowance + @lines.sum(line => line.extra_water()) }

// The units that were bought or sold under some of the trader's offers.
spec fn Statement.filled(self, picked: [Offer]) -> Int {
  @lines.sum(line => if picked.has(line.offer) { line.extra_water().abs() } else { 0 })
}

spec fn units_if_picked(offer: Offer, picked: [Offer]) -> Int {
  if picked.has(offer) { offer.units } else { 0 }
}

// The statement is this holder's, and each line is for one of their offers, at its price or better.
spec fn Statement.is_fair_to(self, held: Holding) -> Bool {
  @trader == held.grant.trader
    and @site == held.grant.site
    and @allowance == held.grant.allowance
    and every line in @lines { held.offers.has(line.offer) and line.keeps_price() }
}

spec fn water_at(statements: [Statement], site: Int) -> Int {
  statements.sum(statement => if statement.site == site { statement.water() } else { 0 })
}

spec fn line_count(statements: [Statement]) -> Int {
  statements.sum(statement => statement.lines.size)
}

// Each line's other offer is one of the outcome's, and no amount is negative.
pub fn Statement.can_be_billed(self, outcome: Outcome) -> Bool {
  @lines.all(line => {
    line.amount >= 0
      and outcome.counterparts.get(line.counterpart) is some(other)
      and other.site < outcome.flowing.sites.size
  })
}

pub fn Statement.bought(self) -> Int { @purchases().sum(line => line.delivered) }

pub fn Statement.sold(self) -> Int { @sales().sum(line => line.released) }

pub fn Statement.to_pump(self) -> Size { @allowance + @bought() - @sold() }

pub fn Statement.cents_charged(self) -> i128 { @purchases().sum(line => i128(line.amount.units)) }

pub fn Statement.cents_credited(self) -> i128 { @sales().sum(line => i128(line.amount.units)) }

fn Statement.purchases(self) -> List<BillLine> { @lines.filter(line => line.offer.side is :buy) }

fn Statement.sales(self) -> List<BillLine> { @lines.filter(line => line.offer.side is :sell) }

// One side of a refusal. A round can have two million of these, so they're kept small.
pub data Refused { counterpart: u16, channel: u16, reason: Reason }

// An offer's refused trades, the most valuable first. `holder` is a position in the holdings.
pub data OfferRefusals { holder: Size, offer_id: Text, refused: List<Refused> = [] }

// The statements are in the same order as the holdings.
pub data Settlement { outcome: Outcome, statements: List<Statement>, refusals: List<OfferRefusals> }

data HeldListing { holder: Size, listing: Listing }

// All that `settle` needs: the river is whole, and each site takes just its traders' allowances.
pub spec fn is_sound(planned: River, grants: [Grant]) -> Bool {
  planned.is_whole()
    and grants.size <= max_traders
    and (every granted in grants { granted.site < planned.sites.size })
    and every at, site in planned.sites { site.taken == allowed_at(grants, at) }
}

pub spec fn allowed_at(grants: [Grant], site: Int) -> Int {
  grants.sum(granted => if granted.site == site { granted.allowance } else { 0 })
}

pub fn can_settle(planned: River, grants: [Grant]) -> Bool {
  claim never panics
  claim result == is_sound(planned, grants)

  planned.sites.size <= max_sites
    and river.is_in_one_piece(planned.channels, planned.sites.size)
    and grants.size <= max_traders
    and grants.all(granted => granted.site < planned.sites.size)
    and every at, site in planned.sites {
      site.taken
        == grants.sum(granted => if granted.site == at { Int(granted.allowance) } else { 0 })
    }
}

pub spec fn grants_of(holdings: [Holding]) -> [Grant] { holdings.map(held => held.grant) }

pub fn settle(planned: River, holdings: [Holding]) -> Settlement {
  proved require is_sound(planned, grants_of(holdings))
  claim never panics
  claim terminates
  claim result.outcome.flowing.is_same_course(planned)
  claim result.statements.size == holdings.size
  claim every at, statement in result.statements { statement.is_fair_to(holdings[at]) }
  claim every statement in result.statements { statement.can_be_billed(result.outcome) }

  // No offer is filled past its units, and nor is any group of a trader's offers.
  claim every at, statement in result.statements {
    every picked: List<Offer> {
      statement.filled(picked) <= holdings[at].offers.sum(offer => units_if_picked(offer, picked))
    }
  }

  // Nobody is told to pump less than nothing, and each site's pumps take just what the river gives.
  claim every statement in result.statements { statement.water() >= 0 }
  claim every at, site in result.outcome.flowing.sites {
    water_at(result.statements, at) == site.taken
  }

  // The buyers pay just what the sellers get.
  claim result.statements.sum(statement => statement.cents_due()) == 0

  // The bills can be saved in one change, and read in one reply. A line takes under 100 bytes in
  // the store, and under 1 KB in a reply.
  claim line_count(result.statements) <= 50_000

  book = in_sealing_order(holdings)
  Clearing { traded, refusals } = clearing.clear(planned, book.map(held => held.listing))
  statements = draw_up_statements(holdings, book, traded)

  prove every at, statement in statements { statement.water() >= 0 } by {
    sells_within_allowance(statement, holdings[at])
  }

  Settlement {
    outcome: Outcome {
      flowing: traded.flowing,
      counterparts: traded.listings.map(it => Counterpart { offer_id: it.offer.id, site: it.site }),
    },
    statements,
    refusals: refusals_by_offer(book, refusals),
  }
}

fn in_sealing_order(holdings: [Holding]) -> List<HeldListing> {
  claim never panics
  claim result.size <= holdings.size * max_offers
  claim every held in result { held.is_from(holdings) }
  claim every site: Int {
    result.sum(held => held.listing.units_for_sale_at(site))
      <= allowed_at(grants_of(holdings), site)
  }

  // Every offer is listed just once.
  claim every holder, held in holdings {
    every picked: List<Offer> {
      units_listed(result, holder, picked)
        == held.offers.sum(offer => units_if_picked(offer, picked))
    }
  }

  var book = List<HeldListing>()
  for holder, held in holdings {
    invariant every at, other in holdings {
      every picked: List<Offer> {
        units_listed(book, at, picked)
          == if at < holder { other.offers.sum(offer => units_if_picked(offer, picked)) } else { 0 }
      }
    }

    book.append(held.offers.map(offer => HeldListing {
      holder,
      listing: Listing { offer, site: held.grant.site },
    }))
  }

  book.sort_by(held => held.listing.offer.id[..])  // The store gives out ids in rising order.
  book
}

fn draw_up_statements(holdings: [Holding], book: [HeldListing], traded: Market) -> List<Statement> {
  proved require every held in book { held.is_from(holdings) }
  proved require traded.listings == book.map(held => held.listing)
  claim never panics
  claim are_fair(result, holdings) and total_due(result) == 0
  claim are_of_book(result, book.size)
  claim line_count(result) == 2 * traded.trades.size
  claim every site: Int {
    water_at(result, site)
      == allowed_at(grants_of(holdings), site)
        + traded.trades.sum(trade => brought_by(trade, traded.listings, site))
  }

  claim every holder, statement in result {
    every picked: List<Offer> {
      statement.filled(picked) <= units_listed(book, holder, picked)
    }
  }

  var statements = holdings.map(held => Statement {
    trader: held.grant.trader,
    site: held.grant.site,
    allowance: held.grant.allowance,
  })

  for done, trade in traded.trades {
    invariant are_fair(statements, holdings) and total_due(statements) == 0
    invariant are_of_book(statements, book.size)
    invariant line_count(statements) == 2 * done
    invariant every site: Int {
      water_at(statements, site)
        == allowed_at(grants_of(holdings), site)
          + traded.trades[..done].sum(it => brought_by(it, traded.listings, site))
    }

    invariant every holder, statement in statements {
      every picked: List<Offer> {
        statement.filled(picked)
          == traded.trades[..done].sum(it => filled_among(it, picks(book, holder, picked)))
      }
    }

    add_both_sides(edit statements, trade, book, proof_only(holdings))
  }

  prove every holder, statement in statements {
    every picked: List<Offer> {
      statement.filled(picked) <= units_listed(book, holder, picked)
    }
  } by {
    spec is_picked = picks(book, holder, picked)
    market.picked_stay_within(traded, is_picked, book.size)
    prove is_picked[..book.size] == is_picked
    prove range_list(0, book.size)
        .sum(at => if is_picked[at] { traded.listings[at].offer.units } else { 0 })
      == units_listed(book, holder, picked)
  }

  statements
}

fn add_both_sides(
  edit statements: [Statement],
  trade: Trade,
  book: [HeldListing],
  holdings: ProofOnly<[Holding]>,
) {
  spec listings = book.map(held => held.listing)
  proved require are_fair(statements, holdings) and market.honors_prices(trade, listings)
  proved require every held in book { held.is_from(holdings) }
  claim never panics
  claim are_fair(statements, holdings) and total_due(statements) == total_due(old statements)
  claim if are_of_book(old statements, book.size) { are_of_book(statements, book.size) }
  claim line_count(statements) == line_count(old statements) + 2
  claim every site: Int {
    water_at(statements, site) == water_at(old statements, site) + brought_by(trade, listings, site)
  }

  claim every holder, statement in statements {
    every picked: List<Offer> {
      statement.filled(picked)
        == (old statements)[holder].filled(picked)
          + filled_among(trade, picks(book, holder, picked))
    }
  }

  Trade { pair, delivered, released, amount } = trade
  (buyer, seller) = (book[pair.buy], book[pair.sell])
  purchase = BillLine {
    offer: buyer.listing.offer,
    counterpart: pair.sell,
    delivered,
    released,
    amount,
  }

  sale = BillLine { ..purchase, offer: seller.listing.offer, counterpart: pair.buy }
  statements[buyer.holder].lines.push(purchase)
  statements[seller.holder].lines.push(sale)
}

fn refusals_by_offer(book: [HeldListing], refusals: [Refusal]) -> List<OfferRefusals> {
  proved require book.size <= max_traders * max_offers
  proved require every refusal in refusals {
    refusal.pair.buy < book.size
      and refusal.pair.sell < book.size
      and refusal.obstacle.channel < max_sites
  }

  claim never panics

  var by_offer =
    book.map(held => OfferRefusals { holder: held.holder, offer_id: held.listing.offer.id })
  for refusal in refusals {
    Refusal { pair, obstacle } = refusal
    for (own, other) in [(pair.buy, pair.sell), (pair.sell, pair.buy)] {
      by_offer[own].refused.push(Refused {
        counterpart: u16(other),
        channel: u16(obstacle.channel),
        reason: obstacle.reason,
      })
    }
  }

  by_offer
}
