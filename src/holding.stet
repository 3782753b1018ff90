// A trader's part in one week's round: their grant and their sealed offers.
import server/store
import ./grant { Cut, Grant, Priority }
import ./river { Name, PositiveUnits, Units }

// Closing weighs every pair of offers, so its work grows with the square of this.
pub const max_offers = 4

pub type Money = Decimal(2)
pub type Price = Money where 0 <= it <= 1_000_000

pub type Side = buy | sell

// A buyer's units and price are for water that's delivered to them. A seller's are for water that
// they give up.
pub data Offer { id: Text, side: Side, units: PositiveUnits, price: Price }

fn Offer.units_for_sale(self) -> Units {
  if @side is :sell { @units } else { 0 }
}

fn units_for_sale(offers: [Offer]) -> Int { offers.sum(offer => offer.units_for_sale()) }

fn Offer.would_buy(self, other: Offer) -> Bool {
  @side is :buy and other.side is :sell and @price >= other.price
}

// `kept` is what the trader left unoffered when they last sealed or withdrew an offer, and is none
// in older data.
pub type Holding {
  pub readonly grant: Grant,
  pub readonly offers: List<Offer> = [],
  kept: Units? = none,
}
  claim @offers.size <= max_offers
  claim @offers.sum(offer => offer.units_for_sale()) <= @grant.allowance
  // Nobody sells water that they mean to keep.
  claim @offers.sum(offer => offer.units_for_sale()) <= max(@grant.allowance - (@kept else 0), 0)
  // Nobody trades with themselves.
  // allow(slow-guard): there are only a few offers.
  claim every offer in @offers { not @offers.any(other => offer.would_buy(other)) }
  // Sealing and withdrawing leave the planner's part alone.
  claim every method { @grant == old @grant }

pub Holding is Equal

pub fn Holding.new(grant: Grant) -> Holding { Holding { grant, kept: grant.allowance } }

fn Holding.meant_to_keep(self) -> Units {
  claim result == (@kept else (@grant.allowance - total_for_sale(@offers)))

  @kept else (@grant.allowance - units_for_sale(@offers))
}

pub type OfferError = too_many_offers | over_allowance | trades_with_self

pub fn Holding.seal(edit self, take offer: Offer) {
  claim @offers == if succeeds { old @offers + [old offer] } else { old @offers }
  claim if succeeds {
    @kept == @grant.allowance - total_for_sale(@offers)
  } else {
    @kept == old @kept
  }

  // An offer is accepted unless one of the three rules stands in its way.
  claim succeeds
    == ((old @offers).size < max_offers
      and (old @offers + [old offer]).sum(it => if it.side is :sell { it.units } else { 0 })
        <= @grant.allowance
      and every other in old @offers {
        other.side == old offer.side
          or if other.side is :buy {
            other.price < old offer.price
          } else {
            old offer.price < other.price
          }
      })

  if @offers.size == max_offers { fail OfferError.too_many_offers }
  for_sale = units_for_sale(@offers) + offer.units_for_sale()
  if for_sale > @grant.allowance { fail OfferError.over_allowance }
  if @offers.any(other => offer.would_buy(other) or other.would_buy(offer)) {
    fail OfferError.trades_with_self
  }

  @offers.push(offer)
  @kept = @grant.allowance - for_sale
}

// Returns false if there's no such offer.
pub fn Holding.withdraw(edit self, id: Str) -> Bool {
  claim match (old @offers).find_where(offer => offer.id == id) {
    some(position) => result and @offers == (old @offers).without(position)
    none => not result and @offers == old @offers
  }

  claim if result {
    @kept == @grant.allowance - total_for_sale(@offers)
  } else {
    @kept == old @kept
  }

  at = @offers.find_where(offer => offer.id == id) else return false
  _ = @offers.remove(at)
  @kept = @grant.allowance - units_for_sale(@offers)
  true
}

// Takes over the offers that the trader had before a revision. Those to sell shrink only as far
// as is needed to leave them what they meant to keep.
pub fn Holding.inherit_offers(edit self, earlier: Holding) {
  claim never panics
  claim terminates
  claim @meant_to_keep() == earlier.meant_to_keep()
  claim total_for_sale(@offers)
    == min(total_for_sale(earlier.offers), max(@grant.allowance - earlier.meant_to_keep(), 0))

  // What they meant to keep stays unoffered, as far as the new allowance goes.
  claim @grant.allowance - total_for_sale(@offers) >= min(earlier.meant_to_keep(), @grant.allowance)

  // No offer is new or larger, every bid stays, and without a cut nothing changes.
  claim every offer in @offers {
    any sealed in earlier.offers { offer.is_part_of(sealed) }
  }

  claim @offers.filter(it => it.side is :buy) == earlier.offers.filter(it => it.side is :buy)
  claim if @grant.allowance >= earlier.grant.allowance { @offers == earlier.offers }

  kept = earlier.meant_to_keep()
  var offers = copy earlier.offers, to_cut = units_for_sale(offers) - (@grant.allowance - kept)
  while to_cut > 0 {
    invariant total_for_sale(offers) - to_cut == @grant.allowance - kept
    decreases offers.size

    at = dearest_sale(offers) else break
    if offers[at].units > to_cut {
      offers[at].units -= to_cut
      break
    }

    to_cut -= offers.remove(at).units
  }

  @offers = offers
  @kept = kept
}

pub spec fn total_for_sale(offers: [Offer]) -> Int {
  offers.sum(offer => if offer.side is :sell { offer.units } else { 0 })
}

spec fn Offer.is_part_of(self, whole: Offer) -> Bool {
  @id == whole.id and @side == whole.side and @price == whole.price and @units <= whole.units
}

// Of equals, this is the one that was sealed last.
fn dearest_sale(offers: [Offer]) -> Size? {
  claim match result {
    some(dearest) => dearest < offers.size
      and offers[dearest].side is :sell
      and every at, other in offers {
        other.side is :buy
          or other.price < offers[dearest].price
          or (other.price == offers[dearest].price and at <= dearest)
      }
    none => every offer in offers { offer.side is :buy }
  }

  var dearest: Size? = none
  for at, offer in offers {
    if offer.side is :buy { continue }
    if dearest is some(other) and offers[other].price > offer.price { continue }
    dearest = at
  }

  dearest
}

// A trader who is revised to a higher allowance and then to a lower one has as much for sale as if
// they'd gone straight to the lower.
//
// This is a lemma, and nothing calls it. It can't be a `proof fn`, since a claim can't call a
// method that edits, as `inherit_offers` does. It's public so that it's proved without a caller.
pub fn detour_costs_nothing(earlier: Holding, higher: Grant, lower: Grant) -> ProofOnly<Bool> {
  require higher.allowance >= lower.allowance
  claim result

  var direct = Holding(lower), raised = Holding(higher), roundabout = Holding(lower)
  direct.inherit_offers(earlier)
  raised.inherit_offers(earlier)
  roundabout.inherit_offers(raised)
  proof_only(total_for_sale(roundabout.offers) == total_for_sale(direct.offers))
}

pub Holding is store.Row {
  version = 2

  fn upgrade(take stored: HoldingV1) -> Holding {
    HoldingV1 { trader, site, allowance, offers, priority, cut, kept } = stored
    Holding { grant: Grant { trader, site, allowance, priority, cut }, offers, kept }
  }
}

// A holding as earlier releases stored it. It's only read, to be upgraded.
type HoldingV1 {
  trader: Name,
  site: Size,
  allowance: Units,
  offers: List<Offer> = [],
  priority: Priority = 1,
  cut: Cut? = none,
  kept: Units? = none,
}
  claim @offers.size <= max_offers
  claim @offers.sum(offer => offer.units_for_sale()) <= @allowance
  claim @offers.sum(offer => offer.units_for_sale()) <= max(@allowance - (@kept else 0), 0)
  // allow(slow-guard): there are only a few offers.
  claim every offer in @offers { not @offers.any(other => offer.would_buy(other)) }

pub HoldingV1 is store.Row
