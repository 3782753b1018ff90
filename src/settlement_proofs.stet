// The terms and the lemma that only the proof of `settle` uses.
part of settlement

spec fn are_fair(statements: [Statement], holdings: [Holding]) -> Bool {
  statements.size == holdings.size
    and every at, statement in statements { statement.is_fair_to(holdings[at]) }
}

// Each line is one side of a trade among the book's offers, which the buyer pays for.
spec fn are_of_book(statements: [Statement], offer_count: Int) -> Bool {
  every statement in statements {
    every line in statement.lines { line.counterpart < offer_count and line.amount >= 0 }
  }
}

spec fn total_due(statements: [Statement]) -> Int {
  statements.sum(statement => statement.cents_due())
}

// The listing is one of the picked offers of this holder's.
spec fn HeldListing.is_picked(self, holder: Int, picked: [Offer]) -> Bool {
  @holder == holder and picked.has(@listing.offer)
}

spec fn units_listed(book: [HeldListing], holder: Int, picked: [Offer]) -> Int {
  book.sum(held => if held.is_picked(holder, picked) { held.listing.offer.units } else { 0 })
}

spec fn picks(book: [HeldListing], holder: Int, picked: [Offer]) -> [Bool] {
  book.map(held => held.is_picked(holder, picked))
}

spec fn HeldListing.is_from(self, holdings: [Holding]) -> Bool {
  holdings.get(@holder) is some(held)
    and held.grant.site == @listing.site
    and held.offers.has(@listing.offer)
}

// A trader's offers to sell add up to no more than their allowance, so their sales don't either.
proof fn sells_within_allowance(statement: Statement, held: Holding) {
  require statement.is_fair_to(held)
  require every picked: List<Offer> {
    statement.filled(picked) <= held.offers.sum(offer => units_if_picked(offer, picked))
  }

  claim statement.water() >= 0

  spec sales = held.offers.filter(offer => offer.side is :sell)
  prove held.offers.sum(offer => units_if_picked(offer, sales)) <= held.grant.allowance
  prove statement.lines.sum(line => line.extra_water()) + statement.filled(sales) >= 0
}
