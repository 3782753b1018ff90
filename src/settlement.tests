import ./model { random_market }
import ./samples { buying, lower, mouth, selling, valley, weir }

fn holding_of(listing: Listing, id: Str) -> Holding {
  var held = Holding("trader", listing.site, 100)
  held.seal(Offer { ..listing.offer, id })
  held
}

test "offers are cleared in the order that they were sealed, and both sides hear of a refusal" {
  settled = settle(valley().river(), [
    holding_of(buying(mouth, 50, 3), "c"),
    holding_of(buying(mouth, 50, 3), "b"),
    holding_of(selling(weir, 100, 1), "a"),
  ])

  expect settled.statements.map(statement => Int(statement.to_pump())) == [100, 150, 50]
  expect settled.refusals == [
    OfferRefusals {
      holder: 2,
      offer_id: "a",
      refused: [Refused { counterpart: 2, channel: lower, reason: :capacity }],
    },
    OfferRefusals { holder: 1, offer_id: "b" },
    OfferRefusals {
      holder: 0,
      offer_id: "c",
      refused: [Refused { counterpart: 0, channel: lower, reason: :capacity }],
    },
  ]
}

test "bills honor each offer and cancel out, and the pumps take what the river gives" (seed: u64) {
  (planned, listings) = random_market(seed, [0, 2.5, 10, 50])
  holdings = List.filled_by(listings.size, at => holding_of(listings[at], "{99 - at}"))
  Settlement { outcome, statements, .. } = settle(planned, holdings)

  expect statements.sum(it => it.charges()) == statements.sum(it => it.credits())
  for at, statement in statements {
    offer = listings[at].offer
    expect statement.bought() + statement.sold() <= offer.units
    expect statement.charges() <= offer.price * statement.bought()
    expect statement.credits() >= offer.price * statement.sold()
  }

  for at, site in outcome.flowing.sites {
    extra = statements.filter(it => it.site == at).sum(it => it.to_pump() - it.allowance)
    expect site.taken == planned.sites[at].taken + extra
  }
}
