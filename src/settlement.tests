import ./random_round { huge, RandomRound, small }
import ./samples { buying, lower, mouth, new_holding, selling, valley, weir }

fn holding_of(listing: Listing, id: Str) -> Holding {
  var held = new_holding("trader", listing.site, 100)
  held.seal(Offer { ..listing.offer, id })
  held
}

test "offers are cleared in the order that they were sealed, and both sides hear of a refusal" {
  settled = settle(valley().allot().planned, [
    holding_of(buying(mouth, 50, 3), "c"),
    holding_of(buying(mouth, 50, 3), "b"),
    holding_of(selling(weir, 100, 1), "a"),
  ])

  expect settled.statements.map(statement => Int(statement.to_pump())) == [100, 150, 50]
  expect settled.refusals == [
    OfferRefusals {
      holder: 2,
      offer_id: "a",
      refused: [Refused { counterpart: 2, channel: lower, reason: :capacity }],
    },
    OfferRefusals { holder: 1, offer_id: "b" },
    OfferRefusals {
      holder: 0,
      offer_id: "c",
      refused: [Refused { counterpart: 0, channel: lower, reason: :capacity }],
    },
  ]
}

test "bills honor each offer and cancel out, and the pumps take what the river gives" (seed: u64) {
  RandomRound { plan, holdings, .. } = RandomRound(seed, each(small, huge))
  Settlement { outcome, statements, .. } = settle(plan.allot().planned, holdings)

  expect statements.sum(it => it.cents_charged()) == statements.sum(it => it.cents_credited())
  for at, statement in statements {
    expect statement.lines.all(line => holdings[at].offers.has(line.offer))
    for offer in holdings[at].offers {
      own = Statement { ..statement, lines: statement.lines.filter(line => line.offer == offer) }
      expect own.bought() + own.sold() <= offer.units
      expect own.cents_charged() <= offer.price.units * own.bought()
      expect own.cents_credited() >= offer.price.units * own.sold()
    }
  }

  for at, site in outcome.flowing.sites {
    expect site.taken == statements.filter(it => it.site == at).sum(it => it.to_pump())
  }
}
