import ./samples { new_holding }

test "a trader's offers to sell can't add up to more than their allowance" {
  var held = new_holding("farm", 0, 100)
  held.seal(Offer { id: "a", side: :sell, units: 60, price: 1 })
  held.seal(Offer { id: "b", side: :buy, units: 500, price: 0.50 })
  expect held.seal(Offer { id: "c", side: :sell, units: 41, price: 2 }) fails :over_allowance
  held.seal(Offer { id: "c", side: :sell, units: 40, price: 2 })

  expect held.withdraw("a") and not held.withdraw("a")
  held.seal(Offer { id: "d", side: :sell, units: 60, price: 3 })
  expect held.offers.map(offer => offer.id) == ["b", "c", "d"]
}

test "a trader has a quota of offers" {
  var held = new_holding("town", 0, 0)
  for number in 0..max_offers {
    held.seal(Offer { id: "{number}", side: :buy, units: 1, price: 1 })
  }

  expect held.seal(Offer { id: "extra", side: :buy, units: 1, price: 1 }) fails :too_many_offers
}

test "a trader's bids stay below their asking prices" {
  var held = new_holding("mill", 0, 100)
  held.seal(Offer { id: "a", side: :sell, units: 10, price: 5 })
  expect held.seal(Offer { id: "b", side: :buy, units: 10, price: 5 }) fails :trades_with_self
  held.seal(Offer { id: "b", side: :buy, units: 10, price: 4.99 })
  expect held.seal(Offer { id: "c", side: :sell, units: 10, price: 4.99 }) fails :trades_with_self
}

// The ids and the units of the offers that are left once the allowance has changed.
fn offers_after(earlier: Holding, allowance: Units) -> Text {
  var held = new_holding("farm", 0, allowance)
  held.inherit_offers(earlier)
  held.offers.map(offer => Text("{offer.id} {offer.units}")).join(", ")
}

test "a cut shrinks the dearest sale first, and of equals the later, and never a bid" {
  var held = new_holding("farm", 0, 200)
  held.seal(Offer { id: "a", side: :sell, units: 20, price: 3 })
  held.seal(Offer { id: "b", side: :buy, units: 500, price: 1 })
  held.seal(Offer { id: "c", side: :sell, units: 20, price: 3 })
  held.seal(Offer { id: "d", side: :sell, units: 80, price: 2 })

  expect offers_after(held, each(200, 201)) == "a 20, b 500, c 20, d 80"
  expect offers_after(held, 199) == "a 20, b 500, c 19, d 80"
  expect offers_after(held, 180) == "a 20, b 500, d 80"
  expect offers_after(held, 170) == "a 10, b 500, d 80"
  expect offers_after(held, 141) == "b 500, d 61"
  expect offers_after(held, each(80, 79, 0)) == "b 500"
}

test "in a holding from older data, the trader means to keep what's unoffered" {
  stored = Holding {
    grant: Grant { trader: "farm", site: 0, allowance: 141 },
    offers: [Offer { id: "a", side: :sell, units: 60, price: 2 }],
  }

  var raised = new_holding("farm", 0, 200)
  raised.inherit_offers(stored)
  for earlier in [stored, raised] {
    expect [141, 107, 81].map(units => offers_after(earlier, units)) == ["a 60", "a 26", ""]
  }
}

test "a holding that an earlier release stored is upgraded with nothing lost" {
  offers: List<Offer> = [Offer { id: "a", side: :sell, units: 60, price: 2 }]
  cut = Cut { entitlement: 200, limited_by: :channel("gorge") }
  kept = each(some(Units(70)), none)
  stored = HoldingV1 { trader: "farm", site: 3, allowance: 141, offers, priority: 2, cut, kept }
  expect Holding.upgrade(stored) == Holding {
    grant: Grant { trader: "farm", site: 3, allowance: 141, priority: 2, cut },
    offers,
    kept,
  }
}

type Few = Int where 1 <= it <= 5
type Allowed = Int where 0 <= it <= 20

type Step = seal(Side, units: Few, price: Few) | withdraw(Few) | revise(Allowed)

fn sales_in(offers: [Offer]) -> Int {
  offers.sum(it => if it.side is :sell { it.units } else { 0 })
}

// Takes units off the offers to sell, one at a time, until no more than `most` are for sale.
fn shrunk_to(offers: [Offer], most: Int) -> List<Offer> {
  var left = copy offers
  while sales_in(left) > most {
    sales = List.filled_by(left.size, at => at).filter(at => left[at].side is :sell)
    dearest = sales.max_by(at => (left[at].price, at)) else break
    if left[dearest].units == 1 { _ = left.remove(dearest) } else { left[dearest].units -= 1 }
  }

  left
}

test "after any history, a revision takes just the units that its trader needs to keep" (
  first: Allowed,
  steps: [Step; 16],
) {
  var held = new_holding("farm", 0, first), meant_to_keep = Int(first)
  for at, step in steps {
    match step {
      :seal(side, units, price) => {
        held.seal(Offer { id: "{at}", side, units, price: Money(price) }) catch _ { continue }
      }
      :withdraw(nth) => if not held.withdraw(held.offers.get(nth - 1)?.id else "") { continue }
      :revise(allowance) => {
        earlier = replace(edit held, new_holding("farm", 0, allowance))
        held.inherit_offers(earlier)
        expect held.offers == shrunk_to(earlier.offers, allowance - meant_to_keep)
        continue
      }
    }

    meant_to_keep = held.grant.allowance - sales_in(held.offers)
  }
}
