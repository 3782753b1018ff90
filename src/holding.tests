test "a trader's offers to sell can't add up to more than their allowance" {
  var held = Holding("farm", 0, 100)
  held.seal(Offer { id: "a", side: :sell, units: 60, price: 1 })
  held.seal(Offer { id: "b", side: :buy, units: 500, price: 0.50 })
  expect held.seal(Offer { id: "c", side: :sell, units: 41, price: 2 }) fails :over_allowance
  held.seal(Offer { id: "c", side: :sell, units: 40, price: 2 })

  expect held.withdraw("a") and not held.withdraw("a")
  held.seal(Offer { id: "d", side: :sell, units: 60, price: 3 })
  expect held.offers.map(offer => offer.id) == ["b", "c", "d"]
}

test "a trader has a quota of offers" {
  var held = Holding("town", 0, 0)
  for number in 0..max_offers {
    held.seal(Offer { id: "{number}", side: :buy, units: 1, price: 1 })
  }

  expect held.seal(Offer { id: "extra", side: :buy, units: 1, price: 1 }) fails :too_many_offers
}

test "a trader's bids stay below their asking prices" {
  var held = Holding("mill", 0, 100)
  held.seal(Offer { id: "a", side: :sell, units: 10, price: 5 })
  expect held.seal(Offer { id: "b", side: :buy, units: 10, price: 5 }) fails :trades_with_self
  held.seal(Offer { id: "b", side: :buy, units: 10, price: 4.99 })
  expect held.seal(Offer { id: "c", side: :sell, units: 10, price: 4.99 }) fails :trades_with_self
}

// The ids and the units of the offers that are left once the allowance has changed.
fn offers_after(earlier: Holding, allowance: Units) -> Text {
  var held = Holding("farm", 0, allowance)
  held.inherit_offers(earlier)
  held.offers.map(offer => Text("{offer.id} {offer.units}")).join(", ")
}

test "a cut shrinks the dearest sale first, and of equals the later, and never a bid" {
  var held = Holding("farm", 0, 200)
  held.seal(Offer { id: "a", side: :sell, units: 20, price: 3 })
  held.seal(Offer { id: "b", side: :buy, units: 500, price: 1 })
  held.seal(Offer { id: "c", side: :sell, units: 20, price: 3 })
  held.seal(Offer { id: "d", side: :sell, units: 80, price: 2 })

  expect offers_after(held, each(200, 201)) == "a 20, b 500, c 20, d 80"
  expect offers_after(held, 199) == "a 20, b 500, c 19, d 80"
  expect offers_after(held, 180) == "a 20, b 500, d 80"
  expect offers_after(held, 170) == "a 10, b 500, d 80"
  expect offers_after(held, 141) == "b 500, d 61"
  expect offers_after(held, each(80, 79, 0)) == "b 500"
}

type Few = Int where 1 <= it <= 5
type Allowed = Int where 0 <= it <= 20

test "offers shrink as if a cut were taken a unit at a time" (
  wanted: [(Side, Few, Few); 6],
  allowances: (Allowed, Allowed),
) {
  var earlier = Holding("farm", 0, allowances.0)
  for at, (side, units, price) in wanted {
    earlier.seal(Offer { id: "{at}", side, units, price: Money(price) }) catch _ { continue }
  }

  var left = earlier.offers.map(offer => Int(offer.units))
  for _ in allowances.1..allowances.0 {
    sales = List
      .filled_by(left.size, at => at)
      .filter(at => earlier.offers[at].side is :sell and left[at] > 0)
    left[sales.max_by(at => (earlier.offers[at].price, at)) else break] -= 1
  }

  var expected = List<Offer>()
  for at, offer in earlier.offers {
    if left[at] > 0 { expected.push(Offer { ..offer, units: left[at] }) }
  }

  var held = Holding("farm", 0, allowances.1)
  held.inherit_offers(earlier)
  expect held.offers == expected
}
