test "a trader's offers to sell can't add up to more than their allowance" {
  var held = Holding("farm", 0, 100)
  held.seal(Offer { id: "a", side: :sell, units: 60, price: 1 })
  held.seal(Offer { id: "b", side: :buy, units: 500, price: 0.50 })
  expect held.seal(Offer { id: "c", side: :sell, units: 41, price: 2 }) fails :over_allowance
  held.seal(Offer { id: "c", side: :sell, units: 40, price: 2 })

  expect held.withdraw("a") and not held.withdraw("a")
  held.seal(Offer { id: "d", side: :sell, units: 60, price: 3 })
  expect held.offers.map(offer => offer.id) == ["b", "c", "d"]
}

test "a trader has a quota of offers" {
  var held = Holding("town", 0, 0)
  for number in 0..max_offers {
    held.seal(Offer { id: "{number}", side: :buy, units: 1, price: 1 })
  }

  expect held.seal(Offer { id: "extra", side: :buy, units: 1, price: 1 }) fails :too_many_offers
}

test "a trader's bids stay below their asking prices" {
  var held = Holding("mill", 0, 100)
  held.seal(Offer { id: "a", side: :sell, units: 10, price: 5 })
  expect held.seal(Offer { id: "b", side: :buy, units: 10, price: 5 }) fails :trades_with_self
  held.seal(Offer { id: "b", side: :buy, units: 10, price: 4.99 })
  expect held.seal(Offer { id: "c", side: :sell, units: 10, price: 4.99 }) fails :trades_with_self
}
