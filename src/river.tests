expect surviving(1000, 2.5) == 975
expect surviving(1000, 0) == 1000
expect surviving(1, 0.01) == 0
expect surviving(max_units, 99.99) == 100_000

// A dam sends all of its 1,000 units to a town, and a tenth is lost.
fn dam_and_town(taken: Size = 300, capacity: Units = 1000, protected_flow: Units = 900) -> River {
  River(
    [Site { name: "dam", inflow: 1000, taken: 0 }, Site { name: "town", inflow: 0, taken }],
    [Channel { name: "gorge", from: 0, to: 1, capacity, protected_flow, seepage: 10, flow: 1000 }],
  )
}

test "what isn't taken or lost flows out" {
  expect dam_and_town().balance()
    == Balance { entering: 1000, taken: 300, lost: 100, flowing_out: 600 }
}

test "a site can't take more than reaches it" {
  expect dam_and_town(taken: 900).balance().flowing_out == 0
  expect dam_and_town(taken: 901) fails :short_of_water(1)
}

test "capacity counts before seepage, and the protected flow after it" {
  expect dam_and_town(capacity: 999) fails :past_limit(0, :capacity)
  expect dam_and_town(protected_flow: 901) fails :past_limit(0, :protected_flow)
}
