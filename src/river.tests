import ./samples { canal, creek, dam, fields, gorge, lower, mouth, spring, valley, weir }

expect surviving(1000, 2.5) == 975
expect surviving(1000, 0) == 1000
expect surviving(1, 0.01) == 0
expect surviving(max_units, 99.99) == 100_000

// A dam sends all of its 1,000 units to a town, and a tenth is lost.
fn dam_and_town(taken: Size = 300, capacity: Units = 1000, protected_flow: Units = 900) -> River {
  River(
    [Site { name: "dam", inflow: 1000, taken: 0 }, Site { name: "town", inflow: 0, taken }],
    [Channel { name: "gorge", from: 0, to: 1, capacity, protected_flow, seepage: 10, flow: 1000 }],
  )
}

test "what isn't taken or lost flows out" {
  expect dam_and_town().balance()
    == Balance { entering: 1000, taken: 300, lost: 100, flowing_out: 600 }
}

test "a site can't take more than reaches it" {
  expect dam_and_town(taken: 900).balance().flowing_out == 0
  expect dam_and_town(taken: 901) fails :short_of_water(1)
}

test "capacity counts before seepage, and the protected flow after it" {
  expect dam_and_town(capacity: 999) fails :past_limit(0, :capacity)
  expect dam_and_town(protected_flow: 901) fails :past_limit(0, :protected_flow)
}

fn River.flows(self) -> List<Int> { @channels.map(channel => Int(channel.flow)) }

test "a seller upstream gives up the buyer's water and its seepage" {
  var flowing = valley().allot().planned
  route = Route { from: dam, to: fields, channels: [gorge, canal] }
  expect flowing.quote(route, 36) == :needs(50)
  expect flowing.transfer(route, 36) == 50
  expect flowing.flows() == [700, 1050, 100, 245]
  expect flowing.balance() == Balance { entering: 1200, taken: 646, lost: 154, flowing_out: 400 }
}

test "a buyer upstream also gets the water that no longer seeps away" {
  var flowing = valley().allot().planned
  expect flowing.transfer(Route { from: mouth, to: dam, channels: [lower, gorge] }, 50) == 45
  expect flowing.flows() == [655, 950, 100, 200]
  expect flowing.balance() == Balance { entering: 1200, taken: 665, lost: 135, flowing_out: 400 }
}

test "a transfer may reach a limit, but not pass it" {
  flowing = valley().allot().planned
  down = Route { from: weir, to: mouth, channels: [lower] }
  up = Route { from: mouth, to: weir, channels: [lower] }
  expect flowing.most_deliverable(down, 1000, 1000) == 50
  expect flowing.quote(down, 51) == :blocked(lower, :capacity)
  expect flowing.most_deliverable(up, 1000, 1000) == 80
  expect flowing.quote(up, each(81, max_units)) == :blocked(lower, :protected_flow)
  expect flowing.quote(Route { from: dam, to: spring, channels: [gorge, creek] }, 1)
    == :blocked(creek, :protected_flow)
}

test "a delivery is limited by what's wanted, and by what survives of the supply" {
  route = Route { from: dam, to: weir, channels: [gorge] }
  expect valley().allot().planned.most_deliverable(route, 100, 7) == 7
  expect valley().allot().planned.most_deliverable(route, 100, 1000) == 90
  expect valley().allot().planned.most_deliverable(route, 1, 1000) == 0
}
