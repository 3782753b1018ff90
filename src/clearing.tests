import random
import ./holding { Money }
import ./model { Deal, Excuse, Model }
import ./plan { Allowance, Plan, PlannedChannel, PlannedSite }
import ./random_round { huge, RandomRound, small, thin, watertight }
import ./river { Seepage }
import ./samples { buying, dam, fields, gorge, lower, mouth, selling, spring, valley, weir }

// Clears the valley, and lists the trades and then the refusals. Each starts with the positions of
// its buyer and its seller.
fn story(listings: [Listing], trade_limit: Size = default_trade_limit) -> List<Text> {
  planned = valley().allot().planned
  Clearing { traded, refusals } = clear(planned, listings, trade_limit)
  traded.trades.map(
    trade => "{trade.pair.buy}-{trade.pair.sell}: {trade.delivered} from {trade.released}"
  )
    + refusals.map(refusal => {
      Refusal { pair, obstacle } = refusal
      "{pair.buy}-{pair.sell}: {obstacle.reason} in {planned.channels[obstacle.channel].name}"
    })
}

test "there's nothing to accept or refuse unless prices meet" {
  expect story([]).is_empty()
  expect story([buying(weir, 10, 1), buying(dam, 10, 2)]).is_empty()
  expect story([buying(weir, 10, 1), selling(weir, 10, 1.01)]).is_empty()
}

test "the highest bid gets the scarce room in a channel, even if it's small and late" {
  expect story([buying(mouth, 100, 3), buying(mouth, 20, 4), selling(weir, 100, 1)])
    == ["1-2: 20 from 20", "0-2: 30 from 30", "0-2: capacity in lower"]
}

test "sellers are compared by what their water costs once it's delivered" {
  expect story([buying(weir, 9, 5), selling(dam, 50, 0.91), selling(weir, 50, 1)])
    == ["0-2: 9 from 9"]
  expect story([buying(weir, 9, 5), selling(weir, 50, 1), selling(dam, 50, 0.89)])
    == ["0-2: 9 from 10"]
}

test "a tie goes to the earlier offer" {
  expect story([buying(weir, 9, 5), selling(dam, 50, 0.90), selling(weir, 50, 1)])
    == ["0-1: 9 from 10"]
  expect story([buying(weir, 9, 5), selling(weir, 50, 1), selling(dam, 50, 0.90)])
    == ["0-1: 9 from 9"]
  expect story([buying(mouth, 9, 5), buying(weir, 9, 5), selling(weir, 9, 1)]) == ["0-2: 9 from 9"]
}

// Two branches run from sites 0 and 1 down to site 2, and their channels seep as listed.
fn two_branches(left: [Seepage], right: [Seepage]) -> Plan {
  var names: List<Text> = ["left", "right", "mouth"], channels = List<PlannedChannel>()
  for (source, seepages) in [("left", left), ("right", right)] {
    var from = Text(source)
    for at, seepage in seepages {
      to = if at == seepages.size - 1 { Text("mouth") } else { "{source} {at}" }
      channels.push(PlannedChannel { ..channel_of(from, to, seepage), diversion: none })
      names.push_unique(to)
      from = to
    }
  }

  Plan {
    sites: List.filled_by(names.size, at => PlannedSite {
      name: names[at],
      inflow: if at < 3 { 1_000_000 } else { 0 },
    }),
    channels,
    allowances: names[..3].map(site => Allowance { trader: site, site, units: 10_000 }),
  }
}

// What's lost on the way down one branch is saved on the way up the other.
test "a tie goes to the earlier offer, on the longest route and at the highest price" {
  branch = List.filled<Seepage>(99, 1)
  listings = [buying(1, 1000, 1_000_000), selling(0, 1000, 999_000), selling(1, 1000, 999_000)]
  trades = clear(two_branches(branch, branch).allot().planned, listings).traded.trades
  expect trades[0].pair == Pair { buy: 0, sell: 1 }
}

test "a trade that breaks even isn't refused, on the longest route and at the highest price" {
  branch = List.filled<Seepage>(99, 1)
  listings = [buying(1, 1000, 1_000_000), selling(0, 1000, 1_000_000)]
  expect not clear(two_branches(branch, branch).allot().planned, listings).traded.trades.is_empty()
}

test "a bid that doesn't cover the seepage is refused at the leakiest channel" {
  expect story([buying(fields, 36, 1.38), selling(dam, 50, 1)]) == ["0-1: seepage in canal"]
  expect story([buying(fields, 36, 1.39), selling(dam, 50, 1)]) == ["0-1: 36 from 50"]
}

// The channel loses one unit of any flow up to 10,000.
test "a trade that loses no more water is made at the asking price" {
  plan = Plan {
    sites: ["dam", "farm"].map(name => PlannedSite { name, inflow: 9000 }),
    channels: [PlannedChannel { ..channel_of("dam", "farm", 0.01), diversion: 1001 }],
    allowances: [Allowance { trader: "seller", site: "dam", units: 5000 }],
  }

  Clearing { traded, refusals } =
    clear(plan.allot().planned, [buying(1, 5000, 2), selling(0, 5000, 2)])
  expect traded.trades.map(it => "{it.delivered} from {it.released} for {it.amount}")
    == ["5000 from 5000 for 10000.00"]
  expect refusals.is_empty()

  // If the channel cuts that trade down, the rest is refused for its capacity, and not its seepage.
  var narrow = plan
  narrow.channels[0].capacity = 1101
  cut_down = clear(narrow.allot().planned, [buying(1, 5000, 2), selling(0, 5000, 2)])
  expect cut_down.traded.trades.map(it => Int(it.delivered)) == [100]
  expect cut_down.refusals.map(it => it.obstacle.reason) == [:capacity]
}

test "if two channels block a trade, the one nearest the buyer is named" {
  var plan = valley()
  plan.channels[gorge].capacity = 1000
  plan.channels[gorge].protected_flow = 900
  plan.channels[lower].capacity = 700
  plan.channels[lower].protected_flow = 700
  down = clear(plan.allot().planned, [buying(mouth, 10, 9), selling(dam, 10, 1)]).refusals
  expect down.map(it => it.obstacle) == [Obstacle { channel: lower, reason: :capacity }]
  up = clear(plan.allot().planned, [buying(dam, 10, 9), selling(mouth, 10, 1)]).refusals
  expect up.map(it => it.obstacle) == [Obstacle { channel: gorge, reason: :protected_flow }]
}

test "saved seepage lets a buyer upstream bid less than the asking price" {
  expect story([buying(weir, 50, 0.80), selling(fields, 40, 1)]) == ["0-1: 50 from 40"]
  expect story([buying(weir, 50, 0.79), selling(fields, 40, 1)]).is_empty()
}

test "a blocked trade is explained even if its offer is filled by a worse one" {
  expect story([buying(spring, 10, 9), buying(weir, 10, 2), selling(weir, 10, 1)])
    == ["1-2: 10 from 10", "0-2: protected_flow in creek"]
}

test "a refused pair trades after all if a later trade makes it workable" {
  expect story([buying(weir, 8, 1.01), buying(weir, 82, 1.01), selling(dam, 100, 0.90)])
    == ["1-2: 82 from 92", "0-2: 8 from 8"]
}

// These prices only break even on a multiple of 99 units, for which 100 are given up.
test "the largest size is tried and the next 49, and no more" {
  plan = Plan {
    sites: ["dam", "farm"].map(name => PlannedSite { name, inflow: 1000 }),
    channels: [channel_of("dam", "farm", 1)],
    allowances: [Allowance { trader: "seller", site: "dam", units: 1000 }],
  }

  sale = selling(0, 1000, 0.99)
  trades = clear(plan.allot().planned, [buying(1, 99 + 49, 1), sale]).traded.trades
  expect trades.map(trade => Int(trade.delivered)) == [99]

  refused = clear(plan.allot().planned, [buying(1, 99 + 50, 1), sale])
  expect refused.traded.trades.is_empty()
  expect refused.refusals.map(it => it.obstacle) == [Obstacle { channel: 0, reason: :rounding }]
}

// Each buyer can only break even on a multiple of 99 units, and wants too many to find one among
// the 50 largest sizes. But the gate between the lakes has room for just 100 either way, so a farm
// can buy 99 from the far lake once the other farm has.
fn gated_lakes() -> Plan {
  Plan {
    sites: ["east", "west", "east farm", "west farm"].map(name => PlannedSite {
      name,
      inflow: 9_000_000,
    }),
    channels: [
      PlannedChannel { ..channel_of("west", "east", 0), capacity: 100 },
      channel_of("east", "east farm", 1),
      channel_of("west", "west farm", 1),
    ],
    allowances: ["east", "west"].map(site => Allowance { trader: site, site, units: 5_000_000 }),
  }
}

test "a refused pair is tried again ten times, and no more" {
  plan = gated_lakes()
  wanted = 40 * 99 + 60
  listings = [
    buying(2, wanted, 1),
    buying(3, wanted, 1),
    selling(0, 5000, 0.99),
    selling(1, 5000, 0.99),
  ]
  cleared = clear(plan.allot().planned, listings)
  expect cleared.traded.trades.map(trade => Int(trade.delivered)) == List.filled(2 * (1 + 10), 99)
  expect cleared.refusals.size == 4

  var modeled = Model(plan, listings)
  modeled.clear_in_sweeps()
  cleared.expect_to_match(modeled)
}

test "after 20,000 trades, a trade is made only if it fills an offer or is an offer's first" {
  set_time_limit(120s)

  // Each of these 400 buyers could get 99 units through the gate at each of 60 asking prices.
  var listings = List.filled_by(400, at => buying(2 + at % 2, 99 * 200 + 60, 1_000_000))
  for at in 0..120 {
    listings.push(selling(at % 2, 40_000, 990_000 - Money.units(at / 2)))
  }

  // These gain nothing, so they come later, and they're on a pond that nobody else can reach.
  var plan = gated_lakes()
  plan.sites.push(PlannedSite { name: "pond", inflow: 100 })
  plan.channels.push(PlannedChannel { ..channel_of("pond", "east", 0), capacity: 0 })
  plan.allowances.push(Allowance { trader: "pond", site: "pond", units: 100 })
  listings.append([buying(4, 70, 1), selling(4, 60, 1), selling(4, 40, 1)])

  // The first 50 prices make 20,000 trades, and then each of the other 20 sellers has one.
  trades = clear(plan.allot().planned, listings).traded.trades
  expect trades.map(trade => Int(trade.delivered)) == List.filled(20_000 + 20, 99) + [60, 10]
}

test "the limit is still the reason once a less valuable trade has taken the room" {
  listings = [
    buying(mouth, 100, 4),
    selling(mouth, 10, 1),
    buying(dam, 10, 3.90),
    selling(weir, 100, 2),
    buying(mouth, 50, 3),
  ]

  expect story(listings) == [
    "0-1: 10 from 10",
    "2-3: 10 from 9",
    "0-3: 50 from 50",
    "0-3: capacity in lower",
    "4-3: capacity in lower",
  ]
  expect story(listings, trade_limit: 2)
    == ["0-1: 10 from 10", "2-3: 10 from 9", "4-3: 50 from 50", "0-3: trade_limit in lower"]
}

fn channel_of(from: Str, to: Str, seepage_percent: Seepage) -> PlannedChannel {
  PlannedChannel {
    name: "{from} to {to}",
    from,
    to,
    capacity: 9_000_000,
    protected_flow: 0,
    seepage_percent,
    diversion: 0,
  }
}

test "only free water is worth buying over the leakiest route" {
  leaky = two_branches(List.filled<Seepage>(197, 99.99), [0]).allot().planned
  ratio = Atlas(leaky).passage(0, 2).release_ratio
  expect gain_per_unit(1, 0, ratio) > 0
  expect gain_per_unit(1, 0.01, ratio) < 0
}

fn Clearing.expect_to_match(self, modeled: Model) {
  deals = @traded.trades.map(trade => Deal {
    buy: trade.pair.buy,
    sell: trade.pair.sell,
    delivered: trade.delivered,
    released: trade.released,
    cents: trade.amount.units,
  })

  expect deals == modeled.deals
  expect @traded.flowing.channels.map(channel => Int(channel.flow)) == modeled.flows()
}

fn Clearing.expect_same_refusals(self, modeled: Model) {
  excuses = @refusals.map(refusal => Excuse {
    buy: refusal.pair.buy,
    sell: refusal.pair.sell,
    reach: refusal.obstacle.channel,
    why: refusal.obstacle.reason.name,
  })

  expect excuses.sorted_by(it => (it.buy, it.sell))
    == modeled.excuses.sorted_by(it => (it.buy, it.sell))
}

test "without seepage, each trade is the most valuable one that's workable" (seed: u64) {
  RandomRound { plan, listings, .. } = RandomRound(seed, watertight)
  var modeled = Model(plan, listings)
  modeled.clear_strictly()
  clear(plan.allot().planned, listings).expect_to_match(modeled)
}

test "with seepage, the pairs take turns until no workable trade is left" (seed: u64) {
  RandomRound { plan, listings, .. } = RandomRound(seed, each(small, thin, huge))
  var modeled = Model(plan, listings)
  modeled.clear_in_sweeps()
  clear(plan.allot().planned, listings).expect_to_match(modeled)
}

test "each refused pair is given once, with the very channel and reason that stopped it" (
  seed: u64,
) {
  RandomRound { plan, listings, .. } = RandomRound(seed, each(watertight, small, thin, huge))
  var modeled = Model(plan, listings)
  modeled.clear_in_sweeps()

  clear(plan.allot().planned, listings).expect_same_refusals(modeled)
}

// Four large offers of each side are often cut down by the river, and so trade many times.
fn busy_round(seed: u64) -> (Plan, List<Listing>) {
  var plan = gated_lakes(), rng = random.new(seed)
  plan.channels[0].capacity = rng.between(1, 300)
  plan.channels[1].capacity = rng.between(100, 2000)
  listings = List.filled_by(8, at => {
    (site, units) = (rng.below(4), rng.between(1, 1000))
    if at % 2 == 0 {
      buying(site, units, Money.units(rng.between(99, 102)))
    } else {
      selling(site % 2, units, Money.units(rng.between(98, 100)))
    }
  })

  (plan, listings)
}

test "past the limit on trades, the trades and the refusals are still the model's" (seed: u64) {
  (plan, listings) = busy_round(seed)
  trade_limit = each(0, 3)
  var modeled = Model(plan, listings, trade_limit)
  modeled.clear_in_sweeps()

  cleared = clear(plan.allot().planned, listings, trade_limit)
  cleared.expect_to_match(modeled)
  cleared.expect_same_refusals(modeled)
}

// This has no model. It looks at the first trade that a round makes only if it has no limit.
test "the limit stops nobody's first trade, and the river is never blamed for it" (seed: u64) {
  (plan, listings) = busy_round(seed)
  free = clear(plan.allot().planned, listings).traded.trades
  for trade_limit in 0..=free.size {
    Clearing { traded, refusals } = clear(plan.allot().planned, listings, trade_limit)
    parting =
      List.filled_by(free.size, at => traded.trades.get(at) == free[at]).find(false) else continue
    (made, stopped) = (free[..parting], free[parting].pair)

    expect made.size >= trade_limit
    expect made.any(it => it.pair.buy == stopped.buy)
      and made.any(it => it.pair.sell == stopped.sell)
    expect refusals.all(it => it.pair != stopped or it.obstacle.reason.name == "trade_limit")
    expect refusals.any(it => it.pair == stopped) or not traded.is_live(stopped)
  }
}

// The two branches seep alike, though in a different order, so routes often tie or break even.
test "on rivers of any length, pairs have the gain and the rank that exact fractions give" (
  seed: u64,
) {
  set_time_limit(120s)
  var rng = random.new(seed)
  seepages = each(thin, huge).seepages
  left = List.filled_by(rng.between(1, 99), _ => Seepage(seepages[rng.below(seepages.size)]))
  var right = copy left
  rng.shuffle(edit right)
  plan = two_branches(left, right)

  cents = rng.between(0, 99_999_999)
  listings = List.filled_by(8, at => {
    (site, price) = (rng.below(3), Money.units(cents + rng.below(2)))
    if at % 2 == 0 { buying(site, 1, price) } else { selling(site, 1, price) }
  })

  planned = plan.allot().planned
  modeled = Model(plan, listings)
  candidates = ranked(listings, Atlas(planned), proof_only(planned))
  expect candidates.map(it => ((Int(it.pair.buy), Int(it.pair.sell)), Int(it.gain)))
    == modeled.meeting_pairs().map(pair => (pair, modeled.gain(pair)))
}

// This asks only the river and the prices, and nothing about gains or ranks.
test "a lone bid at or above the asking price is filled, if the river and the money allow" (
  seed: u64,
) {
  RandomRound { plan, listings, .. } = RandomRound(seed, each(small, thin, huge))
  planned = plan.allot().planned
  routes = Atlas(planned)
  for buyer in listings.filter(it => it.offer.side is :buy) {
    for seller in listings.filter(it => it.offer.side is :sell) {
      (bid, ask) = (buyer.offer, seller.offer)
      route = routes.passage(seller.site, buyer.site).route
      if bid.price >= ask.price
          and planned.quote(route, bid.units) is :needs(released)
          and 1 <= released <= ask.units
          and ask.price * released <= bid.price * bid.units {
        expect clear(planned, [buyer, seller]).traded.trades.map(it => it.delivered) == [bid.units]
      }
    }
  }
}
