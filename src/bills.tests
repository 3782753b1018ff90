import random
import ./holding { Holding, Offer }
import ./plan { Allowance, Plan, PlannedChannel, PlannedSite }
import ./random_round { huge, RandomRound, small, thin }
import ./river { max_sites, max_units }
import ./settlement { Settlement }

test "a total is written as any other money is" (cents: Int) {
  expect json.encode(Total { cents }) == json.encode(Money.units(cents))
}

expect json.encode(Total { cents: -5 }) == "-0.05"
expect json.encode(Total { cents: i128(Int.min_value()) * 10 - 1 }) == "-922337203685477580.81"

// Each site has all the water that it may, and a seller and a buyer. No channel has any room.
fn chain_of_lakes() -> Plan {
  Plan {
    sites: List.filled_by(max_sites, at => PlannedSite { name: "{at}", inflow: max_units }),
    channels: List.filled_by(max_sites - 1, at => PlannedChannel {
      name: "{at}",
      from: "{at}",
      to: "{at + 1}",
      capacity: 0,
      protected_flow: 0,
      seepage_percent: 0,
    }),
    allowances: List.filled_by(2 * max_sites, at => Allowance {
      trader: "trader {at}",
      site: "{at / 2}",
      units: if at % 2 == 0 { max_units } else { 0 },
    }),
  }
}

test "a week's levies are added up to the cent, even past what a Money holds" {
  var holdings = chain_of_lakes().allot().grants.map(granted => Holding(granted))
  for at, edit held in holdings {
    (side, price) = if held.grant.allowance > 0 { (Side.sell, Price(0)) } else { (:buy, 1_000_000) }
    held.seal(Offer { id: at.zero_pad(3), side, units: max_units, price })
  }

  Settlement { outcome, statements, .. } =
    settlement.settle(chain_of_lakes().allot().planned, holdings)
  expect json.encode(Bills(outcome, statements, 499_999.99))
    .ends_with(`"total_levy":99999998000000000.00}`)
}

// A random round's bills without a levy, and with one that's on the scale of its prices.
data Compared { per_unit: Price, free: Bills, levied: Bills }

fn Compared.new(seed: u64) -> Compared {
  scale = each(small, thin, huge)
  RandomRound { plan, holdings, .. } = RandomRound(seed, scale)
  Settlement { outcome, statements, .. } = settlement.settle(plan.allot().planned, holdings)

  var rng = random.new(seed)
  per_unit = Money.units(rng.between(1, (scale.cents - scale.least_cents) / 2))
  Compared {
    per_unit,
    free: Bills(outcome, statements, 0),
    levied: Bills(outcome, statements, per_unit),
  }
}

test "what's due adds up to the total levy" (seed: u64) {
  Compared { free, levied, .. } = Compared(seed)
  for week in [free, levied] {
    expect week.bills.sum(bill => bill.due.cents) == week.total_levy.cents
  }
}

test "a buyer pays the whole levy, or else just their bid, and never more" (seed: u64) {
  Compared { per_unit, levied, .. } = Compared(seed)
  for trade in levied.bills.flat_map(bill => bill.trades.filter(it => it.side is :buy)) {
    (paid, bid) = (trade.amount + trade.levy, trade.price * trade.delivered)
    expect paid <= bid and 0 <= trade.levy <= per_unit * trade.delivered
    expect trade.levy == per_unit * trade.delivered or paid == bid
  }
}

test "a levy only adds to what a trader pays for the water that they buy" (seed: u64) {
  Compared { free, levied, .. } = Compared(seed)
  expect free.bills == levied.bills.map(bill => Bill {
    ..bill,
    levy: Total { cents: 0 },
    due: Total {
      cents: bill.due.cents
        - bill.trades.sum(it => if it.side is :buy { it.levy.units } else { 0 }),
    },
    trades: bill.trades.map(it => if it.side is :buy { BilledTrade { ..it, levy: 0 } } else { it }),
  })
}
