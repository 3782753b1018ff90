import ./holding { Holding, Offer }
import ./plan { Allowance, Plan, PlannedChannel, PlannedSite }
import ./river { max_sites, max_units }
import ./settlement { Settlement }

test "a total is written as any other money is" (cents: Size) {
  expect json.encode(as_money(cents)) == json.encode(Money.units(cents))
}

// Each site has all the water that it may, and a seller and a buyer. No channel has any room.
fn chain_of_lakes() -> Plan {
  Plan {
    sites: List.filled_by(max_sites, at => PlannedSite { name: "{at}", inflow: max_units }),
    channels: List.filled_by(max_sites - 1, at => PlannedChannel {
      name: "{at}",
      from: "{at}",
      to: "{at + 1}",
      capacity: 0,
      protected_flow: 0,
      seepage_percent: 0,
    }),
    allowances: List.filled_by(2 * max_sites, at => Allowance {
      trader: "trader {at}",
      site: "{at / 2}",
      units: if at % 2 == 0 { max_units } else { 0 },
    }),
  }
}

test "a week's levies are added up to the cent, even past what a Money holds" {
  var holdings = chain_of_lakes().holdings()
  for at, edit held in holdings {
    (side, price) = if held.allowance > 0 { (Side.sell, Price(0)) } else { (:buy, 1_000_000) }
    held.seal(Offer { id: at.zero_pad(3), side, units: max_units, price })
  }

  Settlement { outcome, statements, .. } = settlement.settle(chain_of_lakes().river(), holdings)
  expect json.encode(Bills(outcome, statements, 499_999.99))
    .ends_with(`"total_levy":99999998000000000.00}`)
}
