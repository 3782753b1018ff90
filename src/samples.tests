// The river that most of the tests use, with its flows before trading:
//
//     dam --gorge--> weir --lower--> mouth      dam:    1,100 enter, and the orchard takes 100
//                    ^  |                       gorge:  1,000 enter, and 900 arrive
//     spring --creek-+  +--canal--> fields      weir:   the mill takes 100
//                                               fields: the farm takes the canal's 160
//                                               mouth:  the town takes 300, and 400 flow out
import json
import ./grant { Grant }
import ./holding { Holding, Offer, Price }
import ./market { Listing }
import ./plan { Plan }
import ./river { Name, PositiveUnits, Units }

pub const valley_json = `
  {
    "sites": [
      {"name": "dam", "inflow": 1100}, {"name": "spring", "inflow": 100},
      {"name": "weir"}, {"name": "fields"}, {"name": "mouth"}
    ],
    "channels": [
      {"name": "lower", "from": "weir", "to": "mouth",
       "capacity": 750, "protected_flow": 620, "seepage_percent": 0},
      {"name": "gorge", "from": "dam", "to": "weir",
       "capacity": 2000, "protected_flow": 810, "seepage_percent": 10},
      {"name": "creek", "from": "spring", "to": "weir",
       "capacity": 500, "protected_flow": 100, "seepage_percent": 0},
      {"name": "canal", "from": "weir", "to": "fields",
       "capacity": 250, "protected_flow": 0, "seepage_percent": 20, "diversion": 200}
    ],
    "allowances": [
      {"trader": "orchard", "site": "dam", "units": 100},
      {"trader": "mill", "site": "weir", "units": 100},
      {"trader": "farm", "site": "fields", "units": 160},
      {"trader": "town", "site": "mouth", "units": 300}
    ]
  }
  `

pub fn valley() -> Plan {
  json.try_decode<Plan>(valley_json) else panic("the valley is a plan")
}

// The positions of the valley's sites.
pub const dam = 0
pub const spring = 1
pub const weir = 2
pub const fields = 3
pub const mouth = 4

// The positions of its channels.
pub const lower = 0
pub const gorge = 1
pub const creek = 2
pub const canal = 3

// The first week in README.md.
pub const example_json = `
  {
    "sites": [{"name": "dam", "inflow": 1200}, {"name": "mouth"}],
    "channels": [{"name": "gorge", "from": "dam", "to": "mouth",
                  "capacity": 1100, "protected_flow": 800, "seepage_percent": 10}],
    "allowances": [{"trader": "farm", "site": "dam", "units": 200},
                   {"trader": "town", "site": "mouth", "units": 300}]
  }
  `

pub fn example() -> Plan { json.decode<Plan>(example_json) }

// The same river with an orchard too. It's rationed, though this inflow meets it in full.
pub const drought_json = `
  {
    "ration": true,
    "sites": [{"name": "dam", "inflow": 1200}, {"name": "mouth"}],
    "channels": [{"name": "gorge", "from": "dam", "to": "mouth",
                  "capacity": 1100, "protected_flow": 800, "seepage_percent": 10}],
    "allowances": [{"trader": "farm", "site": "dam", "units": 200, "priority": 2},
                   {"trader": "orchard", "site": "dam", "units": 100, "priority": 2},
                   {"trader": "town", "site": "mouth", "units": 300}]
  }
  `

pub fn drought(inflow: Units = 1200) -> Plan {
  var plan = json.decode<Plan>(drought_json)
  plan.sites[dam].inflow = inflow
  plan
}

pub fn with_trader_renamed(take plan: Plan, from: Str, to: Name) -> Plan {
  for edit allowance in plan.allowances {
    if allowance.trader == from { allowance.trader = to }
  }

  plan
}

pub fn new_holding(trader: Name, site: Size, allowance: Units) -> Holding {
  Holding(Grant { trader, site, allowance })
}

pub fn buying(site: Size, units: PositiveUnits, price: Price) -> Listing {
  Listing { offer: Offer { id: "", side: :buy, units, price }, site }
}

pub fn selling(site: Size, units: PositiveUnits, price: Price) -> Listing {
  Listing { offer: Offer { id: "", side: :sell, units, price }, site }
}
