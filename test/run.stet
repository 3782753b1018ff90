// Runs the largest rounds that the limits allow through the built server: those on the longest
// river, the one with the most trades, the one with the most levy, and those that take the most
// rationing.
import exec
import json { Json }
import settings
import tasks
import unix
import web

const site_count = 200
const trader_count = 500
const offers_each = 4

data Login is Json { name: Text, password: Text = "a long password" }
data Session is Json { token: Text }

// Starts the server, and waits until it says that it's ready.
fn start() -> exec.Child {
  program = settings.program("PROGRAM") else panic("PROGRAM isn't set")
  options = exec.Start {
    output: :pipe,
    error: :inherit,
    env: [
      exec.Variable { name: "PLANNER_NAME", value: "planner" },
      exec.Variable { name: "PLANNER_PASSWORD", value: "a long password" },
    ],
    overrides: exec.any_environment(),
  }

  :started(server) = exec.start(program, options) else panic("the server didn't start")
  if Exec.stream(server, :output)?.next() is none { panic("the server didn't start") }
  server
}

// Signs up or logs in, and returns a client with that member's token.
fn enter(path: Url, name: Str) -> web.Client {
  url = settings.url("URL") else panic("URL isn't set")
  var client = web.Client { site: web.site(url) }
  token = client.post_json<Session>(path, json.encode(Login { name })).token
  client.auth = web.bearer_from_secret(copy token, url)
  client
}

type Hundredths = Decimal(2)

data Site { name: Text, inflow: Int }

data Channel {
  name: Text,
  from: Text,
  to: Text,
  capacity: Int,
  protected_flow: Int = 1,
  seepage_percent: Hundredths = 0.01,
  diversion: Int? = none,
}

data Allowance { trader: Text, site: Text, units: Int }

data Plan {
  sites: List<Site>,
  channels: List<Channel>,
  allowances: List<Allowance>,
  ration: Bool = false,
  levy: Hundredths = 0,
}

data NewPlan is Json { plan: Plan }
data Round is Json { week: Text, plan: Plan }
data Offer is Json { side: Text, units: Int, price: Hundredths }

fn longest_name(number: Int) -> Text { number.zero_pad(100) }

fn is_seller(trader: Int) -> Bool { trader % 2 == 0 }

// The sellers are all at the source, where they take half of the water, and the buyers are all at
// the mouth. The first channel has `room` to spare.
fn longest_river(room: Int) -> Plan {
  Plan {
    levy: 123_456.78,
    sites: List.filled_by(site_count, at => Site {
      name: longest_name(at),
      inflow: if at == 0 { 1_000_000_000 } else { 0 },
    }),
    channels: List.filled_by(site_count - 1, at => Channel {
      name: longest_name(at),
      from: longest_name(at),
      to: longest_name(at + 1),
      capacity: if at == 0 { 500_000_000 + room } else { 1_000_000_000 },
    }),
    allowances: List.filled_by(trader_count, at => Allowance {
      trader: "trader{at}",
      site: longest_name(if is_seller(at) { 0 } else { site_count - 1 }),
      units: if is_seller(at) { 2_000_000 } else { 0 },
    }),
  }
}

fn offer_on_longest_river(trader: Int) -> Offer {
  if is_seller(trader) {
    Offer { side: "sell", units: 500_000, price: Hundredths(trader) }
  } else {
    Offer { side: "buy", units: 400_000, price: 1_000_000 }
  }
}

// Two lakes have a gate between them with room for 100 units, and each feeds a farm by a canal that
// loses 1%. The sellers are at the lakes, which are sites 0 and 2, and the buyers are at the farms.
fn gated_lakes() -> Plan {
  Plan {
    levy: 1_000_000,
    sites: List.filled_by(4, at => Site { name: longest_name(at), inflow: 250_000_000 }),
    channels: [(0, 2), (0, 1), (2, 3)].map(((from, to)) => Channel {
      name: longest_name(to),
      from: longest_name(from),
      to: longest_name(to),
      capacity: if to == 2 { 100 } else { 200_000_000 },
      protected_flow: 0,
      seepage_percent: if to == 2 { 0 } else { 1 },
      diversion: 0,
    }),
    allowances: List.filled_by(trader_count, at => Allowance {
      trader: "trader{at}",
      site: longest_name(at % 4),
      units: if is_seller(at) { 2_000_000 } else { 0 },
    }),
  }
}

// These barely cover the seepage, so they only work out near a multiple of 99 units. Each buyer can
// get 99 through the gate, which makes room for the next one to get 99 the other way.
fn offer_on_gated_lakes(trader: Int) -> Offer {
  if is_seller(trader) {
    Offer { side: "sell", units: 500_000, price: 990_000 - Hundredths.units(trader / 4) }
  } else {
    Offer { side: "buy", units: 99 * 1400 + 60, price: 1_000_000 }
  }
}

// The river of README.md, with the gated lakes and their first `crowd` traders on a closed branch.
fn crowded_gorge(crowd: Int) -> Plan {
  var plan = Plan { ..gated_lakes(), levy: 0 }
  plan.sites.append([Site { name: "dam", inflow: 1200 }, Site { name: "mouth", inflow: 0 }])
  plan.channels.append([
    Channel { ..plan.channels[0], name: "sluice", to: "mouth", capacity: 0 },
    Channel {
      name: "gorge",
      from: "dam",
      to: "mouth",
      capacity: 1100,
      protected_flow: 800,
      seepage_percent: 10,
    },
  ])

  plan.allowances.truncate(crowd)
  plan.allowances.append([
    Allowance { trader: "farm", site: "dam", units: 200 },
    Allowance { trader: "town", site: "mouth", units: 300 },
    Allowance { trader: "orchard", site: "mouth", units: 10 },
    Allowance { trader: "dairy", site: "dam", units: 0 },
  ])

  plan
}

// Each site has all the water that it may, with one or two sellers and as many buyers. No channel
// has any room.
fn chain_of_lakes() -> Plan {
  Plan {
    levy: 499_999.99,
    sites: List.filled_by(site_count, at => Site { name: longest_name(at), inflow: 1_000_000_000 }),
    channels: List.filled_by(site_count - 1, at => Channel {
      name: longest_name(at),
      from: longest_name(at),
      to: longest_name(at + 1),
      capacity: 0,
      protected_flow: 0,
      seepage_percent: 0,
    }),
    allowances: List.filled_by(trader_count, at => Allowance {
      trader: "trader{at}",
      site: longest_name(lake_of(at)),
      units: if is_seller(at) { share_of_lake(at) } else { 0 },
    }),
  }
}

fn lake_of(trader: Int) -> Int { trader / 2 % site_count }

fn share_of_lake(trader: Int) -> Int {
  if lake_of(trader) < trader_count / 2 - site_count { 500_000_000 } else { 1_000_000_000 }
}

fn offer_on_chain_of_lakes(trader: Int) -> Offer {
  units = share_of_lake(trader) / offers_each
  if is_seller(trader) {
    Offer { side: "sell", units, price: 0 }
  } else {
    Offer { side: "buy", units, price: 1_000_000 }
  }
}

// Every trader is at the dam, and is entitled to all of its water.
fn crowded_dam(protected_flow: Int) -> Plan {
  Plan {
    ration: true,
    sites: [Site { name: "dam", inflow: 1_000_000_000 }, Site { name: "mouth", inflow: 0 }],
    channels: [
      Channel {
        name: "gorge",
        from: "dam",
        to: "mouth",
        capacity: 1_000_000_000,
        protected_flow,
        seepage_percent: 10,
      },
    ],
    allowances: List.filled_by(trader_count, at => Allowance {
      trader: "trader{at}",
      site: "dam",
      units: 1_000_000_000,
    }),
  }
}

// Each site can spare `step` more than the one above it, so their traders stop a site at a time.
fn staircase(step: Int) -> Plan {
  inflow = 1_000_000_000 / site_count
  Plan {
    ration: true,
    sites: List.filled_by(site_count, at => Site { name: longest_name(at), inflow }),
    channels: List.filled_by(site_count - 1, at => Channel {
      name: longest_name(at),
      from: longest_name(at),
      to: longest_name(at + 1),
      capacity: 1_000_000_000,
      protected_flow: inflow * (at + 1) - step * (at + 1) * (at + 2) / 2,
      seepage_percent: 0,
    }),
    allowances: List.filled_by(trader_count, at => Allowance {
      trader: "trader{at}",
      site: longest_name(at % site_count),
      units: 1_000_000_000 - at,
    }),
  }
}

data Grant { trader: Text, units: Int }
data Grants is Json { allowances: List<Grant> }

// Previews or revises a plan, and returns each trader's grant, which has to come in two seconds.
fn send_plan(planner: web.Client, method: Text, path: Url, plan: Plan) -> Map<Text, Int> {
  call = web.Request { method, body: :json(json.encode(NewPlan { plan })) }
  started = Clock.monotonic()
  reply = planner.request(path, call)
  took = Clock.monotonic() - started
  Console.print("a {method} of {plan.sites.size} sites was rationed in {took}")
  if took > 2s { panic("rationing took too long") }
  Map.of(json.decode<Grants>(reply.body).allowances, grant => (grant.trader, grant.units))
}

fn ration_and_revise(planner: web.Client, traders: [web.Client]) {
  for (protected_flow, extra) in [(450_000_000, 0), (449_999_999, 1)] {
    grants = send_plan(planner, "POST", "/plans/preview", crowded_dam(protected_flow))
    if List.filled_by(trader_count, at => grants.get("trader{at}") else 0)
        != [1_000_000 + extra] + List.filled(trader_count - 1, 1_000_000) {
      panic("the dam isn't shared evenly")
    }
  }

  // Everyone offers 4,000 units, and then all but those at the mouth are cut.
  before = send_plan(planner, "POST", "/plans/preview", staircase(12_060))
  round = Round { week: "2027-03-29", plan: staircase(12_060) }
  open_and_trade(planner, traders, round, _ => Offer { side: "sell", units: 1000, price: 1 })
  after = send_plan(planner, "PUT", "/rounds/{round.week}/plan", staircase(12_000))
  for at, trader in traders {
    fall = (before.get("trader{at}") else 0) - (after.get("trader{at}") else 0)
    offers = fetch(trader, "/rounds/{round.week}/offers")
    if offers.at("offers").items().map(it => it.at("units").int()).sum()
        != (4000 - fall).clamp(0, 4000) {
      panic("a cut didn't come out of the water for sale")
    }
  }

  if after.get("trader0") != 4000 or after.values().sum() != 1_000_000_000 {
    panic("the staircase isn't granted what it can spare")
  }
}

fn open_and_trade(
  planner: web.Client,
  traders: [web.Client],
  round: Round,
  offer_of: fn(Int) -> Offer,
) {
  _ = planner.post("/rounds", :json(json.encode(round)))
  for at, trader in traders {
    for _ in 0..offers_each {
      _ = trader.post("/rounds/{round.week}/offers", :json(json.encode(offer_of(at))))
    }
  }
}

fn trade_and_close(
  planner: web.Client,
  traders: [web.Client],
  round: Round,
  offer_of: fn(Int) -> Offer,
) {
  open_and_trade(planner, traders, round, offer_of)
  _ = planner.post("/rounds/{round.week}/close", :json(`{}`))
}

fn fetch(client: web.Client, path: Url) -> json.Doc { json.parse(client.get(path).body) }

fn wait_for_closing(planner: web.Client, week: Str) {
  started = Clock.monotonic()
  while fetch(planner, "/rounds/{week}").at("status").text() != "closed" {
    if Clock.monotonic() - started > 5m { panic("the round didn't close") }
    _ = tasks.sleep(200ms)
  }

  Console.print("{week} closed in {Clock.monotonic() - started}")
}

// Checks that the bills add up, and returns the week's levy in cents.
fn read_bills(planner: web.Client, week: Str) -> i128 {
  started = Clock.monotonic()
  Bills { bills, total_levy } = planner.get_json<Bills>("/rounds/{week}/bills")
  Console.print("its bills were read in {Clock.monotonic() - started}")

  cents = i128.parse(total_levy.source.replace(".", ""))
  if bills.all(bill => bill.due == 0) { panic("nothing was traded") }
  if bills.sum(bill => i128(bill.due.units)) != cents { panic("the bills don't come to the levy") }
  if bills.sum(bill => i128(bill.due.units - bill.levy.units)) != 0 {
    panic("the bills don't cancel out")
  }

  cents
}

// Waits for the round to close, and reads all of its results. Returns the reason for each of the
// last offer's refusals.
fn read_results(planner: web.Client, week: Str) -> List<Text> {
  wait_for_closing(planner, week)
  balance = fetch(planner, "/rounds/{week}/releases").at("balance").decode<Balance>()
  pumped = fetch(planner, "/rounds/{week}/pumping")
    .at("pumping")
    .items()
    .map(it => it.at("pump").int())
    .sum()
  if pumped + balance.lost + balance.flowing_out != 1_000_000_000 { panic("water went missing") }
  if read_bills(planner, week) == 0 { panic("nothing was levied") }

  offers = fetch(planner, "/rounds/{week}/offers")
  last = offers.at("offers").item(trader_count * offers_each - 1).at("id").text()
  fetch(planner, "/rounds/{week}/offers/{last}/refusals")
    .at("refusals")
    .items()
    .map(it => Text(it.at("reason").text()))
}

data Balance is Json { lost: Int, flowing_out: Int }
data Bill { levy: Hundredths, due: Hundredths }
data Bills is Json { bills: List<Bill>, total_levy: json.Number }

// A trader's trades, and then the refusals of their only offer.
fn story(trader: web.Client, week: Str) -> List<Text> {
  bills = fetch(trader, "/rounds/{week}/bills")
  trades = bills.at("bills").item(0).at("trades").decode<List<Trade>>()
  id = Text(fetch(trader, "/rounds/{week}/offers").at("offers").item(0).at("id").text())
  refusals = trader.get_json<Refusals>("/rounds/{week}/offers/{id}/refusals").refusals
  trades.map(it => "{it.delivered} from {it.released} at {it.other_site} for {it.amount}")
    + refusals.map(it => "{it.reason} in {it.channel}: {it.explanation}")
}

data Trade is Json { delivered: Int, released: Int, other_site: Text, amount: Hundredths }
data Refusal { channel: Text, reason: Text, explanation: Text }
data Refusals is Json { refusals: List<Refusal> }

fn expect_story(trader: web.Client, week: Str, expected: List<Text>) {
  told = story(trader, week)
  Console.print("in {week}, a trader was told {told}")
  if told != expected { panic("that isn't what they should be told") }
}

// The crowd makes 20,000 trades before the town has its turn.
fn trade_beside_a_crowd(planner: web.Client, traders: [web.Client]) {
  [farm, town, orchard, dairy] =
    ["farm", "town", "orchard", "dairy"].map(it => enter("/join", it)) else panic("there are four")
  offers = [
    (farm, Offer { side: "sell", units: 200, price: 2.00 }),
    (town, Offer { side: "buy", units: 150, price: 2.50 }),
    (orchard, Offer { side: "sell", units: 10, price: 2.00 }),
    (dairy, Offer { side: "buy", units: 10, price: 2.29 }),
  ]

  for (week, crowd, local_count) in [
    ("2027-04-12", 496, 2),
    ("2027-04-19", 496, 4),
    ("2027-04-26", 0, 4),
  ] {
    var round = Round { week, plan: crowded_gorge(crowd) }
    round.plan.allowances.truncate(crowd + local_count)
    open_and_trade(planner, traders[..crowd], round, offer_on_gated_lakes)
    for (trader, offer) in offers[..local_count] {
      _ = trader.post("/rounds/{week}/offers", :json(json.encode(offer)))
    }

    _ = planner.post("/rounds/{week}/close", :json(`{}`))
    wait_for_closing(planner, week)
  }

  (from_farm, from_orchard) = ("90 from 100 at dam for 212.50", "10 from 10 at mouth for 22.50")
  full = "capacity in gorge: gorge, from dam to mouth, would rise above its capacity of 1100."
  limited = "trade_limit in gorge: gorge, from dam to mouth, would have allowed a trade, "
    + "but the round had reached its limit of trades."

  expect_story(town, "2027-04-12", [from_farm, full])
  releases = fetch(town, "/rounds/2027-04-12/releases")
  if releases.at("channels").item(4).at("release").int() != 1100 { panic("the gorge isn't full") }

  expect_story(town, "2027-04-19", [from_orchard, limited])
  expect_story(town, "2027-04-26", [from_orchard, from_farm, full])
  for week in ["2027-04-19", "2027-04-26"] {
    expect_story(dairy, week, ["10 from 10 at dam for 21.45"])
  }
}

fn main() {
  var server = start()
  planner = enter("/login", "planner")

  // Hashing a password is slow, so several join at once. The last one's offers are listed last.
  var traders = tasks.map_index(trader_count - 1, max_tasks: 8, at => enter("/join", "trader{at}"))
  traders.push(enter("/join", "trader{trader_count - 1}"))

  // Here all that's refused is a seller's last few units, which wouldn't reach the mouth.
  trade_and_close(
    planner,
    traders,
    Round { week: "2027-03-08", plan: longest_river(500_000_000) },
    offer_on_longest_river,
  )
  if read_results(planner, "2027-03-08").any(reason => reason != "rounding") {
    panic("a trade was blocked on a wide river")
  }

  // Here all of the million pairs are refused, and the server is killed while it clears them.
  trade_and_close(
    planner,
    traders,
    Round { week: "2027-03-15", plan: longest_river(1000) },
    offer_on_longest_river,
  )
  for _ in 0..2 {
    _ = exec.stop(server, :kill, 0s)
    server = start()
    if read_results(planner, "2027-03-15") != List.filled(1000, Text("capacity")) {
      panic("a refusal isn't explained")
    }
  }

  // Here the offers could pass the same water back and forth in hundreds of thousands of trades.
  trade_and_close(
    planner,
    traders,
    Round { week: "2027-03-22", plan: gated_lakes() },
    offer_on_gated_lakes,
  )
  if read_results(planner, "2027-03-22").is_empty() { panic("a refusal isn't explained") }

  trade_beside_a_crowd(planner, traders)

  // Here the levies come to more cents than an Int holds.
  trade_and_close(
    planner,
    traders,
    Round { week: "2027-04-05", plan: chain_of_lakes() },
    offer_on_chain_of_lakes,
  )
  wait_for_closing(planner, "2027-04-05")
  if read_bills(planner, "2027-04-05") != i128(49_999_999) * site_count * 1_000_000_000 {
    panic("some water wasn't levied")
  }

  ration_and_revise(planner, traders)

  // On Windows, :term is a kill.
  stopped = exec.stop(server, :term, 10s)
  if stopped is not :exited(0) and Process.system() is not :windows {
    panic("the server didn't stop cleanly")
  }
}
