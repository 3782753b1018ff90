// These tests run the real server on a simulated network, disk and clock.
import json { Json }
import tasks
import server/scenarios { TestClient, becomes_true, kill, power_loss, set_disk_fault, start, wait }
import ./holding { Price }
import ./plan { Allowance, Plan, PlannedChannel, PlannedSite }
import ./river { max_units, Name, Units }
import ./samples { drought, example, example_json, valley }
import ./scenes/helpers {
  as_written, billed, Cast, close, grants_in, join_cast, next_week, offer, open_example, open_round,
  preview, revise, round, sign_up, spoilers, start_closing, stored_rounds, this_week, try_opening,
  wait_for_closing, with_cast, with_field, with_valley, withdraw,
}

with scenarios

// Every account in a scene starts with this password.
pub const first_password = "a long password"

const planner_settings: [Str] = ["PLANNER_NAME=planner", "PLANNER_PASSWORD={first_password}"]

pub fn with_server(scene: fn()) {
  scenarios.run(main, settings: planner_settings, other_programs: add_another_planner, scene)
}

// Stands in for the releases that added a planner and kept the others.
fn add_another_planner(_program: Str) -> u8 {
  {
    with saved_state.Store = database.open() {
      members.add_admin_from_env("PLANNER_NAME", "PLANNER_PASSWORD", database, planner_role)
    }
  } catch _ {
    return 1
  }

  0
}

test "closing is final, and opens the offers to the planner alone" {
  with_valley(Cast { planner, farm, town, .. } => {
    id = offer(farm, "sell", 10, "1").text_at("id")
    expect start_closing(farm).status() == 403
    close(planner)

    for late in [
      offer(farm, "sell", 10, "1"),
      withdraw(farm, id),
      planner.delete(round),
      start_closing(planner),
    ] {
      expect late.text_at("error") == "not_open"
    }

    expect planner.get("{round}/offers").text_at("offers.0.id") == id
    expect town.get("{round}/offers").int_at("offers.size") == 0
  })
}

test "closing issues schedules, bills and explanations" {
  with_valley(Cast { planner, orchard, farm, town, .. } => {
    sale = offer(orchard, "sell", 100, "2").text_at("id")
    purchase = offer(town, "buy", 80, "4").text_at("id")
    low_bid = offer(farm, "buy", 10, "2.50").text_at("id")
    close(planner)

    // The lower river has room for 50 more, and it takes 56 to get that many through the gorge.
    releases = farm.get("{round}/releases")
    expect releases.int_at("channels.0.release") == 750
    expect releases.int_at("channels.1.release") == 1056
    expect releases.int_at("channels.1.lost") == 106
    expect releases.int_at("channels.1.arriving") == 950
    expect releases.json_at("balance")
      == `{"entering":1200,"taken":654,"lost":146,"flowing_out":400}`

    expect town.get("{round}/pumping").json_at("pumping")
      == `[{"trader":"town","site":"mouth","allowance":300,"bought":50,"sold":0,"pump":350}]`
    pumping = planner.get("{round}/pumping")
    expect List.filled_by(4, at => pumping.int_at("pumping.{at}.pump")).sorted()
      == [44, 100, 160, 350]

    // That's halfway between the 112.00 that was asked and the 200.00 that was bid.
    bill = town.get("{round}/bills")
    expect bill.int_at("bills.size") == 1 and bill.json_at("bills.0.due") == "156.00"
    expect bill.json_at("bills.0.trades.0").replace(purchase, "P").replace(sale, "S")
      == `{"offer":"P","side":"buy","price":4.00,"other_offer":"S","other_site":"dam",`
        + `"released":56,"delivered":50,"amount":156.00,"levy":0.00}`
    expect orchard.get("{round}/bills").json_at("bills.0.due") == "-156.00"
    expect farm.get("{round}/bills").json_at("bills.0.due") == "0.00"

    expect town.get("{round}/offers/{purchase}/refusals").text_at("refusals.0.explanation")
      == "lower, from weir to mouth, would rise above its capacity of 750."
    for reader in [orchard, planner] {
      refused = reader.get("{round}/offers/{sale}/refusals")
      expect refused.int_at("refusals.size") == 2
      expect refused.text_at("refusals.1.other_offer") == low_bid
      expect refused.text_at("refusals.1.channel") == "canal"
      expect refused.text_at("refusals.1.reason") == "seepage"
    }

    expect town.get("{round}/offers/{sale}/refusals").status() == 404
  })
}

test "a trader who both buys and sells is billed for the difference, and pumps it" {
  with_valley(Cast { planner, orchard, mill, town, .. } => {
    _ = offer(town, "sell", 30, "1")
    _ = offer(mill, "buy", 30, "2")
    _ = offer(mill, "sell", 18, "2.01")
    _ = offer(orchard, "buy", 20, "1.85")
    close(planner)

    bill = mill.get("{round}/bills")
    expect ["charges", "credits", "due"].map(name => bill.json_at("bills.0.{name}"))
      == ["45.00", "36.59", "8.41"]
    expect mill.get("{round}/pumping").json_at("pumping")
      == `[{"trader":"mill","site":"weir","allowance":100,"bought":30,"sold":18,"pump":112}]`
  })
}

test "the most water at the highest price is cleared, saved and billed to the cent" {
  with_cast(Cast { planner, farm, town, .. } => {
    sand_json = `
      {
        "sites": [{"name": "dam", "inflow": 1000000000}, {"name": "mouth"}],
        "channels": [{"name": "sand", "from": "dam", "to": "mouth", "capacity": 1000000000,
                      "protected_flow": 0, "seepage_percent": 99.99}],
        "allowances": [{"trader": "farm", "site": "mouth", "units": 100000},
                       {"trader": "town", "site": "dam", "units": 0}]
      }
      `
    open_round(planner, as_written(sand_json))
    _ = offer(farm, "sell", 100_000, "999999.99")
    for _ in 0..4 { _ = offer(town, "buy", 1_000_000_000, "1000000") }
    close(planner)

    kill()
    start([])
    expect town.get("{round}/pumping").int_at("pumping.0.pump") == 1_000_000_000
    expect farm.get("{round}/pumping").int_at("pumping.0.pump") == 0
    expect town.get("{round}/bills").json_at("bills.0.due") == "500049999999500.00"
  })
}

test "the earlier of two equal bids gets the water above a protected flow" {
  with_valley(Cast { planner, mill, town, .. } => {
    _ = offer(town, "sell", 300, "1")
    earlier = offer(mill, "buy", 80, "3").text_at("id")
    kill()
    start([])
    later = offer(mill, "buy", 80, "3").text_at("id")
    close(planner)

    expect mill.get("{round}/offers/{earlier}/refusals").int_at("refusals.size") == 0
    expect mill.get("{round}/offers/{later}/refusals").text_at("refusals.0.explanation")
      == "lower, from weir to mouth, would fall below its protected flow of 620."
  })
}

test "there are no results before closing, and without offers the plan stands" {
  with_valley(Cast { planner, .. } => {
    for name in ["releases", "pumping", "bills"] {
      expect planner.get("{round}/{name}").text_at("error") == "not_closed"
      expect planner.get("/rounds/{next_week}/{name}").status() == 404
    }

    close(planner)
    expect planner.get("{round}/releases").body == planner.get(round).json_at("planned")
  })
}

test "an offer or a withdrawal that races with closing counts just if it was acknowledged" {
  with_valley(Cast { planner, mill, town, .. } => {
    _ = offer(mill, "sell", 100, "1")
    first = offer(town, "buy", 10, "3").text_at("id")
    statuses = simulate(only: [], () => tasks.map_index(3, racer => match racer {
      0 => start_closing(planner).status()
      1 => withdraw(town, first).status()
      else => offer(town, "buy", 20, "3").status()
    }))

    expect statuses is [202, 204 | 409, 201 | 409]
    wait_for_closing(town)
    expected = (if statuses[1] == 204 { 0 } else { 10 }) + (if statuses[2] == 201 { 20 } else { 0 })
    expect town.get("{round}/pumping").int_at("pumping.0.bought") == expected
  })
}

test "whatever fails, an acknowledged closing is finished, and bills each trade once" {
  set_time_limit(5m)
  with_valley(Cast { planner, mill, town, .. } => {
    _ = offer(mill, "sell", 100, "1")
    _ = offer(town, "buy", 10, "3")
    retrying = planner.with_header("idempotency-key", "close")
    reply = simulate(() => {
      sent = start_closing(retrying)
      wait(2s)
      sent
    })

    if reply.end is not :status(202) { expect start_closing(retrying).status() == 202 }
    wait_for_closing(town)
    expect town.get("{round}/bills").json_at("bills.0.due") == "20.00"

    bills = planner.get("{round}/bills").body
    power_loss()
    start([])
    expect planner.get("{round}/bills").body == bills
  })
}

test "a closing is finished even if the disk fails for a week" {
  with_valley(Cast { planner, town, .. } => {
    set_disk_fault(:error_after(1))  // The request is saved, but the results can't be.
    expect start_closing(planner).status() == 202
    wait(168h)
    expect town.get(round).text_at("status") == "closing"

    set_disk_fault(:ok)
    expect becomes_true(24h, () => town.get(round).text_at("status") == "closed")
  })
}

// A scene has no limit on memory. So a store that takes only small changes stands in for a machine
// that's too small for the round.
fn cramped_main() {
  with saved_state.Store = database.open(saved_state.Options { max_change_bytes: 1024 }) {
    http_config = http.Config { staff_role: planner_role }
    http.serve(
      "127.0.0.1",
      scenarios.port,
      http_config,
      sign_in,
      http.coded_errors,
      add_routes,
      store: database.upkeep(),
    )
  }
}

fn main_or_cramped() -> u8 {
  if Env.get("CRAMPED") != "yes" { return main() }
  cramped_main() catch _ { return 1 }
  0
}

test "a closing that has failed for weeks is finished once the server has room for it" {
  scenarios.run(main_or_cramped, settings: planner_settings, () => {
    Cast { planner, mill, town, .. } = join_cast()
    open_round(planner, valley())
    for _ in 0..4 {
      _ = offer(mill, "sell", 10, "1")
      _ = offer(town, "buy", 10, "3")
    }

    start(["CRAMPED=yes"])
    expect start_closing(planner).status() == 202
    wait(3 * 168h)
    expect town.get(round).text_at("status") == "closing"

    start(["CRAMPED=no"])
    wait_for_closing(town)
    expect town.get("{round}/bills").json_at("bills.0.due") == "80.00"
  })
}

// Opens the round, and returns the ids of its offers in the order that they were sealed.
fn open_with_offers(cast: Cast) -> List<Text> {
  Cast { planner, farm, orchard, town, .. } = cast
  open_round(planner, drought())
  [
    offer(farm, "sell", 40, "3"),
    offer(farm, "sell", 80, "2"),
    offer(orchard, "sell", 20, "5"),
    offer(orchard, "sell", 20, "5"),
    offer(town, "buy", 150, "4"),
  ].map(reply => reply.text_at("id"))
}

data SeenOffer is Json { id: Text, side: Text, units: Int }

// The units that are left in each of those offers, which is 0 if it's gone. There are no others.
fn units_left(cast: Cast, ids: [Text]) -> List<Int> {
  seen = [cast.farm, cast.orchard, cast.town, cast.dairy].flat_map(trader => {
    json.decode<List<SeenOffer>>(trader.get("{round}/offers").json_at("offers"))
  })

  expect seen.all(it => ids.has(it.id) and it.units > 0)
  ids.map(id => seen.sum(it => if it.id == id { it.units } else { 0 }))
}

const as_sealed: List<Int> = [40, 80, 20, 20, 150]
const after_cut: List<Int> = [0, 61, 10, 0, 150]  // by a revision to an inflow of 1,100

test "a revision cuts the water for sale, and closing uses the revised plan" {
  with_cast(cast => {
    Cast { planner, town, .. } = cast
    ids = open_with_offers(cast)
    revised = revise(planner, drought(1100))
    expect revised.status() == 200 and revised.body == planner.get(round).body
    expect revised.int_at("revision") == 1
    expect grants_in(revised) == "farm 141, orchard 70, town 300"
    expect units_left(cast, ids) == after_cut
    expect planner.get("{round}/offers").json_at("offers") == "[]"

    close(planner)
    bill = town.get("{round}/bills")
    expect bill.json_at("bills.0.due") == "171.00" and bill.int_at("bills.0.trades.size") == 1
    expect bill.int_at("bills.0.trades.0.delivered") == 55
    expect bill.int_at("bills.0.trades.0.released") == 61
    expect [cast.farm, cast.orchard, town].map(trader => {
      trader.get("{round}/pumping").int_at("pumping.0.pump")
    }) == [80, 70, 355]

    expect town.get("{round}/releases").int_at("channels.0.release") == 950
    expect town.get(round).int_at("revision") == 1
  })
}

test "a later rise restores no offer, and the planner's replies are the same without any offers" {
  with_cast(cast => {
    Cast { planner, farm, .. } = cast
    var ids = open_with_offers(cast)
    open_round(planner, drought(), next_week)
    for entered in [drought(1100), drought()] {
      expect revise(planner, entered).body
        == revise(planner, entered, next_week).body.replace(next_week, this_week)
    }

    shown = planner.get(round)
    expect shown.int_at("revision") == 2 and grants_in(shown) == "farm 200, orchard 100, town 300"
    expect units_left(cast, ids) == after_cut
    expect offer(farm, "sell", 140, "2").text_at("error") == "over_allowance"
    ids.push(offer(farm, "sell", 139, "2").text_at("id"))

    power_loss()
    start([])
    expect planner.get(round).body == shown.body
    expect planner.get("/rounds/{next_week}").body.replace(next_week, this_week) == shown.body
    expect units_left(cast, ids) == after_cut + [139]
  })
}

test "a trader who is left out or moved loses their offers, and one who is added may trade" {
  with_cast(cast => {
    Cast { planner, orchard, dairy, .. } = cast
    var ids = open_with_offers(cast)
    var entered = drought()
    entered.sites.reverse()
    entered.allowances[1].trader = "dairy"
    expect revise(planner, entered).status() == 200
    expect units_left(cast, ids) == [40, 80, 0, 0, 150]

    refused = offer(orchard, "sell", 1, "5")
    expect refused.status() == 403 and refused.text_at("error") == "no_allowance"
    ids.push(offer(dairy, "sell", 100, "5").text_at("id"))

    entered = drought()
    entered.allowances[2] = Allowance { trader: "town", site: "dam", units: 0 }
    expect revise(planner, entered).status() == 200
    expect units_left(cast, ids) == [40, 80, 0, 0, 0, 0]
  })
}

test "a refused revision changes nothing" {
  with_cast(cast => {
    Cast { planner, farm, town, .. } = cast
    ids = open_with_offers(cast)
    rows = stored_rounds()
    for (field, value, status, code) in spoilers {
      spoiled = with_field(json.encode(drought(1100)), field, value)
      refused = revise(planner, spoiled)
      expect refused.status() == status and refused.text_at("error") == code
    }

    expect revise(farm, drought(1100)).status() == 403
    for inflow in [1100, 888] {
      expect revise(planner, drought(inflow), next_week).status() == 404
    }

    expect planner.get(round).int_at("revision") == 0 and units_left(cast, ids) == as_sealed
    expect stored_rounds() == rows

    close(planner)
    closed_rows = stored_rounds()
    for inflow in [1100, 888] {
      late = revise(planner, drought(inflow))
      expect late.status() == 409 and late.text_at("error") == "not_open"
    }

    expect stored_rounds() == closed_rows
    expect town.get("{round}/pumping").int_at("pumping.0.bought") == 108
    expect town.get("{round}/bills").json_at("bills.0.due") == "356.00"
  })
}

test "a shrunken offer keeps its place in the order of sealing" {
  with_cast(Cast { planner, farm, orchard, town, .. } => {
    open_round(planner, drought())
    earlier = offer(orchard, "sell", 100, "2").text_at("id")
    _ = offer(farm, "sell", 200, "2")
    _ = offer(town, "buy", 9, "4")

    var entered = drought(1100)
    entered.sites.reverse()
    expect revise(planner, entered).status() == 200
    close(planner)
    trade = town.get("{round}/bills")
    expect trade.text_at("bills.0.trades.0.other_offer") == earlier
    expect trade.text_at("bills.0.trades.0.other_site") == "dam"
  })
}

// Revises the dam's inflow, and lists the offers that the farm is left with.
fn offers_at(cast: Cast, inflow: Units) -> List<SeenOffer> {
  expect revise(cast.planner, drought(inflow)).status() == 200
  json.decode<List<SeenOffer>>(cast.farm.get("{round}/offers").json_at("offers"))
}

// Opens the round with a grant of 141 for the farm, which offers 60 and so means to keep 81.
fn open_keeping_81(cast: Cast) -> SeenOffer {
  open_round(cast.planner, drought(1100))
  SeenOffer { id: offer(cast.farm, "sell", 60, "2.00").text_at("id"), side: "sell", units: 60 }
}

test "a forecast that rises and falls back takes nothing from an offer" {
  with_cast(cast => {
    sale = open_keeping_81(cast)
    expect offers_at(cast, 1200) == [sale]
    start([])
    expect offers_at(cast, 1100) == [sale]
    for inflow in [1050, 1200, 1050] {
      expect offers_at(cast, inflow) == [SeenOffer { ..sale, units: 26 }]
    }

    for inflow in [989, 1200] { expect offers_at(cast, inflow).is_empty() }
  })
}

test "a trader means to keep what they left unoffered when they last sealed an offer" {
  with_cast(cast => {
    sale = open_keeping_81(cast)
    _ = offers_at(cast, 1200)
    expect offer(cast.farm, "sell", 20, "3.00").status() == 201
    expect offers_at(cast, 1100) == [SeenOffer { ..sale, units: 21 }]
  })
}

test "withdrawing an offer, even a bid, also says what a trader means to keep" {
  with_cast(cast => {
    sale = open_keeping_81(cast)
    bid = offer(cast.farm, "buy", 5, "1.00").text_at("id")
    _ = offers_at(cast, 1200)
    expect withdraw(cast.farm, bid).status() == 204
    expect offers_at(cast, 1100) == [SeenOffer { ..sale, units: 1 }]
  })
}

test "a refused request doesn't change what a trader means to keep" {
  with_cast(cast => {
    sale = open_keeping_81(cast)
    _ = offers_at(cast, 1200)
    expect offer(cast.farm, "sell", 141, "2.00").status() == 409
    expect withdraw(cast.farm, "missing").status() == 404
    expect offers_at(cast, 1100) == [sale]
  })
}

data Entry { units: Twenties, is_left_out: Bool, is_at_mouth: Bool, is_respelled: Bool }
type Twenties = Int where 0 <= it <= 5
type Move = sell(Twenties) | bid | replan(entry: Entry, is_dry: Bool, is_reordered: Bool)

// What the farm can see of its own part in the round.
data Position { site: Text, granted: Int, for_sale: Int, bids: Int }

fn position_of(farm: TestClient) -> Position {
  offers = json.decode<List<SeenOffer>>(farm.get("{round}/offers").json_at("offers"))
  shown = farm.get(round)
  is_named = shown.int_at("allowances.size") == 1
  Position {
    site: if is_named { shown.text_at("allowances.0.site") } else { "" },
    granted: if is_named { shown.int_at("allowances.0.units") } else { 0 },
    for_sale: offers.sum(it => if it.side == "sell" { it.units } else { 0 }),
    bids: offers.sum(it => if it.side == "buy" { it.units } else { 0 }),
  }
}

test "after any offers and revisions, nobody sells water that they meant to keep" (
  moves: [Move; 8],
) {
  with_cast(Cast { planner, farm, .. } => {
    open_round(planner, drought())
    var meant_to_keep = 0
    for move in moves {
      before = position_of(farm)
      match move {
        :sell(twenties) => _ = offer(farm, "sell", 20 * twenties + 1, "{9 - twenties}")
        :bid => _ = offer(farm, "buy", 7, "1")
        :replan(entry, is_dry, is_reordered) => {
          var entered = drought(if is_dry { 989 } else { 1200 })
          entered.allowances[0].units = 200 + 20 * entry.units
          if entry.is_at_mouth { entered.allowances[0].site = "mouth" }
          if entry.is_respelled { entered.allowances[0].trader = "FARM" }
          entered.channels[0].capacity = 1200
          if entry.is_left_out { _ = entered.allowances.remove(0) }
          if is_reordered { entered.sites.reverse() }
          expect revise(planner, entered).status() == 200

          after = position_of(farm)
          expect after.granted - after.for_sale >= min(meant_to_keep, after.granted)
          if after.site == before.site {
            expect after.for_sale == min(before.for_sale, max(after.granted - meant_to_keep, 0))
            expect after.bids == before.bids
          } else {
            expect (after.for_sale, after.bids) == (0, 0)
          }

          continue
        }
      }

      now = position_of(farm)
      if now != before { meant_to_keep = now.granted - now.for_sale }
    }

    close(planner)
  })
}

test "an offer or a withdrawal that races with a revision comes wholly before it or after it" {
  with_cast(cast => {
    Cast { planner, farm, orchard, .. } = cast
    var ids = open_with_offers(cast)
    replies = simulate(only: [], () => tasks.map_index(3, racer => match racer {
      0 => revise(planner, drought(1100))
      1 => offer(farm, "sell", 70, "4")
      else => withdraw(orchard, ids[3])
    }))

    expect replies[0].status() == 200 and replies[1].status() == 201
    ids.push(replies[1].text_at("id"))
    left = units_left(cast, ids)
    expect [left[0], left[1], left[5]] is [40, 80, 11] | [0, 61, 70]
    expect (replies[2].status(), left[2], left[3]) is (204, 0, 0) | (404, 10, 0)
  })
}

test "of revisions that race with closing, just those that were acknowledged count" {
  with_cast(cast => {
    Cast { planner, farm, town, .. } = cast
    _ = open_with_offers(cast)
    statuses = simulate(only: [], () => tasks.map_index(3, racer => match racer {
      0 => start_closing(planner).status()
      else => revise(planner, drought(1100)).status()
    }))

    expect statuses is [202, 200 | 409, 200 | 409]
    wait_for_closing(town)
    accepted = statuses.count(status => status == 200)
    expect town.get(round).int_at("revision") == accepted
    pumping = farm.get("{round}/pumping")
    expect (pumping.int_at("pumping.0.allowance"), pumping.int_at("pumping.0.sold"))
      == (if accepted > 0 { (141, 61) } else { (200, 120) })
  })
}

test "whatever fails, a revision is saved whole or not at all, and a retry doesn't count twice" {
  set_time_limit(5m)
  with_cast(cast => {
    ids = open_with_offers(cast)
    retrying = cast.planner.with_header("idempotency-key", "revision")
    entered = Plan { ..drought(1100), levy: 0.25 }
    reply = simulate(() => revise(retrying, entered))

    shown = cast.farm.get(round)
    is_revised = shown.int_at("revision") == 1
    if reply.end is :status(200) { expect is_revised }
    expect shown.int_at("planned.balance.entering") == (if is_revised { 1100 } else { 1200 })
    expect shown.int_at("allowances.0.units") == (if is_revised { 141 } else { 200 })
    expect shown.json_at("levy") == (if is_revised { "0.25" } else { "0.00" })
    expect units_left(cast, ids) == (if is_revised { after_cut } else { as_sealed })

    expect revise(retrying, entered).int_at("revision") == 1
    expect units_left(cast, ids) == after_cut
  })
}

// The next tests are about the levy.
fn levied(levy: Price) -> Plan { Plan { ..example(), levy } }

test "a preview and a round show the plan's levy, which is 0.00 if it's left out" {
  (entered, shown) = each(
    (with_field(example_json, "levy", "0.25"), "0.25"),
    (with_field(example_json, "levy", "0"), "0.00"),
    (with_field(example_json, "levy", "1000000"), "1000000.00"),
    (as_written(example_json), "0.00"),
  )

  with_cast(Cast { planner, dairy, .. } => {
    expect preview(planner, entered).json_at("levy") == shown
    open_round(planner, entered)
    expect [planner, dairy].all(member => member.get(round).json_at("levy") == shown)
  })
}

fn total_levy_seen(member: TestClient) -> Text { member.get("{round}/bills").json_at("total_levy") }

test "the buyer pays the levy on top of the amount, and the seller pays none" {
  with_cast(cast => {
    Cast { planner, farm, town, dairy, .. } = cast
    open_example(cast, levied(0.25))
    close(planner)
    expect [planner, town, farm, dairy].map(total_levy_seen) == ["22.50", "22.50", "0.00", "0.00"]
    expect billed(town) == ["280.00 + 22.50 - 0.00 = 302.50", "90 from 100 for 280.00 + 22.50"]
    expect billed(farm) == ["0.00 + 0.00 - 280.00 = -280.00", "90 from 100 for 280.00 + 0.00"]
  })
}

test "the exchange takes nothing if the plan gives no levy" {
  with_cast(cast => {
    open_example(cast, as_written(example_json))
    close(cast.planner)
    expect billed(cast.town)[0] == "280.00 + 0.00 - 0.00 = 280.00"
    expect total_levy_seen(cast.planner) == "0.00"
  })
}

test "a levy changes no schedule or refusal, and nothing that the seller is paid" {
  entered = levied(each(0, 0.25, 1_000_000))
  with_cast(cast => {
    Cast { planner, farm, town, .. } = cast
    open_example(cast, entered)
    close(planner)

    releases = town.get("{round}/releases")
    expect releases.int_at("channels.0.release") == 1100
    expect releases.json_at("balance")
      == `{"entering":1200,"taken":490,"lost":110,"flowing_out":600}`
    expect [farm, town].map(it => it.get("{round}/pumping").int_at("pumping.0.pump")) == [100, 390]

    bid = town.get("{round}/offers").text_at("offers.0.id")
    refused = town.get("{round}/offers/{bid}/refusals")
    expect refused.int_at("refusals.size") == 1
    expect refused.text_at("refusals.0.explanation")
      == "gorge, from dam to mouth, would rise above its capacity of 1100."
    expect billed(farm) == ["0.00 + 0.00 - 280.00 = -280.00", "90 from 100 for 280.00 + 0.00"]
  })
}

test "the levy is on the units delivered, even if fewer were given up" {
  with_cast(Cast { planner, farm, town, .. } => {
    open_round(planner, levied(0.10))
    _ = offer(town, "sell", 100, "1.00")
    _ = offer(farm, "buy", 50, "3.00")
    close(planner)
    expect billed(farm) == ["97.50 + 5.00 - 0.00 = 102.50", "50 from 45 for 97.50 + 5.00"]
    expect billed(town) == ["0.00 + 0.00 - 97.50 = -97.50", "50 from 45 for 97.50 + 0.00"]
  })
}

test "a bill's levy is the sum over its trades" {
  with_cast(Cast { planner, farm, orchard, town, dairy, .. } => {
    var entered = levied(0.15)
    entered.allowances.push(Allowance { trader: "orchard", site: "dam", units: 100 })
    entered.allowances.push(Allowance { trader: "dairy", site: "dam", units: 0 })
    open_round(planner, entered)
    _ = offer(farm, "sell", 60, "1.00")
    _ = offer(orchard, "sell", 100, "2.00")
    _ = offer(town, "buy", 90, "5.00")
    _ = offer(dairy, "buy", 25, "3.00")
    close(planner)

    expect billed(town) == [
      "295.00 + 13.50 - 0.00 = 308.50",
      "54 from 60 for 165.00 + 8.10",
      "36 from 40 for 130.00 + 5.40",
    ]

    expect billed(dairy) == ["62.50 + 3.75 - 0.00 = 66.25", "25 from 25 for 62.50 + 3.75"]
    expect billed(farm)[0] == "0.00 + 0.00 - 165.00 = -165.00"
    expect billed(orchard)[0] == "0.00 + 0.00 - 192.50 = -192.50"
    expect [planner, town, dairy].map(total_levy_seen) == ["17.25", "13.50", "3.75"]
  })
}

test "the levy on the most water is billed to the cent" {
  with_cast(Cast { planner, farm, town, .. } => {
    open_round(planner, Plan {
      levy: 400_000.01,
      sites: [PlannedSite { name: "lake", inflow: 1_000_000_000 }],
      channels: [],
      allowances: [
        Allowance { trader: "farm", site: "lake", units: 1_000_000_000 },
        Allowance { trader: "town", site: "lake", units: 0 },
      ],
    })

    _ = offer(farm, "sell", 1_000_000_000, "0.00")
    _ = offer(town, "buy", 1_000_000_000, "1000000.00")
    close(planner)
    expect billed(town) == [
      "500000000000000.00 + 400000010000000.00 - 0.00 = 900000010000000.00",
      "1000000000 from 1000000000 for 500000000000000.00 + 400000010000000.00",
    ]

    expect total_levy_seen(planner) == "400000010000000.00"
  })
}

// Each spring's buyer can have all of its water, for which the farm at the lake gives up a 200th.
fn lake_and_springs(springs: [Name], levy: Price) -> Plan {
  Plan {
    levy,
    sites: [PlannedSite { name: "lake", inflow: max_units }]
      + springs.map(name => PlannedSite { name, inflow: max_units }),
    channels: springs.map(name => PlannedChannel {
      name,
      from: name,
      to: "lake",
      capacity: max_units,
      protected_flow: 0,
      seepage_percent: 99.5,
    }),
    allowances: [Allowance { trader: "farm", site: "lake", units: max_units }]
      + springs.map(name => Allowance { trader: name, site: name, units: 0 }),
  }
}

test "a seller who is owed more than a Money holds is billed to the cent" {
  set_time_limit(5m)
  (count, levy, credits, due, total_levy) = each(
    (185, Price(0), "92500000000000000.00", "500000000000000.00", "0.00"),
    (199, 0.01, "99500000000000000.00", "500000010000000.00", "1990000000.00"),
  )

  with_cast(Cast { planner, farm, .. } => {
    springs = List.filled_by(count, at => Name("spring{at}"))
    buyers = springs.map(name => sign_up(name))
    open_round(planner, lake_and_springs(springs, levy))
    _ = offer(farm, "sell", max_units, "0.00")
    for buyer in buyers { _ = offer(buyer, "buy", max_units, "1000000.00") }
    close(planner)

    owed = farm.get("{round}/bills")
    expect owed.json_at("bills.0.credits") == credits
      and owed.json_at("bills.0.due") == "-{credits}"
    expect buyers.all(buyer => buyer.get("{round}/bills").json_at("bills.0.due") == due)
    expect planner.get("{round}/bills").int_at("bills.size") == count + 1
    expect total_levy_seen(planner) == total_levy
  })
}

// The town's bid of 4.00 comes to 360.00 for its 90 units.
test "a levy that's raised after the bids are sealed takes nobody past their bid" {
  (levy, bill) = each(
    (Price(0.88), "280.00 + 79.20 - 0.00 = 359.20"),
    (0.89, "280.00 + 80.00 - 0.00 = 360.00"),
    (1_000_000, "280.00 + 80.00 - 0.00 = 360.00"),
  )

  with_cast(cast => {
    open_example(cast, as_written(example_json))
    expect revise(cast.planner, levied(levy)).status() == 200
    close(cast.planner)
    expect billed(cast.town)[0] == bill
  })
}

test "a trade at just the bid pays no levy, and the trader's others don't make up for it" {
  with_cast(Cast { planner, mill, town, .. } => {
    open_round(planner, Plan { ..valley(), levy: 0.25 })
    _ = offer(town, "sell", 10, "1")
    _ = offer(town, "sell", 20, "2")
    _ = offer(mill, "buy", 30, "2")
    close(planner)
    expect billed(mill) == [
      "55.00 + 2.50 - 0.00 = 57.50",
      "10 from 10 for 15.00 + 2.50",
      "20 from 20 for 40.00 + 0.00",
    ]
  })
}

test "a revision changes the levy, unless it isn't a price" {
  with_cast(cast => {
    Cast { planner, farm, town, .. } = cast
    open_example(cast, levied(0.25))
    revised = revise(planner, levied(0.50))
    expect revised.int_at("revision") == 1 and revised.json_at("levy") == "0.50"
    expect [farm, town].map(it => it.get("{round}/offers").int_at("offers.0.units")) == [200, 150]

    for written in ["-0.01", "0.005", "1000000.01", "null", "true", `"free"`] {
      entered = with_field(example_json, "levy", written)
      for refused in [
        revise(planner, entered),
        preview(planner, entered),
        try_opening(planner, entered, next_week),
      ] {
        expect refused.status() == 400 and refused.text_at("field") == "plan.levy"
      }
    }

    expect planner.get(round).body == revised.body
    close(planner)
    for has_restarted in [false, true] {
      if has_restarted { start([]) }
      shown = town.get(round)
      expect shown.int_at("revision") == 1 and shown.json_at("levy") == "0.50"
      expect billed(town) == ["280.00 + 45.00 - 0.00 = 325.00", "90 from 100 for 280.00 + 45.00"]
      expect total_levy_seen(planner) == "45.00"
    }
  })
}

test "a revision that leaves out the levy sets it to 0.00" {
  with_cast(cast => {
    Cast { planner, town, .. } = cast
    open_example(cast, levied(0.25))
    expect revise(planner, as_written(example_json)).status() == 200
    expect town.get(round).json_at("levy") == "0.00"
    close(planner)
    expect billed(town)[0] == "280.00 + 0.00 - 0.00 = 280.00"
  })
}

test "of levies that race with closing, the bills have the last one that was accepted" {
  with_cast(cast => {
    Cast { planner, town, .. } = cast
    open_example(cast, levied(0.25))
    replies = simulate(only: [], () => tasks.map_index(3, racer => match racer {
      0 => start_closing(planner)
      1 => revise(planner, levied(0.50))
      else => revise(planner, levied(0.10))
    }))

    expect replies.map(reply => reply.status()) is [202, 200 | 409, 200 | 409]
    wait_for_closing(town)
    accepted = replies.filter(reply => reply.status() == 200)
    latest = accepted.max_by(reply => reply.int_at("revision"))?.json_at("levy") else "0.25"
    expect town.get(round).json_at("levy") == latest
    expect (latest[..], total_levy_seen(planner)[..]) is ("0.25", "22.50")
      | ("0.50", "45.00")
      | ("0.10", "9.00")
  })
}
