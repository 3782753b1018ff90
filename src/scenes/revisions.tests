// Revising an open round's plan, and what that does to its offers.
import json { Json }
import tasks
import server/scenarios { TestClient, power_loss, start }
import ../plan { Allowance, Plan }
import ../river { Units }
import ../samples { drought, example }
import ./helpers {
  Cast, close, grants_in, next_week, offer, open_example, open_round, revise, round, spoilers,
  start_closing, stored_rounds, this_week, wait_for_closing, with_cast, with_field, withdraw,
}

with scenarios

// Opens the round, and returns the ids of its offers in the order that they were sealed.
fn open_with_offers(cast: Cast) -> List<Text> {
  Cast { planner, farm, orchard, town, .. } = cast
  open_round(planner, drought())
  [
    offer(farm, "sell", 40, "3"),
    offer(farm, "sell", 80, "2"),
    offer(orchard, "sell", 20, "5"),
    offer(orchard, "sell", 20, "5"),
    offer(town, "buy", 150, "4"),
  ].map(reply => reply.text_at("id"))
}

data SeenOffer is Json { id: Text, side: Text, units: Int }

// The units that are left in each of those offers, which is 0 if it's gone. There are no others.
fn units_left(cast: Cast, ids: [Text]) -> List<Int> {
  seen = [cast.farm, cast.orchard, cast.town, cast.dairy].flat_map(trader => {
    json.decode<List<SeenOffer>>(trader.get("{round}/offers").json_at("offers"))
  })

  expect seen.all(it => ids.has(it.id) and it.units > 0)
  ids.map(id => seen.sum(it => if it.id == id { it.units } else { 0 }))
}

const as_sealed: List<Int> = [40, 80, 20, 20, 150]

const after_cut: List<Int> = [0, 61, 10, 0, 150]  // by a revision to an inflow of 1,100

test "a revision cuts the water for sale, and closing uses the revised plan" {
  with_cast(cast => {
    Cast { planner, town, .. } = cast
    ids = open_with_offers(cast)
    revised = revise(planner, drought(1100))
    expect revised.status() == 200 and revised.body == planner.get(round).body
    expect revised.int_at("revision") == 1
    expect grants_in(revised) == "farm 141, orchard 70, town 300"
    expect units_left(cast, ids) == after_cut
    expect planner.get("{round}/offers").json_at("offers") == "[]"

    close(planner)
    bill = town.get("{round}/bills")
    expect bill.json_at("bills.0.due") == "171.00" and bill.int_at("bills.0.trades.size") == 1
    expect bill.int_at("bills.0.trades.0.delivered") == 55
    expect bill.int_at("bills.0.trades.0.released") == 61
    expect [cast.farm, cast.orchard, town].map(trader => {
      trader.get("{round}/pumping").int_at("pumping.0.pump")
    }) == [80, 70, 355]

    expect town.get("{round}/releases").int_at("channels.0.release") == 950
    expect town.get(round).int_at("revision") == 1
  })
}

test "a later rise restores no offer, and the planner's replies are the same without any offers" {
  with_cast(cast => {
    Cast { planner, farm, .. } = cast
    var ids = open_with_offers(cast)
    open_round(planner, drought(), next_week)
    for entered in [drought(1100), drought()] {
      expect revise(planner, entered).body
        == revise(planner, entered, next_week).body.replace(next_week, this_week)
    }

    shown = planner.get(round)
    expect shown.int_at("revision") == 2 and grants_in(shown) == "farm 200, orchard 100, town 300"
    expect units_left(cast, ids) == after_cut
    expect offer(farm, "sell", 140, "2").text_at("error") == "over_allowance"
    ids.push(offer(farm, "sell", 139, "2").text_at("id"))

    power_loss()
    start([])
    expect planner.get(round).body == shown.body
    expect planner.get("/rounds/{next_week}").body.replace(next_week, this_week) == shown.body
    expect units_left(cast, ids) == after_cut + [139]
  })
}

test "a trader who is left out or moved loses their offers, and one who is added may trade" {
  with_cast(cast => {
    Cast { planner, orchard, dairy, .. } = cast
    var ids = open_with_offers(cast)
    var entered = drought()
    entered.sites.reverse()
    entered.allowances[1].trader = "dairy"
    expect revise(planner, entered).status() == 200
    expect units_left(cast, ids) == [40, 80, 0, 0, 150]

    refused = offer(orchard, "sell", 1, "5")
    expect refused.status() == 403 and refused.text_at("error") == "no_allowance"
    ids.push(offer(dairy, "sell", 100, "5").text_at("id"))

    entered = drought()
    entered.allowances[2] = Allowance { trader: "town", site: "dam", units: 0 }
    expect revise(planner, entered).status() == 200
    expect units_left(cast, ids) == [40, 80, 0, 0, 0, 0]
  })
}

test "respelling a site's name removes its traders' offers for good" {
  with_cast(cast => {
    open_example(cast, example())
    ids = [cast.farm, cast.town].map(it => it.get("{round}/offers").text_at("offers.0.id"))

    var respelled = example()
    respelled.sites[0].name = "Dam"
    respelled.channels[0].from = "Dam"
    respelled.allowances[0].site = "Dam"
    for entered in [respelled, example()] {
      expect revise(cast.planner, entered).status() == 200
      expect units_left(cast, ids) == [0, 150]
    }
  })
}

test "a refused revision changes nothing" {
  with_cast(cast => {
    Cast { planner, farm, town, .. } = cast
    ids = open_with_offers(cast)
    rows = stored_rounds()
    for (field, value, status, code) in spoilers {
      spoiled = with_field(json.encode(drought(1100)), field, value)
      refused = revise(planner, spoiled)
      expect refused.status() == status and refused.text_at("error") == code
    }

    expect revise(farm, drought(1100)).status() == 403
    for inflow in [1100, 888] {
      expect revise(planner, drought(inflow), next_week).status() == 404
    }

    expect planner.get(round).int_at("revision") == 0 and units_left(cast, ids) == as_sealed
    expect stored_rounds() == rows

    close(planner)
    closed_rows = stored_rounds()
    for inflow in [1100, 888] {
      late = revise(planner, drought(inflow))
      expect late.status() == 409 and late.text_at("error") == "not_open"
    }

    expect stored_rounds() == closed_rows
    expect town.get("{round}/pumping").int_at("pumping.0.bought") == 108
    expect town.get("{round}/bills").json_at("bills.0.due") == "356.00"
  })
}

test "a shrunken offer keeps its place in the order of sealing" {
  with_cast(Cast { planner, farm, orchard, town, .. } => {
    open_round(planner, drought())
    earlier = offer(orchard, "sell", 100, "2").text_at("id")
    _ = offer(farm, "sell", 200, "2")
    _ = offer(town, "buy", 9, "4")

    var entered = drought(1100)
    entered.sites.reverse()
    expect revise(planner, entered).status() == 200
    close(planner)
    trade = town.get("{round}/bills")
    expect trade.text_at("bills.0.trades.0.other_offer") == earlier
    expect trade.text_at("bills.0.trades.0.other_site") == "dam"
  })
}

// Revises the dam's inflow, and lists the offers that the farm is left with.
fn offers_at(cast: Cast, inflow: Units) -> List<SeenOffer> {
  expect revise(cast.planner, drought(inflow)).status() == 200
  json.decode<List<SeenOffer>>(cast.farm.get("{round}/offers").json_at("offers"))
}

// Opens the round with a grant of 141 for the farm, which offers 60 and so means to keep 81.
fn open_keeping_81(cast: Cast) -> SeenOffer {
  open_round(cast.planner, drought(1100))
  SeenOffer { id: offer(cast.farm, "sell", 60, "2.00").text_at("id"), side: "sell", units: 60 }
}

test "a forecast that rises and falls back takes nothing from an offer" {
  with_cast(cast => {
    sale = open_keeping_81(cast)
    expect offers_at(cast, 1200) == [sale]
    start([])
    expect offers_at(cast, 1100) == [sale]
    for inflow in [1050, 1200, 1050] {
      expect offers_at(cast, inflow) == [SeenOffer { ..sale, units: 26 }]
    }

    for inflow in [989, 1200] { expect offers_at(cast, inflow).is_empty() }
  })
}

test "a trader means to keep what they left unoffered when they last sealed an offer" {
  with_cast(cast => {
    sale = open_keeping_81(cast)
    _ = offers_at(cast, 1200)
    expect offer(cast.farm, "sell", 20, "3.00").status() == 201
    expect offers_at(cast, 1100) == [SeenOffer { ..sale, units: 21 }]
  })
}

test "withdrawing an offer, even a bid, also says what a trader means to keep" {
  with_cast(cast => {
    sale = open_keeping_81(cast)
    bid = offer(cast.farm, "buy", 5, "1.00").text_at("id")
    _ = offers_at(cast, 1200)
    expect withdraw(cast.farm, bid).status() == 204
    expect offers_at(cast, 1100) == [SeenOffer { ..sale, units: 1 }]
  })
}

test "a refused request doesn't change what a trader means to keep" {
  with_cast(cast => {
    sale = open_keeping_81(cast)
    _ = offers_at(cast, 1200)
    expect offer(cast.farm, "sell", 141, "2.00").status() == 409
    expect withdraw(cast.farm, "missing").status() == 404
    expect offers_at(cast, 1100) == [sale]
  })
}

test "a repeated request doesn't change what a trader means to keep" {
  with_cast(cast => {
    open_round(cast.planner, drought(1100))
    retrying = cast.farm.with_header("idempotency-key", "sale")
    id = offer(retrying, "sell", 60, "2.00").text_at("id")
    _ = offers_at(cast, 1200)

    repeated = offer(retrying, "sell", 60, "2.00")
    expect repeated.status() == 201 and repeated.text_at("id") == id
    expect offers_at(cast, 1100) == [SeenOffer { id, side: "sell", units: 60 }]
  })
}

type Twenties = Int where 0 <= it <= 5

data Entry { units: Twenties, is_left_out: Bool, is_at_mouth: Bool, is_respelled: Bool }

type Move = sell(Twenties) | bid | replan(entry: Entry, is_dry: Bool, is_reordered: Bool)

// What the farm can see of its own part in the round.
data Position { site: Text, granted: Int, for_sale: Int, bids: Int }

fn position_of(farm: TestClient) -> Position {
  offers = json.decode<List<SeenOffer>>(farm.get("{round}/offers").json_at("offers"))
  shown = farm.get(round)
  is_named = shown.int_at("allowances.size") == 1
  Position {
    site: if is_named { shown.text_at("allowances.0.site") } else { "" },
    granted: if is_named { shown.int_at("allowances.0.units") } else { 0 },
    for_sale: offers.sum(it => if it.side == "sell" { it.units } else { 0 }),
    bids: offers.sum(it => if it.side == "buy" { it.units } else { 0 }),
  }
}

test "after any offers and revisions, nobody sells water that they meant to keep" (
  moves: [Move; 8],
) {
  with_cast(Cast { planner, farm, .. } => {
    open_round(planner, drought())
    var meant_to_keep = 0
    for move in moves {
      before = position_of(farm)
      match move {
        :sell(twenties) => _ = offer(farm, "sell", 20 * twenties + 1, "{9 - twenties}")
        :bid => _ = offer(farm, "buy", 7, "1")
        :replan(entry, is_dry, is_reordered) => {
          var entered = drought(if is_dry { 989 } else { 1200 })
          entered.allowances[0].units = 200 + 20 * entry.units
          if entry.is_at_mouth { entered.allowances[0].site = "mouth" }
          if entry.is_respelled { entered.allowances[0].trader = "FARM" }
          entered.channels[0].capacity = 1200
          if entry.is_left_out { _ = entered.allowances.remove(0) }
          if is_reordered { entered.sites.reverse() }
          expect revise(planner, entered).status() == 200

          after = position_of(farm)
          expect after.granted - after.for_sale >= min(meant_to_keep, after.granted)
          if after.site == before.site {
            expect after.for_sale == min(before.for_sale, max(after.granted - meant_to_keep, 0))
            expect after.bids == before.bids
          } else {
            expect (after.for_sale, after.bids) == (0, 0)
          }

          continue
        }
      }

      now = position_of(farm)
      if now != before { meant_to_keep = now.granted - now.for_sale }
    }

    close(planner)
  })
}

test "an offer or a withdrawal that races with a revision comes wholly before it or after it" {
  with_cast(cast => {
    Cast { planner, farm, orchard, .. } = cast
    var ids = open_with_offers(cast)
    replies = simulate(only: [], () => tasks.map_index(3, racer => match racer {
      0 => revise(planner, drought(1100))
      1 => offer(farm, "sell", 70, "4")
      else => withdraw(orchard, ids[3])
    }))

    expect replies[0].status() == 200 and replies[1].status() == 201
    ids.push(replies[1].text_at("id"))
    left = units_left(cast, ids)
    expect [left[0], left[1], left[5]] is [40, 80, 11] | [0, 61, 70]
    expect (replies[2].status(), left[2], left[3]) is (204, 0, 0) | (404, 10, 0)
  })
}

test "of revisions that race with closing, just those that were acknowledged count" {
  with_cast(cast => {
    Cast { planner, farm, town, .. } = cast
    _ = open_with_offers(cast)
    statuses = simulate(only: [], () => tasks.map_index(3, racer => match racer {
      0 => start_closing(planner).status()
      else => revise(planner, drought(1100)).status()
    }))

    expect statuses is [202, 200 | 409, 200 | 409]
    wait_for_closing(town)
    accepted = statuses.count(status => status == 200)
    expect town.get(round).int_at("revision") == accepted
    pumping = farm.get("{round}/pumping")
    expect (pumping.int_at("pumping.0.allowance"), pumping.int_at("pumping.0.sold"))
      == (if accepted > 0 { (141, 61) } else { (200, 120) })
  })
}

test "whatever fails, a revision is saved whole or not at all, and a retry doesn't count twice" {
  set_time_limit(5m)
  with_cast(cast => {
    ids = open_with_offers(cast)
    retrying = cast.planner.with_header("idempotency-key", "revision")
    entered = Plan { ..drought(1100), levy: 0.25 }
    reply = simulate(() => revise(retrying, entered))

    shown = cast.farm.get(round)
    is_revised = shown.int_at("revision") == 1
    if reply.end is :status(200) { expect is_revised }
    expect shown.int_at("planned.balance.entering") == (if is_revised { 1100 } else { 1200 })
    expect shown.int_at("allowances.0.units") == (if is_revised { 141 } else { 200 })
    expect shown.json_at("levy") == (if is_revised { "0.25" } else { "0.00" })
    expect units_left(cast, ids) == (if is_revised { after_cut } else { as_sealed })

    expect revise(retrying, entered).int_at("revision") == 1
    expect units_left(cast, ids) == after_cut
  })
}
