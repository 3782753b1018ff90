import ./atlas { Atlas }
import ./samples { buying, dam, fields, mouth, selling, spring, valley, weir }

// Tries one trade in the valley, and says how it went.
fn outcome(buy: Listing, sell: Listing) -> Text {
  planned = valley().allot().planned
  var traded = Market(planned, [buy, sell])
  passage = Atlas(planned).passage(sell.site, buy.site)
  if traded.try_trade(Pair { buy: 0, sell: 1 }, passage) is some(obstacle) {
    return "{obstacle.reason} in {planned.channels[obstacle.channel].name}"
  }

  trade = traded.trades[0]
  "{trade.delivered} from {trade.released} for {trade.amount}"
}

test "the gain is split evenly, and the buyer keeps an odd cent" {
  expect outcome(buying(weir, 90, 4), selling(dam, 100, 2)) == "90 from 100 for 280.00"
  expect outcome(buying(weir, 1, 0.03), selling(weir, 100, 0)) == "1 from 1 for 0.01"
  expect outcome(buying(weir, 500, 2), selling(weir, 100, 2)) == "100 from 100 for 200.00"
}

test "a trade is cut down to what the river allows" {
  expect outcome(buying(mouth, 100, 3), selling(weir, 100, 1)) == "50 from 50 for 100.00"
  expect outcome(buying(weir, 100, 3), selling(mouth, 100, 1)) == "80 from 80 for 160.00"
  expect outcome(buying(spring, 1, 3), selling(mouth, 100, 1)) == "protected_flow in creek"
}

test "a trade is cut down if rounding would take it over the bid" {
  expect outcome(buying(weir, 10, 1), selling(dam, 100, 0.90)) == "9 from 10 for 9.00"
  expect outcome(buying(weir, 8, 1), selling(dam, 100, 0.90)) == "rounding in gorge"
}

test "both sides of a trade get or give at least a unit" {
  expect outcome(buying(fields, 10, 9), selling(weir, 1, 1)) == "rounding in canal"

  // The canal's 201st unit is lost, so the weir could take it at no cost to the fields.
  var spare = valley()
  spare.channels[3].diversion = 201
  var traded = Market(spare.allot().planned, [buying(weir, 1, 9), selling(fields, 10, 1)])
  passage = Atlas(spare.allot().planned).passage(fields, weir)
  expect traded.try_trade(Pair { buy: 0, sell: 1 }, passage)?.reason == :rounding
}
