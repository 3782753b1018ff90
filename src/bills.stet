// Works out a closed week's bills from its statements, with the levy on each trade.
import json { Json }
import ./holding { Money, Price, Side }
import ./plan { max_traders }
import ./river { Name }
import ./settlement { BillLine, Outcome, Statement }

// `price` is what the trader bid or asked.
pub data BilledTrade {
  offer: Text,
  side: Side,
  price: Price,
  other_offer: Text,
  other_site: Name,
  released: Int,
  delivered: Int,
  amount: Money,
  levy: Money,
}

// One trade's amount fits in a Money, but the sum of many may not. It's written as a Money would
// be.
pub data Total { cents: i128 }

Total is StandIn {
  fn stand_in(self) -> json.Number {
    sign = if @cents < 0 { "-" } else { "" }
    json.Number.of("{sign}{(@cents / 100).abs()}.{Int(@cents % 100).abs().zero_pad(2)}")
      else panic("that's a number")
  }

  // Totals are only written.
  fn from_stand_in(take _written: json.Number) -> Total? { none }
}

// `due` is negative if the trader is owed money.
pub data Bill {
  trader: Name,
  charges: Total,
  levy: Total,
  credits: Total,
  due: Total,
  trades: List<BilledTrade>,
}

pub data Bills is Json { bills: List<Bill>, total_levy: Total }

spec fn BilledTrade.shows(self, line: BillLine) -> Bool {
  (@offer, @side, @price) == (line.offer.id[..], line.offer.side, line.offer.price)
    and @released == line.released
    and @delivered == line.delivered
    and @amount == line.amount
}

// The worst that a trade could add to a bill, in cents, at its trader's own price.
spec fn BilledTrade.at_own_price(self) -> Int {
  if @side is :buy { @price.units * @delivered } else { -@price.units * @released }
}

// A seller pays no levy. A buyer pays all of it, unless that would take them past their bid, and
// then they pay just their bid.
spec fn BilledTrade.is_levied_at(self, per_unit: Price) -> Bool {
  in_full = per_unit.units * @delivered
  if @side is :sell {
    @levy == 0
  } else if @amount.units + in_full <= @price.units * @delivered {
    @levy.units == in_full
  } else {
    @amount.units + @levy.units == @price.units * @delivered
  }
}

// What the exchange takes on one side of a trade. A buyer never pays more than they bid, and the
// levy can't change the trade, so it's the levy that gives way.
fn levy_on(line: BillLine, per_unit: Price) -> Money {
  if line.offer.side is :sell { return 0 }
  min(per_unit * line.delivered, line.offer.price * line.delivered - line.amount)
}

// No bill's levy has more cents than this, since a list has at most 2^48 lines and each line's levy
// fits in 64 bits. It's no rule of the exchange. It only shows the prover that the levies of
// `max_traders` bills, which is under 2^9, can be added up in an i128.
const levy_bound: i128 = 1 << (48 + 64)

fn Bill.new(outcome: Outcome, statement: Statement, levy_per_unit: Price) -> Bill {
  proved require statement.can_be_billed(outcome)
  claim never panics
  claim result.trader == statement.trader and result.trades.size == statement.lines.size
  claim every at, trade in result.trades { trade.shows(statement.lines[at]) }
  claim every trade in result.trades { trade.is_levied_at(levy_per_unit) }
  claim result.charges.cents
    == result.trades.sum(trade => if trade.side is :buy { trade.amount.units } else { 0 })
  claim result.charges.cents - result.credits.cents == statement.cents_due()
  claim result.levy.cents == result.trades.sum(trade => trade.levy.units)
  claim result.due.cents == result.charges.cents + result.levy.cents - result.credits.cents
  claim -levy_bound <= result.levy.cents <= levy_bound

  // Nobody is overbilled, even if they both buy and sell.
  claim if every line in statement.lines { line.keeps_price() } {
    result.due.cents <= result.trades.sum(trade => trade.at_own_price())
  }

  // The exchange never pays out or takes more than its levy, and no trade costs more than was bid.
  claim if every line in statement.lines { line.keeps_price() } {
    every trade in result.trades {
      0 <= trade.levy.units <= levy_per_unit.units * trade.delivered
        and (trade.side is :sell
          or trade.amount.units + trade.levy.units <= trade.price.units * trade.delivered)
    }
  }

  trades = statement.lines.map(line => {
    other = outcome.counterparts[line.counterpart]
    BilledTrade {
      offer: line.offer.id,
      side: line.offer.side,
      price: line.offer.price,
      other_offer: other.offer_id,
      other_site: outcome.flowing.sites[other.site].name,
      released: line.released,
      delivered: line.delivered,
      amount: line.amount,
      levy: levy_on(line, levy_per_unit),
    }
  })

  (charges, credits) = (statement.cents_charged(), statement.cents_credited())
  levy = trades.sum(trade => i128(trade.levy.units))
  Bill {
    trader: statement.trader,
    charges: Total { cents: charges },
    levy: Total { cents: levy },
    credits: Total { cents: credits },
    due: Total { cents: charges + levy - credits },
    trades,
  }
}

pub fn Bills.new(outcome: Outcome, statements: [Statement], levy_per_unit: Price) -> Bills {
  // `settle` issues only such statements, and however much they come to, they can be shown.
  require statements.size <= max_traders
  require statements.all(statement => statement.can_be_billed(outcome))
  claim never panics
  claim result.bills.size == statements.size
  claim every at, bill in result.bills {
    bill.due.cents - bill.levy.cents == statements[at].cents_due()
      and every trade in bill.trades { trade.is_levied_at(levy_per_unit) }
  }

  claim result.total_levy.cents == result.bills.sum(bill => bill.levy.cents)

  // A whole week's statements cancel out, so what's due on its bills is just what the exchange
  // takes.
  claim if statements.sum(statement => statement.cents_due()) == 0 {
    result.bills.sum(bill => bill.due.cents) == result.total_levy.cents
  }

  bills = statements.map(statement => Bill(outcome, statement, levy_per_unit))
  prove bills.sum(bill => bill.due.cents - bill.levy.cents)
    == statements.sum(statement => statement.cents_due())

  var cents: i128 = 0
  for done, bill in bills {
    invariant cents == bills[..done].sum(it => it.levy.cents)
      and -done * levy_bound <= cents <= done * levy_bound

    cents += bill.levy.cents
  }

  Bills { bills, total_levy: Total { cents } }
}
