// The routes that show what was issued at closing: schedules, bills and refusals.
import error
import json { Json }
import server/http { Request, SignedIn }
import server/verbs { Verbs }
import ./access { Viewer }
import ./flows { Flows }
import ./holding { Money, Price, Side }
import ./market { Reason }
import ./plan { max_traders }
import ./river { Channel, Name }
import ./settlement { BillLine, Outcome, Refused, Statement }
import ./state { database, State, Week }

pub fn add_routes(edit router: http.Router<Text>) {
  router.read("GET /rounds/:week/releases", show_releases)
  router.read("GET /rounds/:week/pumping", show_pumping)
  router.read("GET /rounds/:week/bills", show_bills)
  router.read("GET /rounds/:week/offers/:id/refusals", show_refusals)
}

fn outcome_of(state: State, week: Week) -> Outcome {
  _ = error.found(state.status(week))
  state.outcomes.get(week)
    else fail error.conflict("This round isn't closed yet.", code: "not_closed")
}

fn visible_statements(state: State, viewer: Viewer, week: Week) -> List<Statement> {
  stored = state.statements.all().under(week).values()
  stored.filter_map(row => access.read_sealed(state, viewer, week, row))
}

fn show_releases(_: SignedIn<Text>, request: Request, week: Week) -> Flows {
  database.read(request, state => Flows(outcome_of(state, week).flowing))
}

data Pumping { trader: Name, site: Name, allowance: Int, bought: Int, sold: Int, pump: Int }
data PumpingSchedule is Json { pumping: List<Pumping> }

fn Pumping.new(outcome: Outcome, statement: Statement) -> Pumping {
  claim result.trader == statement.trader and result.allowance == statement.allowance
  claim outcome.flowing.sites.get(statement.site)?.name == result.site
  claim result.bought == statement.lines.sum(line => max(line.extra_water(), 0))
  claim result.pump == statement.water() == result.allowance + result.bought - result.sold

  Pumping {
    trader: statement.trader,
    site: outcome.flowing.sites[statement.site].name,
    allowance: statement.allowance,
    bought: statement.bought(),
    sold: statement.sold(),
    pump: statement.to_pump(),
  }
}

fn show_pumping(caller: SignedIn<Text>, request: Request, week: Week) -> PumpingSchedule {
  database.read(request, state => {
    outcome = outcome_of(state, week)
    statements = visible_statements(state, access.viewer_for(caller), week)
    PumpingSchedule { pumping: statements.map(statement => Pumping(outcome, statement)) }
  })
}

// `price` is what the trader bid or asked.
data BilledTrade {
  offer: Text,
  side: Side,
  price: Price,
  other_offer: Text,
  other_site: Name,
  released: Int,
  delivered: Int,
  amount: Money,
  levy: Money,
}

// One trade's amount fits in a Money, but the sum of many may not. It's written as a Money would
// be.
data Total { cents: i128 }

Total is StandIn {
  fn stand_in(self) -> json.Number {
    sign = if @cents < 0 { "-" } else { "" }
    json.Number.of("{sign}{(@cents / 100).abs()}.{Int(@cents % 100).abs().zero_pad(2)}")
      else panic("that's a number")
  }

  // Totals are only written.
  fn from_stand_in(take _written: json.Number) -> Total? { none }
}

// `due` is negative if the trader is owed money.
data Bill {
  trader: Name,
  charges: Total,
  levy: Total,
  credits: Total,
  due: Total,
  trades: List<BilledTrade>,
}

data Bills is Json { bills: List<Bill>, total_levy: Total }

spec fn BilledTrade.shows(self, line: BillLine) -> Bool {
  (@offer, @side, @price) == (line.offer.id[..], line.offer.side, line.offer.price)
    and @released == line.released
    and @delivered == line.delivered
    and @amount == line.amount
}

// The worst that a trade could add to a bill, in cents, at its trader's own price.
spec fn BilledTrade.at_own_price(self) -> Int {
  if @side is :buy { @price.units * @delivered } else { -@price.units * @released }
}

// A seller pays no levy. A buyer pays all of it, unless that would take them past their bid, and
// then they pay just their bid.
spec fn BilledTrade.is_levied_at(self, per_unit: Price) -> Bool {
  in_full = per_unit.units * @delivered
  if @side is :sell {
    @levy == 0
  } else if @amount.units + in_full <= @price.units * @delivered {
    @levy.units == in_full
  } else {
    @amount.units + @levy.units == @price.units * @delivered
  }
}

// What the exchange takes on one side of a trade. A buyer never pays more than they bid, and the
// levy can't change the trade, so it's the levy that gives way.
fn levy_on(line: BillLine, per_unit: Price) -> Money {
  if line.offer.side is :sell { return 0 }
  min(per_unit * line.delivered, line.offer.price * line.delivered - line.amount)
}

fn Bill.new(outcome: Outcome, statement: Statement, levy_per_unit: Price) -> Bill {
  proved require statement.can_be_billed(outcome)
  claim never panics
  claim result.trader == statement.trader and result.trades.size == statement.lines.size
  claim every at, trade in result.trades { trade.shows(statement.lines[at]) }
  claim every trade in result.trades { trade.is_levied_at(levy_per_unit) }
  claim result.charges.cents
    == result.trades.sum(trade => if trade.side is :buy { trade.amount.units } else { 0 })
  claim result.charges.cents - result.credits.cents == statement.cents_due()
  claim result.levy.cents == result.trades.sum(trade => trade.levy.units)
  claim result.due.cents == result.charges.cents + result.levy.cents - result.credits.cents

  // This leaves room to add up all of a round's levies.
  claim -(1 << 112) <= result.levy.cents <= 1 << 112

  // Nobody is overbilled, even if they both buy and sell.
  claim if every line in statement.lines { line.keeps_price() } {
    result.due.cents <= result.trades.sum(trade => trade.at_own_price())
  }

  // The exchange never pays out or takes more than its levy, and no trade costs more than was bid.
  claim if every line in statement.lines { line.keeps_price() } {
    every trade in result.trades {
      0 <= trade.levy.units <= levy_per_unit.units * trade.delivered
        and (trade.side is :sell
          or trade.amount.units + trade.levy.units <= trade.price.units * trade.delivered)
    }
  }

  trades = statement.lines.map(line => {
    other = outcome.counterparts[line.counterpart]
    BilledTrade {
      offer: line.offer.id,
      side: line.offer.side,
      price: line.offer.price,
      other_offer: other.offer_id,
      other_site: outcome.flowing.sites[other.site].name,
      released: line.released,
      delivered: line.delivered,
      amount: line.amount,
      levy: levy_on(line, levy_per_unit),
    }
  })

  (charges, credits) = (statement.cents_charged(), statement.cents_credited())
  levy = trades.sum(trade => i128(trade.levy.units))
  Bill {
    trader: statement.trader,
    charges: Total { cents: charges },
    levy: Total { cents: levy },
    credits: Total { cents: credits },
    due: Total { cents: charges + levy - credits },
    trades,
  }
}

fn Bills.new(outcome: Outcome, statements: [Statement], levy_per_unit: Price) -> Bills {
  // `settle` issues only such statements, and however much they come to, they can be shown.
  require statements.size <= max_traders
  require statements.all(statement => statement.can_be_billed(outcome))
  claim never panics
  claim result.bills.size == statements.size
  claim every at, bill in result.bills {
    bill.due.cents - bill.levy.cents == statements[at].cents_due()
      and every trade in bill.trades { trade.is_levied_at(levy_per_unit) }
  }

  claim result.total_levy.cents == result.bills.sum(bill => bill.levy.cents)

  // A whole week's statements cancel out, so what's due on its bills is just what the exchange
  // takes.
  claim if statements.sum(statement => statement.cents_due()) == 0 {
    result.bills.sum(bill => bill.due.cents) == result.total_levy.cents
  }

  bills = statements.map(statement => Bill(outcome, statement, levy_per_unit))
  prove bills.sum(bill => bill.due.cents - bill.levy.cents)
    == statements.sum(statement => statement.cents_due())

  var cents: i128 = 0
  for done, bill in bills {
    invariant cents == bills[..done].sum(it => it.levy.cents)
      and -done * (1 << 112) <= cents <= done * (1 << 112)

    cents += bill.levy.cents
  }

  Bills { bills, total_levy: Total { cents } }
}

fn show_bills(caller: SignedIn<Text>, request: Request, week: Week) -> Bills {
  database.read(request, state => {
    outcome = outcome_of(state, week)
    statements = visible_statements(state, access.viewer_for(caller), week)
    Bills(outcome, statements, error.found(state.rounds.get(week)).levy)
  })
}

data RefusedTrade {
  other_offer: Text,
  other_site: Name,
  channel: Name,
  reason: Reason,
  explanation: Text,
}

data RefusedTrades is Json { refusals: List<RefusedTrade> }

fn RefusedTrade.new(outcome: Outcome, refused: Refused) -> RefusedTrade {
  other = outcome.counterparts[refused.counterpart]
  sites = outcome.flowing.sites
  channel = outcome.flowing.channels[refused.channel]
  stretch = "{channel.name}, from {sites[channel.from].name} to {sites[channel.to].name}"
  RefusedTrade {
    other_offer: other.offer_id,
    other_site: sites[other.site].name,
    channel: channel.name,
    reason: refused.reason,
    explanation: "{stretch}, {describe(refused.reason, channel)}.",
  }
}

fn describe(reason: Reason, channel: Channel) -> Text {
  match reason {
    :capacity => "would rise above its capacity of {channel.capacity}"
    :protected_flow => "would fall below its protected flow of {channel.protected_flow}"
    :seepage => "loses {channel.seepage}%, and the bid doesn't cover the route's losses"
    :rounding => "loses {channel.seepage}%, and the trade doesn't work out in whole units"
    :trade_limit => "would have allowed a trade, but the round had reached its limit of trades"
  }
}

// Someone else's offer gets 404, as if it didn't exist.
fn show_refusals(caller: SignedIn<Text>, request: Request, week: Week, id: Str) -> RefusedTrades {
  database.read(request, state => {
    outcome = outcome_of(state, week)
    stored = error.found(state.refusals.get((week, id)))
    refusals = error.found(access.read_sealed(state, access.viewer_for(caller), week, stored))
    RefusedTrades { refusals: refusals.map(refused => RefusedTrade(outcome, refused)) }
  })
}
