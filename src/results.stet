// The routes that show what was issued at closing: schedules, bills and refusals.
import error
import json { Json }
import server/http { Request, SignedIn }
import server/verbs { Verbs }
import ./access { Viewer }
import ./bills { Bills }
import ./flows { Flows }
import ./market { Reason }
import ./river { Channel, Name }
import ./settlement { Outcome, Refused, Statement }
import ./state { database, State, Week }

pub fn add_routes(edit router: http.Router<Text>) {
  router.read("GET /rounds/:week/releases", show_releases)
  router.read("GET /rounds/:week/pumping", show_pumping)
  router.read("GET /rounds/:week/bills", show_bills)
  router.read("GET /rounds/:week/offers/:id/refusals", show_refusals)
}

fn outcome_of(state: State, week: Week) -> Outcome {
  _ = error.found(state.status(week))
  state.outcomes.get(week)
    else fail error.conflict("This round isn't closed yet.", code: "not_closed")
}

fn visible_statements(state: State, viewer: Viewer, week: Week) -> List<Statement> {
  stored = state.statements.all().under(week).values()
  stored.filter_map(row => access.read_sealed(state, viewer, week, row))
}

fn show_releases(_: SignedIn<Text>, request: Request, week: Week) -> Flows {
  database.read(request, state => Flows(outcome_of(state, week).flowing))
}

data Pumping { trader: Name, site: Name, allowance: Int, bought: Int, sold: Int, pump: Int }
data PumpingSchedule is Json { pumping: List<Pumping> }

fn Pumping.new(outcome: Outcome, statement: Statement) -> Pumping {
  claim result.trader == statement.trader and result.allowance == statement.allowance
  claim outcome.flowing.sites.get(statement.site)?.name == result.site
  claim result.bought == statement.lines.sum(line => max(line.extra_water(), 0))
  claim result.pump == statement.water() == result.allowance + result.bought - result.sold

  Pumping {
    trader: statement.trader,
    site: outcome.flowing.sites[statement.site].name,
    allowance: statement.allowance,
    bought: statement.bought(),
    sold: statement.sold(),
    pump: statement.to_pump(),
  }
}

fn show_pumping(caller: SignedIn<Text>, request: Request, week: Week) -> PumpingSchedule {
  database.read(request, state => {
    outcome = outcome_of(state, week)
    statements = visible_statements(state, access.viewer_for(caller), week)
    PumpingSchedule { pumping: statements.map(statement => Pumping(outcome, statement)) }
  })
}

fn show_bills(caller: SignedIn<Text>, request: Request, week: Week) -> Bills {
  database.read(request, state => {
    outcome = outcome_of(state, week)
    statements = visible_statements(state, access.viewer_for(caller), week)
    Bills(outcome, statements, error.found(state.rounds.get(week)).levy)
  })
}

data RefusedTrade {
  other_offer: Text,
  other_site: Name,
  channel: Name,
  reason: Reason,
  explanation: Text,
}

data RefusedTrades is Json { refusals: List<RefusedTrade> }

fn RefusedTrade.new(outcome: Outcome, refused: Refused) -> RefusedTrade {
  other = outcome.counterparts[refused.counterpart]
  sites = outcome.flowing.sites
  channel = outcome.flowing.channels[refused.channel]
  stretch = "{channel.name}, from {sites[channel.from].name} to {sites[channel.to].name}"
  RefusedTrade {
    other_offer: other.offer_id,
    other_site: sites[other.site].name,
    channel: channel.name,
    reason: refused.reason,
    explanation: "{stretch}, {describe(refused.reason, channel)}.",
  }
}

fn describe(reason: Reason, channel: Channel) -> Text {
  match reason {
    :capacity => "would rise above its capacity of {channel.capacity}"
    :protected_flow => "would fall below its protected flow of {channel.protected_flow}"
    :seepage => "loses {channel.seepage}%, and the bid doesn't cover the route's losses"
    :rounding => "loses {channel.seepage}%, and the trade doesn't work out in whole units"
    :trade_limit => "would have allowed a trade, but the round had reached its limit of trades"
  }
}

// Someone else's offer gets 404, as if it didn't exist.
fn show_refusals(caller: SignedIn<Text>, request: Request, week: Week, id: Str) -> RefusedTrades {
  database.read(request, state => {
    outcome = outcome_of(state, week)
    stored = error.found(state.refusals.get((week, id)))
    refusals = error.found(access.read_sealed(state, access.viewer_for(caller), week, stored))
    RefusedTrades { refusals: refusals.map(refused => RefusedTrade(outcome, refused)) }
  })
}
