// The routes by which the planner sets up a week's round, and members look at it.
import error
import json { Json }
import server/http { Created, Reply, Request, Response, SignedIn, Staff }
import server/members { Members }
import server/private_rows { Private }
import server/verbs { Verbs }
import ./access { Viewer }
import ./flows { Flows }
import ./grant { Grant, Place, Priority }
import ./holding { Holding, Price }
import ./plan { Allotment, Plan }
import ./river { Name, River, Units }
import ./state { database, Round, State, Status, Week }

pub fn add_routes(edit router: http.Router<Text>) {
  router.read("GET /rounds", list)
  router.read("GET /rounds/:week", show)
  router.write("DELETE /rounds/:week", cancel)

  // These take a whole plan, and may have to ration it.
  router.with(http.Options { max_body: 1 << 20, cpu: 2s }, group => {
    group.read("POST /plans/preview", preview)
    group.write("POST /rounds", open)
    group.write("PUT /rounds/:week/plan", revise)
  })
}

// Weeks can't overlap, or the same water could be sold in two of them.
type Monday = Week where it.weekday() == 1, "must be a Monday"

data NewRound is Json { week: Monday, plan: Plan }
pub data RoundSummary is Json { week: Week, status: Status }

fn open(planner: Staff<Text>, request: Request, new: NewRound) -> Response {
  Allotment { planned, grants } = new.plan.allot()
  database.write(request, planner, (state, tx) => {
    if state.rounds.has(new.week) {
      fail error.conflict("That week already has a round.", code: "round_exists")
    }

    state.rounds.insert(new.week, Round { levy: new.plan.levy })
    state.planned_rivers.insert(new.week, planned)
    for id, granted in by_member(tx.members, grants) {
      state.holdings.insert((new.week, id), Private(id, Holding(granted)))
    }

    Created(RoundSummary { week: new.week, status: :open }).respond()
  })
}

// A plan's grants by their traders' ids. Two spellings of a name may be the same member's.
fn by_member(joined: Members, grants: [Grant]) -> Map<Text, Grant> {
  var by_id = Map<Text, Grant>()
  for at, granted in grants {
    field = "allowances[{at}].trader"

    // `by_name` would miss a name with an @, which it takes for an address to be confirmed. Here
    // it's the planner who checks who owns a name.
    member = joined.any_by_name(granted.trader)
      else fail plan.bad_field(field, "Nobody has joined under that name.")
    if by_id.has(member.id) {
      fail plan.bad_field(field, "That trader already has an allowance.")
    }

    by_id[member.id] = granted
  }

  by_id
}

data NewPlan is Json { plan: Plan }
data Preview is Json { levy: Price, planned: Flows, allowances: List<ShownAllowance> }

fn preview(_: Staff<Text>, new: NewPlan) -> Preview {
  Allotment { planned, grants } = new.plan.allot()

  // A round lists its allowances in the order of their traders' ids.
  entries = by_member(database.members(), grants).entry_list().sorted_by(entry => entry.key[..])
  allowances = entries.map(entry => ShownAllowance(planned, entry.value))
  Preview { levy: new.plan.levy, planned: Flows(planned), allowances }
}

fn revise(planner: Staff<Text>, request: Request, week: Week, new: NewPlan) -> Response {
  Allotment { planned, grants } = new.plan.allot() catch refusal {
    database.state().check_open(week)  // No plan would do for a round that isn't open.
    fail refusal
  }

  database.write(request, planner, (state, tx) => {
    state.check_open(week)
    rows = access.revised_holdings(state, week, planned, by_member(tx.members, grants))
    _ = state.holdings.remove_range(:under(week))
    for row in rows { state.holdings.insert((week, row.owner), row) }
    state.planned_rivers.put(week, planned)
    _ = state.rounds.update(week, round => {
      round.revision += 1
      round.levy = new.plan.levy
    })

    http.json_of(200, details(state, access.viewer_in(tx), week))
  })
}

fn cancel(planner: Staff<Text>, request: Request, week: Week) -> Response {
  database.write(request, planner, (state, _) => {
    state.check_open(week)
    state.rounds.remove(week)
    state.planned_rivers.remove(week)
    _ = state.holdings.remove_range(:under(week))
    http.empty(204)
  })
}

type PageSize = Int where 1 <= it <= 200
data Wanted is http.Query { from: Text = "", limit: PageSize = 50 }

data RoundList { rounds: List<RoundSummary>, next: Text? }
RoundList is Json { writes_null = true }

fn list(_: SignedIn<Text>, request: Request, wanted: Wanted) -> RoundList {
  database.read(request, state => {
    page = state.rounds.all().reversed().page(wanted.from, wanted.limit, (week, round) => {
      RoundSummary { week, status: round.status }
    })

    RoundList { rounds: page.items, next: page.next }
  })
}

data ShownAllowance {
  trader: Name,
  site: Name,
  entitlement: Units,
  priority: Priority,
  units: Units,
  limited_by: Place?,
}

fn ShownAllowance.new(planned: River, granted: Grant) -> ShownAllowance {
  ShownAllowance {
    trader: granted.trader,
    site: planned.sites[granted.site].name,
    entitlement: granted.cut?.entitlement else granted.allowance,
    priority: granted.priority,
    units: granted.allowance,
    limited_by: granted.cut?.limited_by,
  }
}

data RoundDetails is Json {
  week: Week,
  status: Status,
  revision: Size,
  levy: Price,
  planned: Flows,
  allowances: List<ShownAllowance>,
}

fn show(caller: SignedIn<Text>, request: Request, week: Week) -> RoundDetails {
  database.read(request, state => details(state, access.viewer_for(caller), week))
}

fn details(state: State, viewer: Viewer, week: Week) -> RoundDetails {
  Round { status, revision, levy } = error.found(state.rounds.get(week))
  planned = state.planned_rivers.get(week) else panic("every round has a river")

  var allowances = List<ShownAllowance>()
  for row in state.holdings.all().under(week) {
    granted = access.read_allowance(viewer, row.value()) else continue
    allowances.push(ShownAllowance(planned, granted))
  }

  RoundDetails { week, status, revision, levy, planned: Flows(planned), allowances }
}
