// These tests break each rule in `State.rules` on purpose. The routes never do, so nothing else
// would notice if a rule were weakened.
import json
import ./grant { Cut, Grant }
import ./holding { Offer }
import ./plan { Plan }
import ./river { Name, PositiveUnits, Site, Units }
import ./samples { new_holding, valley }

const week = time.Date { year: 2027, month: 3, day: 8 }

fn is_allowed<E>(before: State, user_id: Str, make_edit: fn(edit State) fails E) -> Bool {
  role = if user_id == "planner" { planner_role } else { 0 }
  var after = copy before, tx = saved_state.fake_tx(user_id, Moment.epoch(), role)
  make_edit(edit after)
  saved_state.run_rules(before, after, edit tx)
  tx.broken_rule is none
}

test "only the planner opens, cancels or closes a round" {
  expect is_allowed(State {}, "planner", open_valley)
  expect not is_allowed(State {}, "ann", open_valley)
  expect not is_allowed(with_round(:open), "ann", state => state.rounds.remove(week))
  expect not is_allowed(with_round(:open), "ann", state => state.rounds.put(week, Round {
    status: :closing,
  }))
}

fn open_valley(edit state: State) {
  state.rounds.put(week, Round {})
  state.planned_rivers.put(week, valley().allot().planned)
  for granted in valley().allot().grants {
    state.holdings.put((week, granted.trader), Private(granted.trader, Holding(granted)))
  }
}

test "a round opens with a river and allowances that can be settled" {
  expect not is_allowed(State {}, "planner", state => state.rounds.put(week, Round {}))
  expect not is_allowed(State {}, "planner", state => {
    open_valley(edit state)
    put_holding(edit state, "orchard", each(99, 101))
  })

  ponds = River(List.filled(2, Site { name: "pond", inflow: 0, taken: 0 }), [])
  expect not is_allowed(State {}, "planner", state => {
    state.rounds.put(week, Round {})
    state.planned_rivers.put(week, ponds)
  })
}

// A round in which Ann has a holding.
fn with_round(status: Status) -> State {
  var state = State {}
  state.rounds.put(week, Round { status })
  state.planned_rivers.put(week, valley().allot().planned)
  put_holding(edit state, "ann", 100)
  state
}

fn put_holding(edit state: State, trader: Name, units: Units) {
  state.holdings.put((week, trader), Private(trader, new_holding(trader, 0, units)))
}

test "a round's planned river doesn't change" {
  expect not is_allowed(with_round(:open), "planner", state => state.planned_rivers.remove(week))
}

fn seal_for_ann(edit state: State) {
  var held = new_holding("ann", 0, 100)
  held.seal(Offer { id: "a", side: :sell, units: 5, price: 1 })
  state.holdings.put((week, "ann"), Private("ann", held))
}

test "a holding keeps its trader, site and allowance" {
  granted = Grant { trader: "ann", site: 0, allowance: 100 }
  changed = Holding(
    each(
      Grant { ..granted, trader: "bo" },
      Grant { ..granted, site: 1 },
      Grant { ..granted, allowance: 101 },
      Grant { ..granted, priority: 2 },
      Grant { ..granted, cut: Cut { entitlement: 101, limited_by: :site("dam") } },
    )
  )
  expect not is_allowed(
    with_round(:open),
    "ann",
    state => state.holdings.put((week, "ann"), Private("ann", changed)),
  )
}

test "a holding stays for as long as its round does" {
  expect not is_allowed(
    with_round(each(Status.all)),
    each("ann", "planner"),
    state => state.holdings.remove((week, "ann")),
  )
}

test "only its trader changes a holding, and only before closing" {
  expect is_allowed(with_round(:open), "ann", seal_for_ann)
  expect not is_allowed(with_round(:closed), "ann", seal_for_ann)
  expect not is_allowed(with_round(:open), each("planner", "bo"), seal_for_ann)
  expect not is_allowed(with_round(:open), "bo", state => put_holding(edit state, "bo", 5))
}

test "a holding is private to its own trader" {
  misfiled = Private("bo", new_holding("ann", 0, 100))
  expect not is_allowed(
    with_round(:open),
    "ann",
    state => state.holdings.put((week, "ann"), misfiled),
  )
}

// The orchard offers 30 of its 100 units in the valley.
fn with_sale(status: Status = :open) -> State {
  var state = State {}
  open_valley(edit state)
  put_sale(edit state, new_holding("orchard", 0, 100), 30)
  state.set_status(week, status)
  state
}

fn put_sale(edit state: State, take held: Holding, units: PositiveUnits) {
  held.seal(Offer { id: "a", side: :sell, units, price: 1 })
  state.holdings.put((week, "orchard"), Private("orchard", held))
}

// Revises the valley so that the orchard has 90 units, and offers 20.
fn cut_orchard(edit state: State) {
  var entered = valley()
  entered.allowances[0].units = 90
  state.planned_rivers.put(week, entered.allot().planned)
  put_sale(edit state, new_holding("orchard", 0, 90), 20)
  state.rounds.put(week, Round { revision: 1 })
}

test "only the planner revises a round, and only while it's open" {
  expect is_allowed(with_sale(), "planner", cut_orchard)
  expect not is_allowed(with_sale(), "orchard", cut_orchard)
  expect not is_allowed(with_sale(each(:closing, :closed)), "planner", cut_orchard)
}

test "a round counts its revisions" {
  miscounted = each(Round {}, Round { revision: 2 }, Round { status: :closing, revision: 1 })
  expect not is_allowed(with_sale(), "planner", state => {
    cut_orchard(edit state)
    state.rounds.put(week, miscounted)
  })

  expect not is_allowed(State {}, "planner", state => {
    open_valley(edit state)
    state.rounds.put(week, Round { revision: 1 })
  })

  var revised = with_sale()
  cut_orchard(edit revised)
  expect is_allowed(revised, "planner", state => state.set_status(week, :closing))
  expect not is_allowed(revised, "planner", state => state.rounds.put(week, Round {
    status: :closing,
  }))
}

test "a round's levy changes only in a revision" {
  expect is_allowed(with_sale(), "planner", state => state.rounds.put(week, Round {
    revision: 1,
    levy: 1,
  }))

  expect not is_allowed(with_sale(), "planner", state => state.rounds.put(week, Round {
    status: each(:open, :closing),
    levy: 1,
  }))

  expect not is_allowed(with_round(each(:closing, :closed)), each("", "planner"), state => {
    if state.status(week) is some(:closing) { issue_outcome(edit state) }
    state.rounds.put(week, Round { status: :closed, levy: 1 })
  })
}

test "a revision leaves a round that can be settled" {
  expect not is_allowed(with_sale(), "planner", state => {
    cut_orchard(edit state)
    state.planned_rivers.put(week, valley().allot().planned)
  })
}

test "a revision changes offers only as the new plan requires" {
  expect not is_allowed(with_sale(), "planner", state => {
    cut_orchard(edit state)
    put_sale(edit state, new_holding("orchard", 0, 90), each(19, 21, 30))
  })

  // The orchard's row is left alone here, though its site now has another name.
  renamed = json.decode<Plan>(samples.valley_json.replace("dam", "lake")).allot().planned
  expect not is_allowed(with_sale(), "planner", state => {
    state.planned_rivers.put(week, renamed)
    state.rounds.put(week, Round { revision: 1 })
  })
}

fn issue_outcome(edit state: State) {
  state.rounds.put(week, Round { status: :closed })
  planned = state.planned_rivers.get(week) else panic("every round has a river")
  state.outcomes.put(week, settlement.settle(planned, []).outcome)
}

test "once closing has begun, a round can't be reopened or canceled" {
  before = with_round(each(:closing, :closed))
  expect not is_allowed(before, "planner", state => state.rounds.put(week, Round {}))
  expect not is_allowed(before, "planner", state => state.rounds.remove(week))
}

test "results are issued at closing, and never change" {
  expect is_allowed(with_round(:closing), "", issue_outcome)
  expect not is_allowed(with_round(:closing), "", state => state.rounds.put(week, Round {
    status: :closed,
  }))

  before = with_round(each(:open, :closed))
  statement = Private("ann", Statement { trader: "ann", site: 0, allowance: 1 })
  expect not is_allowed(before, "planner", issue_outcome)
  expect not is_allowed(before, "planner", state => state.statements.put((week, "ann"), statement))
  expect not is_allowed(
    before,
    "planner",
    state => state.refusals.put((week, "a"), Private("ann", [])),
  )
}

type Edit =
  | remove_round
  | remove_river
  | remove_holding
  | regrant
  | add_holding
  | count_revision
  | start_closing

fn State.apply(edit self, made: Edit) {
  match made {
    :remove_round => @rounds.remove(week)
    :remove_river => @planned_rivers.remove(week)
    :remove_holding => @holdings.remove((week, "orchard"))
    :regrant => put_holding(edit self, "orchard", 99)
    :add_holding => put_holding(edit self, "ann", 1)
    :count_revision => @rounds.put(week, Round { revision: 1 })
    :start_closing => @rounds.put(week, Round { status: :closing })
  }
}

test "no change that the rules allow leaves a round that can't be settled" (edits: List<Edit>) {
  var before = State {}
  open_valley(edit before)
  var after = copy before
  for made in edits { after.apply(made) }

  if is_allowed(before, each("orchard", "ann", "planner"), state => { state = copy after }) {
    expect not after.rounds.has(week) or access.can_be_settled(after, week)
  }
}
