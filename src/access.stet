// Who may see what. Handlers look inside a trader's rows only through these functions.
import server/http
import server/private_rows { Private }
import server/saved_state { Tx }
import ./grant { Grant }
import ./holding { Holding }
import ./river { River }
import ./settlement
import ./state { planner_role, State, Week }

// Who is asking.
pub check Viewer { id: Text, is_planner: Bool }

pub fn viewer_for(caller: http.SignedIn<Text>) -> Viewer {
  claim result.id == caller.id and result.is_planner == (caller.role >= planner_role)

  Viewer { id: caller.id, is_planner: caller.role >= planner_role }
}

// The member whom a change is for.
pub fn viewer_in(tx: Tx) -> Viewer {
  claim result.id == tx.user_id and result.is_planner == (tx.role >= planner_role)

  Viewer { id: tx.user_id, is_planner: tx.role >= planner_role }
}

pub fn read_allowance(viewer: Viewer, stored: Private<Holding>) -> Grant? {
  claim (result is not none) == (viewer.id == stored.owner or viewer.is_planner)

  // The planner may ask while the round is open, so the answer can't depend on any offer.
  claim if result is some(shown) {
    stored.read(private_rows.read_as(stored.owner)) is some(row) and shown == row.grant
  }

  held =
    try stored.read(private_rows.read_as(if viewer.is_planner { stored.owner } else { viewer.id }))
  held.grant
}

// The store's rules ask these two questions, whose answers don't depend on any offer.
pub fn is_same_grant(was: Private<Holding>, now: Private<Holding>) -> Bool {
  grant_in(was) == grant_in(now)
}

pub fn can_be_settled(state: State, week: Week) -> Bool {
  planned = state.planned_rivers.get(week) else return false
  grants = state.holdings.all().under(week).values().map(stored => grant_in(stored))
  settlement.can_settle(planned, grants)
}

fn grant_in(stored: Private<Holding>) -> Grant {
  read_allowance(Viewer { id: stored.owner, is_planner: false }, stored)
    else panic("its owner can read a row")
}

// The rows that a round has once it's revised to the river `planned`. `grants` has the new plan's,
// by their traders' ids.
pub fn revised_holdings(
  before: State,
  week: Week,
  planned: River,
  grants: Map<Text, Grant>,
) -> List<Private<Holding>> {
  earlier_river = before.planned_rivers.get(week) else panic("every round has a river")
  grants.map((id, granted) => {
    stored = before.holdings.get((week, id)) else return Private(id, Holding(granted))

    // A site is known by its name, since a revision may list the sites in another order.
    has_moved = earlier_river.sites[grant_in(stored).site].name != planned.sites[granted.site].name
    if has_moved { Private(id, Holding(granted)) } else { carry_over(stored, granted) }
  })
}

// The offers go from one private row to another, so whoever revises the round never has them.
pub fn carry_over(stored: Private<Holding>, granted: Grant) -> Private<Holding> {
  // No offer can make this go wrong, or change what the planner can read of the new row.
  claim never panics
  claim succeeds and result.owner == stored.owner
  claim result.read(private_rows.read_as(stored.owner)) is some(row) and row.grant == granted

  earlier = stored.read(private_rows.read_as(stored.owner)) else panic("its owner can read a row")
  var held = Holding(granted)
  held.inherit_offers(earlier)
  Private(stored.owner, held)
}

// Whether a revision left each trader with their own offers, changed only as it has to change them.
pub fn has_carried_offers_over(before: State, after: State, week: Week) -> Bool {
  planned = after.planned_rivers.get(week) else return false
  rows = after.holdings.all().under(week).values()
  grants = Map.of(rows, stored => (stored.owner, grant_in(stored)))
  rows == revised_holdings(before, week, planned, grants)
}

// Reads a trader's row of the round of `week`. The planner may too, once no offer can be changed.
pub fn read_sealed<T: Copy + Owned>(
  state: State,
  viewer: Viewer,
  week: Week,
  stored: Private<T>,
) -> T? {
  claim if viewer.id == stored.owner { result is not none }
  claim if viewer.id != stored.owner and result is not none {
    viewer.is_planner and state.rounds.row(week) is some(round) and round.status is not :open
  }

  is_unsealed = viewer.is_planner and state.status(week) is some(:closing | :closed)
  stored.read(private_rows.read_as(if is_unsealed { stored.owner } else { viewer.id }))
}

// The holding of the member whom a change is for.
pub fn own_holding(state: State, tx: Tx, week: Week) -> Holding? {
  claim if result is not none { state.holdings.row((week, tx.user_id))?.owner == tx.user_id }

  stored = try state.holdings.get((week, tx.user_id))
  stored.read(private_rows.read_as(tx.user_id))
}

// Every holding of a round that's being closed, by its trader's id.
pub fn unseal_holdings(state: State, week: Week) -> Map<Text, Holding> {
  require state.status(week) is some(:closing)

  var by_trader = Map<Text, Holding>()
  for stored in state.holdings.all().under(week).values() {
    by_trader[stored.owner] =
      stored.read(private_rows.read_as(stored.owner)) else panic("its owner can read a row")
  }

  by_trader
}
