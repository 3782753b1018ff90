// The stored data, and the rules that every change to it has to pass.
import time
import server/saved_state { Tx }
import server/store

pub const planner_role = 1

// A week is named by its Monday.
pub type Week = time.Date

pub type Status = open | closed

// One week's trading.
pub data Round { status: Status = :open }

pub type State { pub rounds: store.Table<Week, Round> = store.Table() }
pub State is store.Tables

pub const database = saved_state.Database<State>.new()

pub State is saved_state.Stored {
  keeps_members = true

  fn rules(before: State, after: State, edit tx: Tx) {
    State { rounds } = after  // A new table won't compile until it's listed here.

    by_planner = rounds.all_changes(before.rounds, (_, _, _) => tx.role >= planner_role)
    tx.guard_rule("only the planner changes a round", by_planner)
  }
}
