// The stored data, and the rules that every change to it has to pass.
import error
import time
import server/private_rows { Private }
import server/saved_state { Tx }
import server/store
import ./access
import ./holding { Holding }
import ./river { River }
import ./settlement { Outcome, Refused, Statement }

pub const planner_role = 1

// A week is named by its Monday.
pub type Week = time.Date

// While a round is `closing`, its offers are frozen and are being cleared.
pub type Status = open | closing | closed

// One week's trading.
pub data Round { status: Status = :open }

pub type State {
  pub rounds: store.Table<Week, Round> = store.Table(),
  pub planned_rivers: store.Table<Week, River> = store.Table(),
  pub holdings: store.Table<(Week, Text), Private<Holding>> = store.Table(),  // by trader's id

  // These are written at closing.
  pub outcomes: store.Table<Week, Outcome> = store.Table(),
  pub statements: store.Table<(Week, Text), Private<Statement>> = store.Table(),  // by trader's id
  pub refusals: store.Table<(Week, Text), Private<List<Refused>>> = store.Table(),  // by offer's id
}

pub State is store.Tables

pub const database = saved_state.Database<State>.new()

pub fn State.status(self, week: Week) -> Status? { @rounds.get(week)?.status }

pub fn State.check_open(self, week: Week) {
  if error.found(@status(week)) is not :open {
    fail error.conflict("This round is no longer open.", code: "not_open")
  }
}

pub State is saved_state.Stored {
  keeps_members = true
  keeps_jobs = true

  fn rules(before: State, after: State, edit tx: Tx) {
    // A new table won't compile until it's listed here.
    State { rounds, planned_rivers, holdings, outcomes, statements, refusals } = after

    in_order = rounds.all_changes(
      before.rounds,
      (week, was, now) => match (was?.status, now?.status) {
        (none, some(:open)) | (some(:open), none | some(:closing)) => tx.role >= planner_role
        (some(:closing), some(:closed)) => outcomes.has(week)
        else => false
      },
    )

    tx.guard_rule("only the planner opens, cancels or closes a round, and only once", in_order)

    issued_once = outcomes.all_changes(
      before.outcomes,
      (week, _, _) => is_just_closed(before, after, week),
    )
      and statements.all_changes(
        before.statements,
        ((week, _), _, _) => is_just_closed(before, after, week),
      )
      and refusals.all_changes(
        before.refusals,
        ((week, _), _, _) => is_just_closed(before, after, week),
      )

    tx.guard_rule("results are issued at closing, and never change", issued_once)

    river_is_fixed = planned_rivers.all_changes(before.planned_rivers, (week, _, _) => {
      is_opened_or_canceled(before, after, week)
    })

    tx.guard_rule("a round's planned river doesn't change", river_is_fixed)

    by_owner_in_time = holdings.all_changes(before.holdings, ((week, trader), _, _) => {
      is_opened_or_canceled(before, after, week)
        or (trader == tx.user_id
          and before.holdings.has((week, trader))
          and before.status(week) is some(:open))
    })

    tx.guard_rule("only its trader changes a holding, and only before closing", by_owner_in_time)

    true_owner = holdings.all_changes(
      before.holdings,
      ((_, trader), _, row) => row is none or row?.owner == trader,
    )
    tx.guard_rule("a holding is private to its own trader", true_owner)

    // With the rules above, these two keep a round from getting stuck at `closing`.
    opens_sound = rounds.all_changes(before.rounds, (week, was, _) => {
      was is not none or access.can_be_settled(after, week)
    })

    tx.guard_rule("a round opens with a river and allowances that can be settled", opens_sound)

    grant_is_fixed = holdings.all_changes(
      before.holdings,
      ((week, _), was, now) => match (was, now) {
        (some(earlier), some(later)) => access.is_same_grant(earlier, later)
        else => is_opened_or_canceled(before, after, week)
      },
    )

    tx.guard_rule("a holding keeps its trader, site and allowance", grant_is_fixed)
  }
}

fn is_opened_or_canceled(before: State, after: State, week: Week) -> Bool {
  before.rounds.has(week) != after.rounds.has(week)
}

fn is_just_closed(before: State, after: State, week: Week) -> Bool {
  before.status(week) is some(:closing) and after.status(week) is some(:closed)
}
