// The stored data, and the rules that every change to it has to pass.
import error
import time
import server/private_rows { Private }
import server/saved_state { Tx }
import server/store
import ./access
import ./holding { Holding, Price }
import ./river { River }
import ./settlement { Outcome, Refused, Statement }

pub const planner_role = 1

// A week is named by its Monday.
pub type Week = time.Date

// While a round is `closing`, its offers are frozen and are being cleared.
pub type Status = open | closing | closed

// One week's trading. `revision` counts the times that its plan has been replaced, and `levy` is
// the latest plan's.
pub data Round { status: Status = :open, revision: Size = 0, levy: Price = 0 }

pub type State {
  pub rounds: store.Table<Week, Round> = store.Table(),
  pub planned_rivers: store.Table<Week, River> = store.Table(),
  pub holdings: store.Table<(Week, Text), Private<Holding>> = store.Table(),  // by trader's id

  // These are written at closing.
  pub outcomes: store.Table<Week, Outcome> = store.Table(),
  pub statements: store.Table<(Week, Text), Private<Statement>> = store.Table(),  // by trader's id
  pub refusals: store.Table<(Week, Text), Private<List<Refused>>> = store.Table(),  // by offer's id
}

pub State is store.Tables

pub const database = saved_state.Database<State>.new()

pub fn State.status(self, week: Week) -> Status? { @rounds.get(week)?.status }

pub fn State.set_status(edit self, week: Week, status: Status) {
  if not @rounds.update(week, round => { round.status = status }) { panic("there's no such round") }
}

pub fn State.check_open(self, week: Week) {
  if error.found(@status(week)) is not :open {
    fail error.conflict("This round is no longer open.", code: "not_open")
  }
}

pub State is saved_state.Stored {
  keeps_members = true
  keeps_jobs = true

  fn rules(before: State, after: State, edit tx: Tx) {
    // A new table won't compile until it's listed here, as a reminder to give it rules.
    State { rounds: _, planned_rivers: _, holdings: _, outcomes: _, statements: _, refusals: _ } =
      after

    guard_rounds(before, after, edit tx)
    guard_plans(before, after, edit tx)
    guard_holdings(before, after, edit tx)
    guard_results(before, after, edit tx)
  }
}

fn guard_rounds(before: State, after: State, edit tx: Tx) {
  in_order = after.rounds.all_changes(
    before.rounds,
    (week, was, now) => match (was?.status, now?.status) {
      (none, some(:open)) | (some(:open), none | some(:open | :closing)) => tx.role >= planner_role
      (some(:closing), some(:closed)) => after.outcomes.has(week)
      else => false
    },
  )

  tx.guard_rule("only the planner opens, revises, cancels or closes a round, in order", in_order)

  counts_revisions = after.rounds.all_changes(before.rounds, (week, was, now) => match (was, now) {
    (_, none) => true
    (none, some(round)) => round.revision == 0
    (some(earlier), some(later)) =>
      later.revision == earlier.revision + (if is_revised(before, after, week) { 1 } else { 0 })
  })

  tx.guard_rule("a round counts its revisions", counts_revisions)
}

// A plan sets a round's levy, river and grants, and a new plan has to fit the offers to them.
fn guard_plans(before: State, after: State, edit tx: Tx) {
  levy_is_fixed = after.rounds.all_changes(before.rounds, (week, was, now) => {
    was?.levy == now?.levy or is_replanned(before, after, week)
  })

  tx.guard_rule("a round's levy changes only with its plan", levy_is_fixed)

  river_is_fixed = after.planned_rivers.all_changes(before.planned_rivers, (week, _, _) => {
    is_replanned(before, after, week)
  })

  tx.guard_rule("a round's planned river changes only with its plan", river_is_fixed)

  grant_is_fixed = after.holdings.all_changes(
    before.holdings,
    ((week, _), was, now) => match (was, now) {
      (some(earlier), some(later)) =>
        access.is_same_grant(earlier, later) or is_revised(before, after, week)
      else => is_replanned(before, after, week)
    },
  )

  tx.guard_rule("a holding keeps its trader, site and allowance until a revision", grant_is_fixed)

  // Since the river and the grants change only with the plan, this keeps a round from getting stuck
  // at `closing`.
  plan_is_sound = after.rounds.all_changes(before.rounds, (week, _, now) => {
    now?.status is not some(:open) or access.can_be_settled(after, week)
  })

  tx.guard_rule("each plan gives a river and allowances that can be settled", plan_is_sound)

  // This looks at all of the round's holdings, since one that's left as it was may be wrong too.
  offers_are_kept = plan_is_sound and after.rounds.all_changes(before.rounds, (week, _, _) => {
    not is_revised(before, after, week) or access.has_carried_offers_over(before, after, week)
  })

  tx.guard_rule("a revision changes offers only as the new plan requires", offers_are_kept)
}

fn guard_holdings(before: State, after: State, edit tx: Tx) {
  by_owner_in_time = after.holdings.all_changes(before.holdings, ((week, trader), _, _) => {
    is_replanned(before, after, week)
      or (trader == tx.user_id
        and before.holdings.has((week, trader))
        and before.status(week) is some(:open))
  })

  tx.guard_rule("only its trader or a revision changes a holding, before closing", by_owner_in_time)

  true_owner = after.holdings.all_changes(
    before.holdings,
    ((_, trader), _, row) => row is none or row?.owner == trader,
  )
  tx.guard_rule("a holding is private to its own trader", true_owner)
}

fn guard_results(before: State, after: State, edit tx: Tx) {
  issued_once = after.outcomes.all_changes(
    before.outcomes,
    (week, _, _) => is_just_closed(before, after, week),
  )
    and after.statements.all_changes(
      before.statements,
      ((week, _), _, _) => is_just_closed(before, after, week),
    )
    and after.refusals.all_changes(
      before.refusals,
      ((week, _), _, _) => is_just_closed(before, after, week),
    )

  tx.guard_rule("results are issued at closing, and never change", issued_once)
}

// The round is opened, canceled or revised.
fn is_replanned(before: State, after: State, week: Week) -> Bool {
  before.rounds.has(week) != after.rounds.has(week) or is_revised(before, after, week)
}

// The rules see only the data, and not the route that changed it. A revision always edits its
// round's row, to count itself, and nothing else has a reason to edit a row that stays open. So any
// such edit is taken for a revision, and has to pass a revision's rules: the planner made it, it's
// counted, the round can be settled, and the offers are carried over.
fn is_revised(before: State, after: State, week: Week) -> Bool {
  before.status(week) is some(:open)
    and after.status(week) is some(:open)
    and before.rounds.get(week) != after.rounds.get(week)
}

fn is_just_closed(before: State, after: State, week: Week) -> Bool {
  before.status(week) is some(:closing) and after.status(week) is some(:closed)
}
