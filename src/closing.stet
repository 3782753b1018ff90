// Closing a round. The planner's request only freezes the offers. A job then clears them, since a
// large round takes too long to hold up other writers, and has to be finished even after a crash.
import cores
import error
import json { Json }
import tasks
import server/http { Accepted, Reply, Request, Response, Staff }
import server/jobs
import server/private_rows { Private }
import server/saved_state { Tx }
import server/verbs { Verbs }
import ./access
import ./holding { Holding }
import ./river { River }
import ./rounds { RoundSummary }
import ./settlement { Settlement }
import ./state { database, State, Week }

pub fn add_routes(edit router: http.Router<Text>) {
  router.write("POST /rounds/:week/close", close)
  router.background(() => Closings {}.run(database, :exact, settle, issue, options: jobs.Options {
    give_up: :not_ever,  // Nothing else can finish a round that's closing.
    max_concurrent: 1,
    try_timeout: 1h,
    limits: tasks.Limits { cpu: :total(1h) },
  }))
}

data Closing { week: Week }
Closing is Json { is_saved = true }

data Closings {}

Closings is jobs.Queue {
  name = "closings"
  Value = Closing
}

fn close(planner: Staff<Text>, request: Request, week: Week) -> Response {
  database.write(request, planner, (state, tx) => {
    state.check_open(week)
    state.set_status(week, :closing)
    Closings {}.add(edit tx, "{week}", Closing { week })
    Accepted(RoundSummary { week, status: :closing }).respond()
  })
}

// `owners` has the member's id for each of the holdings that were settled.
data Settled { owners: List<Text>, results: Frozen<Settlement> }

fn settle(job: jobs.Job<Closing>) -> Settled {
  week = job.value.week
  planned = database.state().planned_rivers.get(week) else panic("every round has a river")
  unsealed = access.unseal_holdings(database.state(), week)
  holdings = unsealed.values()
  results = cores.compute(() => Frozen.of(check_and_settle(planned, holdings)))
    else fail error.unavailable("The clearing was interrupted.")
  Settled { owners: unsealed.keys(), results }
}

fn check_and_settle(planned: River, holdings: [Holding]) -> Settlement {
  grants = holdings.map(held => held.grant)
  if not settlement.can_settle(planned, grants) { panic("a round is stored as it was planned") }
  settlement.settle(planned, holdings)
}

fn issue(edit state: State, edit _tx: Tx, closing: Closing, settled: Settled) {
  week = closing.week
  Settled { owners, results } = settled
  state.set_status(week, :closed)
  state.outcomes.insert(week, results.outcome)
  for holder, statement in results.statements {
    state.statements.insert((week, owners[holder]), Private(owners[holder], statement))
  }

  for offer in results.refusals {
    state.refusals.insert((week, offer.offer_id), Private(owners[offer.holder], offer.refused))
  }
}
