// The routes by which the planner sets up a week's round.
import error
import json { Json }
import server/http { Created, Reply, Request, Response, Staff }
import server/verbs { Verbs }
import ./state { database, Round, Status, Week }

pub fn add_routes(edit router: http.Router<Text>) { router.write("POST /rounds", open) }

// Weeks can't overlap, or the same water could be sold in two of them.
type Monday = Week where it.weekday() == 1, "must be a Monday"

data NewRound is Json { week: Monday }
data RoundSummary is Json { week: Week, status: Status }

fn open(planner: Staff<Text>, request: Request, new: NewRound) -> Response {
  database.write(request, planner, (state, _) => {
    if state.rounds.has(new.week) {
      fail error.conflict("That week already has a round.", code: "round_exists")
    }

    state.rounds.insert(new.week, Round {})
    Created(RoundSummary { week: new.week, status: :open }).respond()
  })
}
