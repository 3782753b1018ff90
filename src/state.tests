// These tests break each rule in `State.rules` on purpose. The routes never do, so nothing else
// would notice if a rule were weakened.

const week = time.Date { year: 2027, month: 3, day: 8 }

fn is_allowed(before: State, user_id: Str, make_edit: fn(edit State)) -> Bool {
  role = if user_id == "planner" { planner_role } else { 0 }
  var after = copy before, tx = saved_state.fake_tx(user_id, Moment.epoch(), role)
  make_edit(edit after)
  saved_state.run_rules(before, after, edit tx)
  tx.broken_rule is none
}

test "only the planner changes a round" {
  expect is_allowed(State {}, "planner", state => state.rounds.put(week, Round {}))
  expect not is_allowed(State {}, "ann", state => state.rounds.put(week, Round {}))
}
