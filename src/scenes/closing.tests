// Closing a round, through races and failures.
import tasks
import server/scenarios { becomes_true, power_loss, set_disk_fault, start, wait }
import ../main { with_crampable_server }
import ../samples { valley }
import ./helpers {
  Cast, close, join_cast, offer, open_round, round, start_closing, wait_for_closing, with_valley,
  withdraw,
}

with scenarios

test "closing is final, and opens the offers to the planner alone" {
  with_valley(Cast { planner, farm, town, .. } => {
    id = offer(farm, "sell", 10, "1").text_at("id")
    expect start_closing(farm).status() == 403
    close(planner)

    for late in [
      offer(farm, "sell", 10, "1"),
      withdraw(farm, id),
      planner.delete(round),
      start_closing(planner),
    ] {
      expect late.text_at("error") == "not_open"
    }

    expect planner.get("{round}/offers").text_at("offers.0.id") == id
    expect town.get("{round}/offers").int_at("offers.size") == 0
  })
}

test "an offer or a withdrawal that races with closing counts just if it was acknowledged" {
  with_valley(Cast { planner, mill, town, .. } => {
    _ = offer(mill, "sell", 100, "1")
    first = offer(town, "buy", 10, "3").text_at("id")
    statuses = simulate(only: [], () => tasks.map_index(3, racer => match racer {
      0 => start_closing(planner).status()
      1 => withdraw(town, first).status()
      else => offer(town, "buy", 20, "3").status()
    }))

    expect statuses is [202, 204 | 409, 201 | 409]
    wait_for_closing(town)
    expected = (if statuses[1] == 204 { 0 } else { 10 }) + (if statuses[2] == 201 { 20 } else { 0 })
    expect town.get("{round}/pumping").int_at("pumping.0.bought") == expected
  })
}

test "whatever fails, an acknowledged closing is finished, and bills each trade once" {
  set_time_limit(5m)
  with_valley(Cast { planner, mill, town, .. } => {
    _ = offer(mill, "sell", 100, "1")
    _ = offer(town, "buy", 10, "3")
    retrying = planner.with_header("idempotency-key", "close")
    reply = simulate(() => {
      sent = start_closing(retrying)
      wait(2s)
      sent
    })

    if reply.end is not :status(202) { expect start_closing(retrying).status() == 202 }
    wait_for_closing(town)
    expect town.get("{round}/bills").json_at("bills.0.due") == "20.00"

    bills = planner.get("{round}/bills").body
    power_loss()
    start([])
    expect planner.get("{round}/bills").body == bills
  })
}

test "a closing is finished even if the disk fails for a week" {
  with_valley(Cast { planner, town, .. } => {
    set_disk_fault(:error_after(1))  // The request is saved, but the results can't be.
    expect start_closing(planner).status() == 202
    wait(168h)
    expect town.get(round).text_at("status") == "closing"

    set_disk_fault(:ok)
    expect becomes_true(24h, () => town.get(round).text_at("status") == "closed")
  })
}

test "a closing that has failed for weeks is finished once the server has room for it" {
  with_crampable_server(() => {
    Cast { planner, mill, town, .. } = join_cast()
    open_round(planner, valley())
    for _ in 0..4 {
      _ = offer(mill, "sell", 10, "1")
      _ = offer(town, "buy", 10, "3")
    }

    start(["CRAMPED=yes"])
    expect start_closing(planner).status() == 202
    wait(3 * 168h)
    expect town.get(round).text_at("status") == "closing"

    start(["CRAMPED=no"])
    wait_for_closing(town)
    expect town.get("{round}/bills").json_at("bills.0.due") == "80.00"
  })
}
