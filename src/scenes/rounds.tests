// Opening, rationing, previewing, showing and canceling a round.
import server/scenarios { anonymous, kill, start }
import ../plan { Allowance, PlannedChannel, PlannedSite }
import ../samples { drought, drought_json, example, valley, valley_json }
import ./helpers {
  as_written, Cast, close, grants_in, next_week, offer, open_round, preview, revise, round,
  spoilers, stored_rounds, this_week, try_opening, with_cast, with_field, with_valley,
}

with scenarios

test "only the planner opens a round, and only one for each week" {
  with_cast(Cast { planner, farm, .. } => {
    expect try_opening(anonymous(), valley()).status() == 401
    expect try_opening(farm, valley()).status() == 403
    expect try_opening(planner, valley(), "2027-03-09").text_at("field") == "week"
    open_round(planner, valley())

    kill()
    start([])
    expect try_opening(planner, valley()).text_at("error") == "round_exists"
    open_round(planner, valley(), next_week)
    newest = farm.get("/rounds?limit=1")
    expect newest.text_at("rounds.0.week") == next_week
    expect farm.get("/rounds?from={newest.text_at("next")}").text_at("rounds.0.week") == this_week
  })
}

test "a bad plan is refused with the field at fault, and none of it is saved" {
  with_cast(Cast { planner, .. } => {
    for (field, value, status, at_fault) in [
      ("allowances.3.trader", `"ghost"`, 400, "plan.allowances[3].trader"),
      ("allowances.3.trader", `"FARM"`, 400, "plan.allowances[3].trader"),
      ("channels.3.seepage_percent", "100", 400, "plan.channels[3].seepage_percent"),
      ("sites.0.inflow", "1100.5", 400, "plan.sites[0].inflow"),
      ("allowances.2.priority", "0", 400, "plan.allowances[2].priority"),
      ("allowances.2.priority", "10", 400, "plan.allowances[2].priority"),
      ("channels.1.protected_flow", "901", 422, "plan.channels[1]"),
    ] {
      reply = try_opening(planner, with_field(valley_json, field, value))
      expect reply.status() == status and reply.text_at("field") == at_fault
    }

    expect planner.get(round).status() == 404
  })
}

test "members see the river and their own allowance, and the planner sees every allowance" {
  with_valley(Cast { planner, farm, .. } => {
    seen = farm.get(round)
    expect seen.json_at("planned.balance")
      == `{"entering":1200,"taken":660,"lost":140,"flowing_out":400}`
    expect seen.json_at("allowances")
      == `[{"trader":"farm","site":"fields","entitlement":160,"priority":1,"units":160}]`
    expect planner.get(round).int_at("allowances.size") == 4
  })
}

test "the planner can cancel a round and enter it again" {
  with_valley(Cast { planner, farm, .. } => {
    expect farm.delete(round).status() == 403
    expect planner.delete(round).status() == 204
    expect planner.delete(round).status() == 404
    open_round(planner, valley())
  })
}

test "a week that's opened again has no offers, though a repeated request gets its old answer" {
  with_cast(Cast { planner, farm, .. } => {
    open_round(planner, example())
    retrying = farm.with_header("idempotency-key", "sale")
    id = offer(retrying, "sell", 200, "2.00").text_at("id")
    expect revise(planner, example()).int_at("revision") == 1
    expect planner.delete(round).status() == 204

    open_round(planner, example())
    expect farm.get(round).int_at("revision") == 0
    expect farm.get("{round}/offers").json_at("offers") == "[]"

    repeated = offer(retrying, "sell", 200, "2.00")
    expect repeated.status() == 201 and repeated.text_at("id") == id
    expect farm.get("{round}/offers").json_at("offers") == "[]"
  })
}

test "a plan that isn't rationed grants everything, whatever its priorities" {
  with_cast(Cast { planner, farm, .. } => {
    open_round(planner, with_field(valley_json, "allowances.2.priority", "9"))
    expect farm.get(round).json_at("allowances")
      == `[{"trader":"farm","site":"fields","entitlement":160,"priority":9,"units":160}]`
  })
}

test "a trader sees what they were granted and why, and can sell only that much" {
  with_cast(Cast { planner, dairy, .. } => {
    var entered = drought()
    entered.sites.push(PlannedSite { name: "spring", inflow: 100 })
    entered.channels.push(PlannedChannel {
      name: "creek",
      from: "spring",
      to: "mouth",
      capacity: 100,
      protected_flow: 60,
      seepage_percent: 0,
    })

    entered.allowances.push(Allowance { trader: "dairy", site: "spring", units: 80 })
    open_round(planner, entered)
    kill()
    start([])

    expect grants_in(planner.get(round)) == "dairy 40, farm 200, orchard 100, town 300"
    expect dairy.get(round).json_at("allowances")
      == `[{"trader":"dairy","site":"spring","entitlement":80,"priority":1,"units":40,`
        + `"limited_by":{"channel":"creek"}}]`
    refused = offer(dairy, "sell", 41, "1")
    expect refused.status() == 409 and refused.text_at("error") == "over_allowance"
    expect offer(dairy, "sell", 40, "1").status() == 201

    close(planner)
    expect dairy.get("{round}/pumping").int_at("pumping.0.pump") == 40
  })
}

test "the last site may be granted all that arrives, even a protected flow" {
  with_cast(Cast { planner, .. } => {
    var entered = drought()
    entered.allowances[2].units = 5000
    previewed = preview(planner, entered)
    expect grants_in(previewed) == "farm 67, orchard 33, town 990"
    expect previewed.body.count(`"limited_by":{"site":"mouth"}`) == 3
    expect previewed.int_at("planned.balance.flowing_out") == 0
  })
}

test "a preview is for the planner alone, and stores nothing" {
  with_cast(Cast { planner, farm, .. } => {
    full = preview(planner, as_written(drought_json))
    expect grants_in(full) == "farm 200, orchard 100, town 300" and not full.contains("limited_by")

    cut = preview(planner, drought(989))
    expect cut.status() == 200 and grants_in(cut) == "farm 67, orchard 33, town 300"
    expect cut.int_at("planned.channels.0.release") == 889
    expect cut.body.count(`"limited_by":{"channel":"gorge"}`) == 2

    expect preview(farm, drought()).status() == 403
    expect preview(anonymous(), drought()).status() == 401
    expect planner.get("/rounds").int_at("rounds.size") == 0 and stored_rounds().is_empty()
  })
}

test "a preview shows just what a round would, in the same order" {
  with_cast(Cast { planner, .. } => {
    var entered = drought(1000)
    entered.allowances[2].units = 850
    (first, grants) =
      each((0, "farm 37, orchard 18, town 850"), (2, "farm 36, orchard 19, town 850"))
    entered.allowances.swap(0, first)
    previewed = preview(planner, entered)
    expect grants_in(previewed) == grants
    expect previewed.body.count(`"limited_by":{"site":"mouth"}`) == 2

    open_round(planner, entered)
    for part in ["planned", "allowances"] {
      expect previewed.json_at(part) == planner.get(round).json_at(part)
    }
  })
}

test "a preview refuses a plan as opening a round would" {
  with_cast(Cast { planner, .. } => {
    for (field, value, status, code) in spoilers {
      spoiled = with_field(drought_json, field, value)
      refused = preview(planner, spoiled)
      expect refused.status() == status and refused.text_at("error") == code
      expect refused.body == try_opening(planner, spoiled).body
    }
  })
}
