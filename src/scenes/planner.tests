// Who the planner is after a restart.
import server/scenarios {
  TestClient, as_user, checkpoint, fill_in_path, kill, power_loss, run_command, served_routes,
  set_disk_fault,
}
import ../main { first_password, with_server }
import ../samples { drought, example, with_trader_renamed }
import ./helpers {
  bills_seen, Cast, close, last_week, log_in, next_week, offer, open_round, preview, restart_naming,
  revise, round, send_login, sign_up, start_closing, stored_rounds, this_week, try_opening,
  with_two_rounds,
}

with scenarios

fn add_deputy() -> TestClient {
  kill()
  deputy_settings = "PLANNER_NAME=deputy PLANNER_PASSWORD='{first_password}'"
  expect run_command(deputy_settings, program: "earlier").exit_code == 0
  restart_naming("")
  log_in("deputy")
}

test "a replaced planner is an ordinary member, on an old token or a new one" {
  with_two_rounds(cast => {
    restart_naming("warden")
    for former in [cast.planner, log_in("planner")] {
      for list in ["offers", "pumping", "bills"] {
        expect former.get("/rounds/{last_week}/{list}").json_at(list) == "[]"
      }

      expect former.get("/rounds/{last_week}").json_at("allowances") == "[]"
      expect try_opening(former, example(), next_week).status() == 403
      expect start_closing(former).status() == 403
      expect former.delete(round).status() == 403
      expect [preview(former, drought()), revise(former, drought())].all(it => it.status() == 403)
    }

    warden = log_in("warden")
    expect warden.get("/rounds/{last_week}/offers").int_at("offers.size") == 2
    expect warden.get("{round}/offers").int_at("offers.size") == 0
  })
}

test "a new planner closes the old one's round, and earlier bills stand" {
  with_two_rounds(Cast { planner, town, .. } => {
    bills = planner.get("/rounds/{last_week}/bills").body
    restart_naming("warden")
    warden = log_in("warden")
    close(warden)

    bill = town.get("{round}/bills")
    expect bill.int_at("bills.0.trades.0.delivered") == 90
    expect bill.json_at("bills.0.due") == "280.00"
    expect town.get("{round}/pumping").int_at("pumping.0.pump") == 390
    expect warden.get("/rounds/{last_week}/bills").body == bills
  })
}

test "a new planner cancels the old one's round, and a plan may name the old one as a trader" {
  with_two_rounds(Cast { planner, .. } => {
    restart_naming("warden")
    warden = log_in("warden")
    expect warden.delete(round).status() == 204
    open_round(warden, with_trader_renamed(example(), "farm", "planner"))
    expect offer(planner, "sell", 200, "2").status() == 201
    expect planner.get(round).int_at("allowances.size") == 1
  })
}

test "naming a former planner, a trader or nobody leaves the planner as before" {
  with_two_rounds(Cast { planner, farm, .. } => {
    restart_naming("warden")
    warden = log_in("warden")
    for (name, password) in [("planner", first_password), ("farm", first_password), ("", "")] {
      restart_naming(name, password)
      expect [warden, farm, planner].map(bills_seen) == [2, 1, 0]
      expect farm.get("/rounds/{last_week}/bills").text_at("bills.0.trader") == "farm"
    }
  })
}

test "the planner stays if the new one's account can't be added" {
  with_two_rounds(cast => {
    restart_naming("warden", "short")
    for password in ["short", first_password] {
      expect send_login("/login", "warden", password).status() == 401
    }

    close(cast.planner)
  })
}

test "of several planners, only the one who is named stays" {
  with_two_rounds(cast => {
    planners = [cast.planner, add_deputy()]
    expect planners.map(bills_seen) == [2, 2]

    (name, seen) = each(("planner", [2, 0]), ("Deputy", [0, 2]))
    restart_naming(name, password: each(first_password, ""))
    expect planners.map(bills_seen) == seen
  })
}

test "a planner is replaced however many members joined before them" {
  with_two_rounds(cast => {
    for at in 0..250 { _ = sign_up("member{at}") }
    planners = [cast.planner, add_deputy()]
    restart_naming("warden")
    expect planners.map(bills_seen) == [0, 0]
  })
}

test "a full disk stops a start only if a second planner would be left in place" {
  with_two_rounds(cast => {
    planners = [cast.planner, add_deputy()]
    kill()
    since = checkpoint()
    set_disk_fault(:full)
    restart_naming("deputy")
    expect since.exit_codes() == [1]

    set_disk_fault(:ok)
    restart_naming("deputy")
    set_disk_fault(:full, optional: true)
    restart_naming(each("deputy", "warden"))
    expect planners.map(bills_seen) == [0, 2]
  })
}

// What a member gets from each route about rounds. This tries to close and to cancel them.
fn replies_to(member: TestClient) -> List<Text> {
  var replies = List<Text>()
  for (method, pattern) in served_routes() {
    if not pattern.starts_with("/rounds") { continue }
    for path in fill_in_path(pattern, [last_week, this_week]) {
      reply = member.call(method, path, "")
      replies.push("{method} {path}: {reply.status()} {reply.body}")
    }
  }

  replies
}

table Named    | account: Str {
  nobody       | ""
  planner      | "planner"
  deputy       | "deputy"
  warden       | "warden"
  loud_warden  | "WARDEN"
  mail_address | "warden@example.com"
  trader       | "farm"
  member       | "stranger"
}

data Restart { named: Named, has_good_password: Bool }

test "after any restarts, only the planner who was named last has more than a member's rights" (
  has_deputy: Bool,
  restarts: [Restart; 4],
) {
  with_two_rounds(cast => {
    stranger = sign_up("stranger")
    var appointed = Map.of_pairs([(Text("planner"), cast.planner)])
    if has_deputy { appointed["deputy"] = add_deputy() }
    var planners = appointed.keys()

    for Restart { named, has_good_password } in restarts {
      restart_naming(named.account, if has_good_password { first_password } else { "short" })
      name = named.account.lower_ascii()
      is_free = named is not (:nobody | :trader | :member) and not appointed.has(name)
      is_added = is_free and has_good_password
      if is_added { appointed[name] = log_in(name) }
      if is_added or planners.has(name) { planners = [name] }

      expect [cast.farm, stranger].map(bills_seen) == [1, 0]
      for account, member in appointed {
        expect bills_seen(member) == (if planners.has(account) { 2 } else { 0 })
      }
    }

    for account, member in appointed {
      if not planners.has(account) { expect replies_to(member) == replies_to(stranger) }
    }
  })
}

// After a start that tried to add the warden, either they or the old planner is the only one.
fn expect_one_planner(earlier: TestClient) {
  restart_naming("")
  login = send_login("/login", "warden")
  if login.status() == 200 {
    expect [earlier, as_user("warden").with_login(login)].map(bills_seen) == [0, 2]
  } else {
    expect login.status() == 401 and bills_seen(earlier) == 2
  }
}

// This does without the rest of the cast, since a shorter scene is tried with more faults.
test "whatever fails while a planner is replaced, there's one planner, and no round changes" {
  set_time_limit(5m)
  with_server(() => {
    (planner, farm, town) = (log_in("planner"), sign_up("farm"), sign_up("town"))
    for week in [last_week, this_week] {
      open_round(planner, example(), week)
      expect offer(farm, "sell", 200, "2.00", week).status() == 201
      expect offer(town, "buy", 150, "4.00", week).status() == 201
    }

    close(planner, last_week)
    rows = stored_rounds()
    kill()
    simulate(() => restart_naming("warden"))
    expect_one_planner(planner)
    expect not rows.is_empty() and stored_rounds() == rows
  })
}

// `simulate` always finishes the start that it interrupted, which an operator may not.
test "a replacement that's cut short and never tried again leaves one planner" {
  with_two_rounds(cast => {
    kill()
    since = checkpoint()
    good_syncs = each(0..=30)
    set_disk_fault(:error_after(good_syncs), optional: true)
    restart_naming("warden")

    // A start may fail to open the data, but goes on if it only fails to add the account.
    expect since.exit_codes() is [] | [1]
    if since.was_logged("the admin can't be added") { expect bills_seen(cast.planner) == 2 }
    if good_syncs == 30 { expect bills_seen(cast.planner) == 0 }

    power_loss()
    set_disk_fault(:ok)
    expect_one_planner(cast.planner)
  })
}
