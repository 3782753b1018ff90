// Passwords and tokens.
import json
import sim
import tasks
import server/scenarios { Reply, TestClient, anonymous, as_user, power_loss }
import ../main { first_password, with_server }
import ../samples { example }
import ./helpers {
  bills_seen, Cast, change_password, close, last_week, log_in, restart_naming, round,
  second_password, send_login, sign_up, stored_rounds, with_two_rounds,
}

with scenarios

fn is_signed_in(member: TestClient) -> Bool {
  status = member.get("/rounds").status()
  expect status is 200 | 401
  status == 200
}

fn can_log_in(name: Str, password: Str) -> Bool {
  status = send_login("/login", name, password).status()
  expect status is 200 | 401
  status == 200
}

test "logging out ends only the token that it's sent with" {
  with_server(() => {
    (first, second) = (sign_up("farm"), log_in("farm"))
    expect second.post("/logout", "").status() == 204
    expect is_signed_in(first) and not is_signed_in(second)
  })
}

test "a new password shuts out the old one and every earlier token, and keeps the account" {
  with_two_rounds(cast => {
    rows = stored_rounds()
    (login, second) = (send_login("/login", "farm"), log_in("farm"))
    first = as_user("farm").with_login(login)
    changed = change_password(first, first_password, second_password)
    expect changed.status() == 200
    expect changed.body == login.body.replace(login.text_at("token"), changed.text_at("token"))

    farm = as_user("farm").with_login(changed)
    for has_restarted in [false, true] {
      if has_restarted { restart_naming("planner") }
      expect not [cast.farm, first, second].any(is_signed_in)
      expect not can_log_in("farm", first_password) and can_log_in("farm", second_password)
      expect farm.get(round).int_at("allowances.0.units") == 200
      expect farm.get("{round}/offers").int_at("offers.0.units") == 200
      expect farm.get("/rounds/{last_week}/bills").json_at("bills.0.due") == "-280.00"
      expect stored_rounds() == rows
    }
  })
}

test "a wrong old password, a bad new one or a missing token changes nothing" {
  with_two_rounds(Cast { town, .. } => {
    wrong = change_password(town, "not the password", second_password)
    expect wrong.status() == 403 and wrong.text_at("error") == "bad_password"
    short = change_password(town, first_password, "short")
    expect short.status() == 400 and short.text_at("error") == "bad_password"
    expect town.post("/password", `{"new_password":"quite another password"}`).status() == 400
    expect change_password(anonymous(), first_password, second_password).status() == 401

    expect is_signed_in(town) and can_log_in("town", first_password)
    expect not can_log_in("town", second_password)
  })
}

test "a restart doesn't undo the planner's new password" {
  with_two_rounds(cast => {
    expect change_password(cast.planner, first_password, second_password).status() == 200
    restart_naming("planner")
    expect not can_log_in("planner", first_password)
    close(log_in("planner", second_password))
  })
}

test "the planner can't set a trader's password" {
  with_two_rounds(Cast { planner, farm, .. } => {
    id = send_login("/login", "farm").text_at("id")
    body = "name=farm&id={id}&old_password=a+long+password&new_password=quite+another+password"
    expect planner.post("/password", body, :form).text_at("name") == "planner"
    expect is_signed_in(farm) and can_log_in("farm", first_password)
    expect not can_log_in("farm", second_password)
  })
}

// The password is sent as JSON, as `change_password` sends it.
fn join_by_json(name: Str, password: Str) -> Reply {
  anonymous().post("/join", json.object().put("name", name).put("password", password).finish())
}

test "a new password that joining would refuse is refused in the same way" {
  (name, password) = each(
    ("farm", Text("")),
    ("farm", "seven77"),
    ("farm", "iloveyou"),
    ("farm", "x".repeat(4097)),
    ("farm", "farm"),
    ("riverside farm", "riverside farm"),
    ("Riverside Farm", " rIVERSIDE fARM\n"),
    ("Café Straße", "CAFE\u{301} STRASSE"),
    ("farm@example.com", "farm@example.com"),
  )

  with_server(() => {
    refused = join_by_json(name, password)
    expect refused.status() == 400 and refused.text_at("error") == "bad_password"

    member = sign_up(name)
    changed = change_password(member, first_password, password)
    expect changed.status() == 400 and changed.body == refused.body
    expect is_signed_in(member) and can_log_in(name, first_password)
  })
}

test "a new password that joining would accept is accepted" {
  password = each(
    Text("eight888"),
    "x".repeat(4096),
    "riverside\u{0}farm",
    "riverside farms",
    second_password,  // This one is another member's too.
    first_password,
  )

  with_server(() => {
    _ = sign_up("orchard", second_password)
    member = sign_up("riverside farm")
    expect join_by_json("town", password).status() == 200
    expect change_password(member, first_password, password).status() == 200
    expect can_log_in("riverside farm", password) and not is_signed_in(member)
  })
}

table Password | text: Str {
  first        | first_password
  second       | second_password
  third        | "a third password"
}

// A change is sent on one of the member's live tokens.
type Attempt = log_in(Password) | change(from: Password, to: Password) | lose_power

// What should get into an account, and what no longer should.
data Keys {
  name: Str,
  password: Password = :first,
  live: List<TestClient>,
  ended: List<TestClient>,
}

test "only an account's latest password, and the tokens issued since, ever get into it" (
  attempts: [(Bool, Attempt); 8],
) {
  with_two_rounds(cast => {
    var farm = Keys { name: "farm", live: [cast.farm], ended: [] }
    var planner = Keys { name: "planner", live: [cast.planner], ended: [] }
    for (is_farm, attempt) in attempts {
      edit keys = if is_farm { farm } else { planner }
      match attempt {
        :log_in(password) => {
          reply = send_login("/login", keys.name, password.text)
          expect reply.status() == (if password == keys.password { 200 } else { 401 })
          if password == keys.password { keys.live.push(as_user(keys.name).with_login(reply)) }
        }
        :change(from, to) => {
          reply = change_password(keys.live[Sim.below(keys.live.size)], from.text, to.text)
          expect reply.status() == (if from == keys.password { 200 } else { 403 })
          if from == keys.password {
            keys.password = to
            keys.ended.append(replace(edit keys.live, [as_user(keys.name).with_login(reply)]))
          }
        }
        :lose_power => {
          power_loss()
          restart_naming("planner")
        }
      }

      expect (farm.live + planner.live).all(is_signed_in)
      expect not (farm.ended + planner.ended).any(is_signed_in)
    }

    for keys in [farm, planner] {
      expect Password.all.filter(it => can_log_in(keys.name, it.text)) == [keys.password]
    }

    expect [planner.live[0], farm.live[0]].map(bills_seen) == [2, 1]
  })
}

test "when a thief races with a change of password, just one of them keeps the account" {
  set_time_limit(5m)
  with_server(() => {
    (farm, thief) = (sign_up("farm"), log_in("farm"))
    replies = simulate(only: [], () => tasks.map_index(3, racer => match racer {
      0 => change_password(farm, first_password, second_password)
      1 => change_password(thief, first_password, Password.third.text)
      else => send_login("/login", "farm")
    }))

    has_access = replies.map(reply => {
      reply.status() == 200 and is_signed_in(as_user("farm").with_login(reply))
    })

    expect has_access is [true, false, false] | [false, true, false]
    expect replies[..2].map(reply => reply.status() == 200) == has_access[..2]
    expect Password.all.map(it => can_log_in("farm", it.text)) == [false] + has_access[..2]
    expect not [farm, thief].any(is_signed_in)
  })
}

test "whatever fails, a password and its tokens end together, and for good once acknowledged" {
  set_time_limit(5m)
  with_two_rounds(Cast { farm, .. } => {
    reply = simulate(() => change_password(farm, first_password, second_password))
    is_changed = can_log_in("farm", second_password)
    if reply.end is :status(200) { expect is_changed }
    expect can_log_in("farm", first_password) != is_changed and is_signed_in(farm) != is_changed
  })
}
