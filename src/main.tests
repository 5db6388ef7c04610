// These tests run the real server beside an empty database, on a simulated network and clock.
import json
import keys { FakeKeys }
import tasks
import server/db { Schema }
import server/scenarios { Reply, TestClient, anonymous, as_user, day, kill, start, wait }
import server/test_db

with scenarios

// The test database accepts any client, so its password is empty.
with Keys, KeyChecks = FakeKeys.with_keys([("DATABASE_URL", "".bytes)])

fn with_server(scene: fn()) { test_db.run(main, database.Migrations.steps, scene) }

// ## Accounts

fn credentials(name: Str, password: Str = "fair winds, following seas") -> Text {
  json.object().put("name", name).put("password", password).finish()
}

test "a sailor signs up under a free name, with a password that's hard to guess" {
  with_server(() => {
    reply = anonymous().post("/accounts", credentials("ann"))
    expect reply.status() == 201 and reply.text_at("name") == "ann"
    expect not reply.text_at("token").is_empty()
    expect anonymous().post("/accounts", credentials("Ann")).text_at("code") == "taken"
    expect anonymous().post("/accounts", credentials("bo", "short")).text_at("code")
      == "bad_password"
  })
}

test "when two sailors ask for one name at once, only one gets it" {
  with_server(() => {
    statuses = tasks.map_index(2, _ => anonymous().post("/accounts", credentials("ann")).status())
    expect statuses.sorted() == [201, 409]
  })
}

fn sign_up(name: Str) -> TestClient {
  as_user(name).with_login(anonymous().post("/accounts", credentials(name)))
}

const ipad =
  "Mozilla/5.0 (iPad; CPU OS 17_0 like Mac OS X) AppleWebKit/605.1.15 Version/17.0 Safari/604.1"

fn sign_in_on_tablet(name: Str) -> TestClient {
  tablet = as_user(name).with_header("user-agent", ipad)
  tablet.with_login(tablet.post("/sessions", credentials(name)))
}

fn session_id(device: TestClient) -> Text {
  sessions = json.parse(device.get("/sessions").body)
  for session in sessions.at("items").items() {
    if session.at("is_current").bool() { return session.at("id").text() }
  }

  panic("a device that's signed in has a session")
}

test "signing in takes the right password" {
  with_server(() => {
    _ = sign_up("ann")
    expect anonymous().post("/sessions", credentials("ann", "a wrong guess")).status() == 401
    expect anonymous().post("/sessions", credentials("bo")).status() == 401
    expect anonymous().get("/sessions").status() == 401
    expect sign_in_on_tablet("ann").get("/sessions").status() == 200
  })
}

test "a sailor finds the tablet in their sessions, and signs it out from their phone" {
  with_server(() => {
    phone = sign_up("ann")
    wait(1s)
    tablet = sign_in_on_tablet("ann")
    sessions = phone.get("/sessions")
    expect sessions.text_at("items.1.device") == "Safari on iPad"
    expect phone.delete("/sessions/{sessions.text_at("items.1.id")}").status() == 204
    expect tablet.get("/sessions").status() == 401

    kill()
    start([])
    expect tablet.get("/sessions").status() == 401
    expect phone.get("/sessions").int_at("items.size") == 1
  })
}

test "a session that isn't the sailor's gets 404, and goes on working" {
  with_server(() => {
    (ann, bo) = (sign_up("ann"), sign_up("bo"))
    expect ann.delete("/sessions/{session_id(bo)}").status() == 404
    expect ann.delete("/sessions/mistyped").status() == 404
    expect bo.get("/sessions").status() == 200
  })
}

test "signing out on the tablet leaves the phone and the crew signed in" {
  with_server(() => {
    (phone, _) = (sign_up("ann"), sign_up("bo"))
    (ann, bo) = (sign_in_on_tablet("ann"), sign_in_on_tablet("bo"))
    expect ann.delete("/sessions/current").status() == 204
    expect [ann, phone, bo].map(device => device.get("/sessions").status()) == [401, 200, 200]
  })
}

// Time passes quickest while the server is off.
fn restart_after(days: Int) {
  kill()
  wait(day * days)
  start([])
}

test "a tablet stays signed in for a year, unless it's unused for 90 days" {
  with_server(() => {
    (unused, tablet) = (sign_up("ann"), sign_in_on_tablet("ann"))
    restart_after(89)
    expect tablet.get("/sessions").status() == 200
    restart_after(2)
    expect unused.get("/sessions").status() == 401
    for days in [87, 89, 89, 8] {
      restart_after(days)
      expect tablet.get("/sessions").status() == 200
    }

    restart_after(2)
    expect tablet.get("/sessions").status() == 401
  })
}
