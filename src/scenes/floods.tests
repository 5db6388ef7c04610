// No device or sailor can shut another out by keeping the server busy.
import sim
import tasks
import server/scenarios { Reply, TestClient, anonymous, wait }
import /src/main { with_server }
import ./helpers/changes { Change, set_up_changes }
import ./helpers/requests { add_route, add_waypoint, entry, passage, passage_path, route }
import ./helpers/sailors {
  credentials, is_signed_in, let_ten_minutes_pass, passwords, session_id, sign_in,
  sign_in_on_tablet, sign_up,
}
import ./helpers/server { hold_locks, hold_up_writes, staggered }
import ./helpers/west_country { ann_with_duplicate, ann_with_laps, lizard_id, merge, newlyn_id }

with main

// ## A tablet that won't be signed out

// The tablet sends far more requests than the server can answer. Meanwhile the sailor has to be
// able to find it in their sessions and sign it out, without waiting behind them.
fn sign_out_under_flood(request: concurrent fn(TestClient) -> Reply, is_idle: Bool = false) {
  with_server(() => {
    (tablet, phone) = (sign_up("ann"), sign_in("ann"))
    set_up_changes(phone)
    id = session_id(tablet)
    if is_idle { let_ten_minutes_pass() }
    scenarios.set_peer("sql", :slow(100ms))
    _ = tasks.all(
      () => tasks.map_index(1_200, at => {
        sim.sleep(2ms * at)
        request(tablet)
      }),
      () => {
        wait(2500ms)
        began = Clock.now()
        expect phone.get("/sessions").contains(id)
        expect phone.delete("/sessions/{id}").status() == 204

        // Under this load any sailor may wait some seconds, but the tablet's own queue is far
        // longer. If the sessions were idle, everyone waits longer just to be identified.
        expect is_idle or Clock.now() - began < 15s
      },
    )

    expect not is_signed_in(tablet)
  })
}

test "a tablet can't stay signed in by downloading a route over and over" {
  set_time_limit(120s)
  sign_out_under_flood(tablet => tablet.get("/routes/1/legs.csv"))
}

test "a tablet can't stay signed in by downloading, even if both devices had been idle for ten minutes" {
  set_time_limit(120s)
  sign_out_under_flood(tablet => tablet.get("/routes/1/legs.csv"), is_idle: true)
}

test "a tablet can't stay signed in by a flood of lists, changes or sign-outs" {
  set_time_limit(5m)
  (method, path, body) = each(
    ("GET", "/sessions", ""),
    ("DELETE", "/sessions/mistyped", ""),
    ("GET", "/waypoints", ""),
    ("POST", "/waypoints", entry("A")),
    ("POST", "/routes", route("A", [1])),
    ("PUT", "/routes/1", route("A", [1])),
  )
  sign_out_under_flood(tablet => tablet.call(method, path, body))
}

// A sign-out waits for the merges that have begun. If the tablet's use is recorded meanwhile, as it
// is once a minute, the sign-out starts again behind the next ones. Here they're held up, so that
// each takes all of its time as the largest would.
test "a tablet can't hold off its sign-out or a new password with merges that run out of time" {
  set_time_limit(120s)
  (begins_after, changes_password) = (each(10s, 40s), each(false, true))
  with_server(() => {
    (tablet, phone) = (sign_up("ann"), sign_in("ann"))
    set_up_changes(phone)
    id = session_id(tablet)
    scenarios.set_peer("sql", :slow(100ms))
    _ = tasks.all(
      () => hold_up_writes(begins_after + 100s),
      () => tasks.map_index(45, at => {
        sim.sleep(1s + 3s * at)
        Change.merge_waypoint.send_from(tablet)
      }),
      () => {
        sim.sleep(begins_after)
        began = Clock.now()
        if changes_password {
          expect phone.put("/password", passwords()).status() == 200
        } else {
          expect phone.delete("/sessions/{id}").status() == 204
        }

        expect Clock.now() - began < 70s
      },
    )

    expect not is_signed_in(tablet)
  })
}

test "a tablet that floods the server with guesses can't keep a phone at its address from shutting it out" {
  set_time_limit(120s)
  with_server(() => {
    tablet = sign_up("ann")
    id = session_id(tablet)
    (_, phone) = tasks.all(
      () => tasks.map_index(1_200, at => {
        sim.sleep(2ms * at)
        tablet.put("/password", passwords("guess {at}"))
      }),
      () => {
        wait(1s)
        began = Clock.now()
        device = sign_in("ann")
        expect device.delete("/sessions/{id}").status() == 204
        expect Clock.now() - began < 15s
        device
      },
    )

    wait(30s)
    expect phone.put("/password", passwords()).status() == 200
  })
}

// ## A stranger's merges

fn expect_in_time(status: Int, request: fn() -> Reply) {
  began = Clock.now()
  expect request().status() == status
  expect Clock.now() - began <= 5s
}

// His route stops at his duplicate.
data Stranger {
  name: Text,
  devices: List<TestClient>,
  first_session: Text,
  duplicate: Int,
  kept: Int,
  route_id: Int,
}

fn Stranger.new(name: Str) -> Stranger {
  devices = [sign_up(name)] + List.filled_by(19, _ => sign_in(name))
  (duplicate, kept) = (add_waypoint(devices[0], "Duplicate"), add_waypoint(devices[0], "Kept"))
  route_id = add_route(devices[0], "Huge", [duplicate])
  Stranger { name, first_session: session_id(devices[0]), devices, duplicate, kept, route_id }
}

// Bo and Cy each begin a merge on their first device, and it's held up, so that it's as slow as a
// large one. Then each sends this request on 100 connections, while Ann goes about her business.
fn sail_beside_strangers(request: concurrent fn(Stranger, TestClient) -> Reply) {
  with_server(() => {
    ann = ann_with_laps()
    strangers = [Stranger("bo"), Stranger("cy")]
    _ = tasks.all(
      () => hold_locks(20s, "select from stop where route_id > 1 for update"),
      () => tasks.map_index(202, at => {
        stranger = strangers[at % 2]
        sim.sleep(if at < 2 { 1s } else { 3s + 10ms * at })
        device = stranger.devices[at / 2 % 20]
        if at < 2 {
          merge(device, stranger.duplicate, stranger.kept)
        } else {
          request(stranger, device)
        }
      }),
      () => {
        // By now, only the requests that have to wait are left.
        sim.sleep(9s)
        expect_in_time(201, () => ann.post("/routes", route("Hop", [lizard_id, newlyn_id])))
        expect_in_time(200, () => ann.get("/routes/1"))
        expect_in_time(201, () => anonymous().post("/sessions", credentials("ann")))
        expect_in_time(200, () => merge(ann))
      },
    )
  })
}

test "two strangers who keep sending slow merges don't hold another sailor up" {
  set_time_limit(120s)
  sail_beside_strangers((stranger, device) => merge(device, stranger.duplicate, stranger.kept))
}

test "no request that waits behind two strangers' merges holds another sailor up" {
  set_time_limit(5m)
  (method, path) = each(
    ("POST", "/waypoints"),
    ("PUT", "/waypoints/:id"),
    ("DELETE", "/waypoints/:id"),
    ("POST", "/routes"),
    ("PUT", "/routes/:id"),
    ("DELETE", "/routes/:id"),
    ("GET", "/routes/:id"),
    ("PUT", "/routes/:id/passage"),
    ("DELETE", "/routes/:id/passage"),
    ("POST", "/sessions"),
    ("DELETE", "/sessions/:id"),
    ("DELETE", "/sessions/current"),
    ("PUT", "/password"),
  )
  sail_beside_strangers((stranger, device) => {
    (id, body) = match path.trim_suffix("/:id") {
      "/waypoints" => ("{stranger.duplicate}", entry("New"))
      "/routes" => ("{stranger.route_id}", route("New", [stranger.duplicate]))
      "/routes/:id/passage" => ("{stranger.route_id}", passage(1))
      "/password" => ("", passwords())
      else => (stranger.first_session, credentials(stranger.name))
    }

    sender = if path == "/sessions/current" { stranger.devices[0] } else { device }
    sender.call(method, path.replace(":id", id), if method is "GET" | "DELETE" { "" } else { body })
  })
}

test "strangers' sign-ins hold nobody up behind a sign-out or a new password that waits for a merge" {
  set_time_limit(120s)
  changes_password = each(false, true)
  sail_beside_strangers((stranger, device) => {
    if device.headers != stranger.devices[1].headers {
      anonymous().post("/sessions", credentials(stranger.name))
    } else if changes_password {
      device.put("/password", passwords())
    } else {
      device.delete("/sessions/{stranger.first_session}")
    }
  })
}

// ## Taking turns

test "a sailor's merges take turns, and one that would wait long is refused and changes nothing" {
  (time, second_status) = each((2s, 200), (8s, 503))
  with_server(() => {
    ann = ann_with_duplicate()
    twin = add_waypoint(ann, "Twin", "49 54.0 N", "5 12.0 W")
    (_, (first, second)) = tasks.all(
      () => hold_locks(time, "select from stop for update"),
      () => {
        sim.sleep(500ms)
        staggered(500, () => merge(ann), () => merge(ann, twin))
      },
    )

    expect (first.status(), second.status()) == (200, second_status)
    expect ann.get("/waypoints/{twin}").status() == if second_status == 200 { 404 } else { 200 }
  })
}

test "a slow merge gives way to hundreds of other saves, and changes nothing" {
  set_time_limit(120s)
  (saves, status) = each((150, 200), (250, 503))
  with_server(() => {
    (ann, bo) = (ann_with_duplicate(), sign_up("bo"))
    (id, before) = (add_waypoint(bo, "Mark"), ann.get("/routes/1").body)
    (_, merged, _) = tasks.all(
      () => hold_locks(20s, "select from stop for update"),
      () => {
        sim.sleep(500ms)
        merge(ann)
      },
      () => {
        sim.sleep(1s)
        for _ in 0..saves {
          expect bo.put("/waypoints/{id}", entry("Moved")).status() == 200
        }
      },
    )

    expect merged.status() == status
    expect (ann.get("/routes/1").body == before) == (status == 503)
  })
}

test "a tablet that's slow to send its writes doesn't keep the phone's waiting" {
  (method, path, body) = each(
    ("POST", "/waypoints", entry("New")),
    ("PUT", passage_path, passage(9) + " ".repeat(200_000)),
    ("POST", "/waypoints/9/merge", `{"into":1}`),
    ("PUT", "/password", passwords("a wrong guess")),
  )
  with_server(() => {
    (phone, tablet) = (ann_with_duplicate(), sign_in_on_tablet("ann"))
    _ = tasks.all(
      () => tasks.map_index(4, _ => tablet.with_slow_body(20s).call(method, path, body)),
      () => {
        sim.sleep(1s)
        expect_in_time(201, () => phone.post("/waypoints", entry("New")))
        expect_in_time(200, () => merge(phone))
        expect_in_time(204, () => phone.delete("/sessions/current"))
      },
    )
  })
}
