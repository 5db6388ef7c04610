// Once a session has ended, by a sign-out or a new password, its device can do and see nothing
// more.
import sim
import tasks
import server/scenarios { Reply, TestClient, as_user, wait }
import /src/main { with_server }
import ./helpers/changes { Change, reads, set_up_changes }
import ./helpers/requests { add_route, add_waypoint, entry, passage, passage_path, route, tide }
import ./helpers/sailors {
  devices_on_two_copies, first_password, is_signed_in, let_ten_minutes_pass, passwords,
  second_password, session_id, sign_in, sign_in_on_tablet, sign_up,
}
import ./helpers/server {
  hold_up_writes, max_lag, saved_rows, second_port, staggered, start_copy_on, start_second_copy,
}
import ./helpers/west_country { ann_with_laps, laps_stops, passage_on_two_copies, version_of_west }

with main

test "a tablet that's been signed out can't read or change a waypoint" {
  with_server(() => {
    (phone, tablet) = (sign_up("ann"), sign_in_on_tablet("ann"))
    id = add_waypoint(tablet, "Plymouth")
    let_ten_minutes_pass()
    expect phone.delete("/sessions/{session_id(tablet)}").status() == 204
    expect tablet.get("/waypoints/{id}").status() == 401
    expect tablet.delete("/waypoints/{id}").status() == 401
    expect phone.get("/waypoints/{id}").status() == 200
  })
}

test "a tablet that's signed out on one copy of the server can do nothing on another" {
  with_server(() => {
    start_second_copy()
    phone = sign_up("ann")
    tablet = sign_in_on_tablet("ann").with_port(second_port)
    set_up_changes(tablet)
    let_ten_minutes_pass()
    for path in reads { expect tablet.get(path).status() == 200 }
    repeater = tablet.with_header("idempotency-key", "k")
    expect Change.move_waypoint.send_from(repeater).status() == 200
    before = saved_rows()

    // No time passes, so a copy that remembered the session for a moment would be caught.
    expect phone.delete("/sessions/{session_id(tablet)}").status() == 204
    for path in reads { expect tablet.get(path).status() == 401 }
    for change in Change.all { expect change.send_from(tablet).status() == 401 }
    expect Change.move_waypoint.send_from(repeater).status() == 401
    expect tablet.delete("/sessions/{session_id(phone)}").status() == 401
    expect saved_rows() == before and is_signed_in(phone.with_port(second_port))
  })
}

test "a tablet that's signed out on one copy can't read, change or retry a passage on another" {
  with_server(() => {
    (phone, tablet) = passage_on_two_copies()
    repeater = tablet.with_header("idempotency-key", "k")
    saved = repeater.put(passage_path, passage(2, tide))
    let_ten_minutes_pass()
    expect phone.delete("/sessions/{session_id(tablet)}").status() == 204
    for reply in [
      tablet.get(passage_path),
      tablet.get("{passage_path}.csv"),
      tablet.put(passage_path, passage(3)),
      tablet.delete(passage_path),
      repeater.put(passage_path, passage(2, tide)),
    ] {
      expect reply.status() == 401
    }

    expect phone.get(passage_path).body == saved.body
  })
}

test "once the password has changed, an earlier token can do nothing on any copy of the server" {
  with_server(() => {
    (phone, tablet) = devices_on_two_copies()
    set_up_changes(tablet)
    repeater = tablet.with_header("idempotency-key", "k")
    expect Change.move_waypoint.send_from(repeater).status() == 200
    before = saved_rows()

    renewed = as_user("ann").with_login(phone.put("/password", passwords()))
    for device in [phone, tablet, repeater] {
      for path in reads { expect device.get(path).status() == 401 }
      for change in Change.all { expect change.send_from(device).status() == 401 }
      expect device.delete("/sessions/{session_id(renewed)}").status() == 401
      expect device.put("/password", passwords(second_password, first_password)).status() == 401
    }

    expect saved_rows() == before

    // Going back to the old password doesn't bring its sessions back.
    expect renewed.put("/password", passwords(second_password, first_password)).status() == 200
    expect not is_signed_in(tablet)
  })
}

// ## Changes that outlast their session

test "a change that's still being sent when the tablet is signed out isn't saved" {
  change = each(Change.all.filter(change => change.method != "DELETE"))

  // The library refuses a write whose session has ended. It also looks again at the session of a
  // request that takes seconds to arrive, and cancels that request.
  (time, refusal) = each((500ms, 401), (20s, 503))
  with_server(() => {
    start_second_copy()
    phone = sign_up("ann")
    tablet = sign_in_on_tablet("ann").with_port(second_port)
    set_up_changes(phone)
    let_ten_minutes_pass()
    (id, before) = (session_id(tablet), saved_rows())
    (sent, signed_out) = tasks.all(
      () => change.send_from(tablet.with_slow_body(time)),
      () => {
        wait(time / 2)
        phone.delete("/sessions/{id}")
      },
    )

    expect (sent.status(), signed_out.status()) == (refusal, 204)
    expect saved_rows() == before
    expect change.send_from(tablet).status() == 401

    // It was the sign-out that stopped it, and not its slowness.
    expect change.send_from(phone.with_slow_body(time)).status() == change.success
  })
}

// While the tablet's change is held up, `shut_out` is given the phone and the tablet's session's
// id.
fn nothing_is_saved_after(change: Change, shut_out: concurrent fn(TestClient, Str)) {
  with_server(() => {
    start_second_copy()
    phone = sign_up("ann")
    tablet = sign_in_on_tablet("ann").with_port(second_port)
    set_up_changes(phone)
    let_ten_minutes_pass()
    (id, before) = (session_id(tablet), saved_rows())
    (_, sent, at_sign_out) = tasks.all(
      () => hold_up_writes(600ms),
      () => {
        wait(100ms)
        change.send_from(tablet)
      },
      () => {
        wait(300ms)
        expect saved_rows() == before
        shut_out(phone, id)
        saved_rows()
      },
    )

    expect saved_rows() == at_sign_out
    expect sent.status() == if at_sign_out == before { 401 } else { change.success }
  })
}

test "nothing is saved for a tablet after its sign-out is answered, even if its change had begun" {
  nothing_is_saved_after(each(Change.all), (phone, id) => {
    expect phone.delete("/sessions/{id}").status() == 204
  })
}

test "nothing is saved for a tablet after a new password is answered, even if its change had begun" {
  nothing_is_saved_after(each(Change.all), (phone, _) => {
    expect phone.put("/password", passwords()).status() == 200
  })
}

test "whenever a tablet is signed out as it saves, nothing is saved after that's answered" {
  set_time_limit(120s)
  with_server(() => {
    (phone, _) = devices_on_two_copies()
    id = add_route(phone, "Draft", [])
    var statuses = Set<Int>()
    for lag in -max_lag..=max_lag {
      tablet = sign_in_on_tablet("ann").with_port(second_port)
      session = session_id(tablet)
      let_ten_minutes_pass()
      (saved, seen) = staggered(
        lag,
        () => tablet.put("/routes/{id}", route("{lag}", [])),
        () => {
          expect phone.delete("/sessions/{session}").status() == 204
          phone.get("/routes/{id}")
        },
      )

      expect (seen.text_at("name") == "{lag}") == (saved.status() == 200)
      expect phone.get("/routes/{id}").body == seen.body
      statuses.add(saved.status())
    }

    expect statuses == Set.of([200, 401])
  })
}

// ## Replies that outlast their session

// The phone ends the tablet's session. Returns the phone, which a new password gives a new token.
fn end_session_from(phone: TestClient, session: Str, changes_password: Bool) -> TestClient {
  if changes_password {
    return as_user("ann").with_login(phone.put("/password", passwords()))
  }

  expect phone.delete("/sessions/{session}").status() == 204
  phone
}

fn save_secrets(phone: TestClient) {
  expect phone.put("/waypoints/2", entry("SECRET", "49 54.0 N", "5 12.0 W")).status() == 200
  expect phone.put("/routes/1", route("SECRET", laps_stops)).status() == 200
  expect phone.put(passage_path, passage(version_of_west(phone), speed: "7.77")).status() == 200
}

test "a tablet that holds back a read's body can't finish it once it has been shut out" {
  changes_password = each(false, true)
  with_server(() => {
    (tablet, phone) = (ann_with_laps(), sign_in("ann"))
    session = session_id(tablet)
    (replies, _) = tasks.all(
      () => tasks.map(reads, path => tablet.with_slow_body(2s).call("GET", path, "  ")),
      () => {
        sim.sleep(500ms)
        save_secrets(end_session_from(phone, session, changes_password))
      },
    )

    for reply in replies {
      expect not reply.contains("SECRET") and not reply.contains("7.77")
      expect reply.status() == 401
    }
  })
}

// The tablet's copy of the server freezes at each point of its request in turn. Meanwhile the phone
// signs it out, saves its secrets, deletes the spare route whose id the request is given, and signs
// in an iPad.
fn nothing_later_is_shown(success: Int, request: concurrent fn(TestClient, Int) -> Reply) {
  with_server(() => {
    (_, machine) = (ann_with_laps(), scenarios.host("frozen"))
    start_copy_on(machine)
    var statuses = Set<Int>()
    for lag in 0..=max_lag * 2 by 2 {
      (tablet, phone) = (sign_in("ann").with_host(machine.address()), sign_in("ann"))
      (session, spare) = (session_id(tablet), add_route(phone, "Spare", []))
      (reply, ipad_session) = tasks.all(
        () => request(tablet, spare),
        () => {
          sim.sleep(1ms * lag)
          machine.pause(1s)
          save_secrets(end_session_from(phone, session, false))
          expect phone.delete("/routes/{spare}").status() == 204
          sign_in_on_tablet("ann")
        },
      )

      for secret in ["SECRET", "7.77,", "iPad"] { expect not reply.body.contains(secret) }
      expect reply.status() == success or reply.status() == 401
      statuses.add(reply.status())

      _ = phone.put("/waypoints/2", entry("Lizard", "49 54.0 N", "5 12.0 W"))
      _ = phone.put(
        passage_path,
        passage(phone.put("/routes/1", route("Laps", laps_stops)).int_at("version")),
      )
      for device in [phone, ipad_session] { _ = device.delete("/sessions/current") }
    }

    expect statuses.has(success) and statuses.has(401)
  })
}

test "wherever a read is held up, it shows nothing from after its session ended" {
  set_time_limit(5m)
  path = each(reads + ["/routes/:spare"])
  nothing_later_is_shown(200, (tablet, spare) => tablet.get(path.replace(":spare", "{spare}")))
}

test "wherever a route's save or its retry is held up, it shows nothing from after its session ended" {
  set_time_limit(5m)
  (method, path, success, is_retried) = each(
    ("POST", "/routes", 201, false),
    ("POST", "/routes", 201, true),
    ("PUT", "/routes/1", 200, false),
    ("PUT", "/routes/1", 200, true),
    ("PUT", "/routes/:spare", 200, false),
  )
  nothing_later_is_shown(success, (tablet, spare) => {
    sender = if is_retried { tablet.with_header("idempotency-key", "k") } else { tablet }
    sender.call(method, path.replace(":spare", "{spare}"), route("Laps", laps_stops))
  })
}
