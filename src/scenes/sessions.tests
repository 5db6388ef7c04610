// How long a session lasts, and which device may end it.
import tasks
import server/scenarios { TestClient, anonymous, kill, start, wait }
import /src/main { with_server }
import ./helpers/requests { Minutes }
import ./helpers/sailors {
  credentials, is_signed_in, let_ten_minutes_pass, session_id, sign_in, sign_in_on_tablet, sign_up,
}
import ./helpers/server { restart_after, send, start_copy_on }

with main

test "a tablet stays signed in for a year, unless it's unused for 90 days" {
  with_server(() => {
    (unused, tablet) = (sign_up("ann"), sign_in_on_tablet("ann"))
    restart_after(89)
    expect tablet.get("/sessions").status() == 200
    restart_after(2)
    expect unused.get("/sessions").status() == 401
    for days in [87, 89, 89, 8] {
      restart_after(days)
      expect tablet.get("/sessions").status() == 200
    }

    restart_after(2)
    expect tablet.get("/sessions").status() == 401
  })
}

test "a sailor's 101st session ends the one that was used least recently" {
  set_time_limit(120s)
  stale = each(0, 50, 99)
  with_server(() => {
    bo = sign_up("bo")
    devices = [sign_up("ann")] + List.filled_by(99, _ => sign_in_on_tablet("ann"))
    restart_after(1)
    for at, device in devices {
      if at != stale { expect is_signed_in(device) }
    }

    newest = sign_in_on_tablet("ann")
    expect newest.get("/sessions").int_at("items.size") == 100
    for at, device in devices { expect is_signed_in(device) == (at != stale) }
    expect is_signed_in(bo)
  })
}

test "a session that has run out doesn't count toward the 100, however recently it was used" {
  set_time_limit(120s)
  with_server(() => {
    expiring = sign_up("ann")
    for _ in 0..4 {
      restart_after(89)
      expect is_signed_in(expiring)
    }

    devices = List.filled_by(99, _ => sign_in_on_tablet("ann"))
    restart_after(8)
    expect is_signed_in(expiring)
    restart_after(2)
    expect sign_in_on_tablet("ann").get("/sessions").int_at("items.size") == 100
    expect devices.all(is_signed_in) and not is_signed_in(expiring)
  })
}

test "two sign-ins at once for the last session leave 100" {
  set_time_limit(120s)
  with_server(() => {
    _ = sign_up("ann")
    for _ in 1..99 { _ = sign_in_on_tablet("ann") }
    newest = tasks.map_index(2, _ => sign_in_on_tablet("ann"))
    for device in newest { expect device.get("/sessions").int_at("items.size") == 100 }
  })
}

test "an outage of the database doesn't sign a tablet out, or tell it that it is" {
  with_server(() => {
    tablet = sign_up("ann")
    scenarios.set_peer("sql", :down)
    expect tablet.get("/routes").status() == 503
    expect anonymous().get("/healthz").status() == 200
    scenarios.set_peer("sql", :ok)
    wait(15s)
    expect is_signed_in(tablet)
  })
}

// ## Signing out

test "a sailor finds the tablet in their sessions, and signs it out from their phone" {
  with_server(() => {
    phone = sign_up("ann")
    wait(1s)
    tablet = sign_in_on_tablet("ann")
    let_ten_minutes_pass()
    sessions = phone.get("/sessions")
    expect sessions.text_at("items.1.device") == "Safari on iPad"
    expect phone.delete("/sessions/{sessions.text_at("items.1.id")}").status() == 204
    expect tablet.get("/sessions").status() == 401

    kill()
    start([])
    expect tablet.get("/sessions").status() == 401
    expect phone.get("/sessions").int_at("items.size") == 1
  })
}

test "a session that isn't the sailor's gets 404, and goes on working" {
  with_server(() => {
    (ann, bo) = (sign_up("ann"), sign_up("bo"))
    expect ann.delete("/sessions/{session_id(bo)}").status() == 404
    expect ann.delete("/sessions/mistyped").status() == 404
    expect bo.get("/sessions").status() == 200
  })
}

test "signing out on the tablet leaves the phone and the crew signed in" {
  with_server(() => {
    (phone, _) = (sign_up("ann"), sign_up("bo"))
    (ann, bo) = (sign_in_on_tablet("ann"), sign_in_on_tablet("bo"))
    expect ann.delete("/sessions/current").status() == 204
    expect [ann, phone, bo].map(device => device.get("/sessions").status()) == [401, 200, 200]
  })
}

test "when two devices sign each other out at once, the one that's first stays signed in" {
  with_server(() => {
    devices = [sign_up("ann"), sign_in_on_tablet("ann")]
    ids = devices.map(session_id)
    let_ten_minutes_pass()
    statuses = simulate(
      only: [],
      () => tasks.map_index(2, i => devices[i].delete("/sessions/{ids[1 - i]}").status()),
    )
    expect statuses.sorted() == [204, 401]
    for i in 0..2 { expect is_signed_in(devices[i]) == (statuses[i] == 204) }
  })
}

test "whatever fails in a sign-out, the sailor isn't told that a tablet is gone when it isn't" {
  set_time_limit(120s)
  with_server(() => {
    (phone, tablet) = (sign_up("ann"), sign_in_on_tablet("ann"))
    id = session_id(tablet)
    let_ten_minutes_pass()
    reply = simulate(() => phone.delete("/sessions/{id}"))
    if reply.end is :status(204) | :status(404) { expect tablet.get("/sessions").status() == 401 }
    expect is_signed_in(phone)
  })
}

// ## A session's first ten minutes

test "a tablet that keeps signing out every other device can't stop a new one from signing it out" {
  with_server(() => {
    tablet = sign_up("ann")
    _ = tasks.all(
      () => for _ in 0..50 {
        listed = tablet.get("/sessions")
        if listed.status() == 401 { break }
        for at in 1..listed.int_at("items.size") {
          _ = tablet.delete("/sessions/{listed.text_at("items.{at}.id")}")
        }

        wait(100ms)
      },
      () => {
        phone = sign_in("ann")
        wait(2s)
        listed = phone.get("/sessions")
        expect listed.status() == 200
        expect phone.delete("/sessions/{listed.text_at("items.0.id")}").status() == 204
      },
    )

    expect not is_signed_in(tablet)
  })
}

test "an earlier device can't end a session until that's ten minutes old" {
  with_server(() => {
    tablet = sign_up("ann")
    restart_after(1)
    phone = sign_in("ann")
    (signed_in_at, path) = (Clock.now(), "/sessions/{session_id(phone)}")
    for age in [1s, 599s] {
      scenarios.move_clock(signed_in_at + age - Clock.now())
      reply = tablet.delete(path)
      expect (reply.status(), reply.text_at("code")) == (403, "sign_in_again")
      expect is_signed_in(phone)
    }

    scenarios.move_clock(signed_in_at + 10m - Clock.now())
    expect tablet.delete(path).status() == 204 and not is_signed_in(phone)
  })
}

test "a new session can be ended by a later one, or by itself" {
  with_server(() => {
    tablet = sign_up("ann")
    wait(1m)
    phone = sign_in("ann")
    expect phone.delete("/sessions/{session_id(tablet)}").status() == 204
    expect tablet.get("/sessions").status() == 401
    expect phone.delete("/sessions/{session_id(phone)}").status() == 204
    expect phone.get("/sessions").status() == 401
  })
}

test "of sessions that began at one moment, the one that's listed last is the later" {
  with_server(() => {
    devices = [sign_up("ann"), sign_in("ann")]
    _ = send("update st_session set born = (select max(born) from st_session)")
    is_first = devices[0].get("/sessions").text_at("items.0.id") == session_id(devices[0])
    (earlier, later) = if is_first { (devices[0], devices[1]) } else { (devices[1], devices[0]) }
    expect earlier.delete("/sessions/{session_id(later)}").status() == 403
    expect later.delete("/sessions/{session_id(earlier)}").status() == 204
  })
}

test "a copy of the server whose clock is wrong gives a session the same ten minutes" {
  skew = each(1h, -1h)
  with_server(() => {
    machine = scenarios.host("skewed")
    machine.move_clock(skew)
    start_copy_on(machine)
    tablet = sign_up("ann").with_host(machine.address())

    guest = anonymous().with_host(machine.address())
    path = "/sessions/{session_id(guest.with_login(guest.post("/sessions", credentials("ann"))))}"
    expect tablet.delete(path).status() == 403
    let_ten_minutes_pass()
    expect tablet.delete(path).status() == 204
  })
}

type DeviceNumber = Int where 0 <= it <= 3
type SessionStep = sign_in | wait(Minutes) | end(by: DeviceNumber, ended: DeviceNumber)
type SessionSteps = List<SessionStep> where it.size <= 12

data Device { client: TestClient, id: Text, age_in_minutes: Int = 0, is_live: Bool = true }

fn Device.new(client: TestClient) -> Device { Device { client, id: session_id(client) } }

// Ann begins with three new devices. They're numbered back from the one that signed in last.
fn compare_with_devices(steps: [SessionStep]) {
  with_server(() => {
    var devices = List<Device>()
    for client in [sign_up("ann"), sign_in("ann"), sign_in("ann")] {
      devices.insert(0, Device(client))
    }

    for step in steps {
      match step {
        :sign_in => devices.insert(0, Device(sign_in("ann")))
        :wait(minutes) => {
          scenarios.move_clock(1m * minutes)
          for edit device in devices { device.age_in_minutes += minutes }
        }
        :end(by, ended) if max(by, ended) < devices.size => {
          status = if not devices[by].is_live {
            401
          } else if not devices[ended].is_live {
            404
          } else if by > ended and devices[ended].age_in_minutes < 10 {
            403
          } else {
            204
          }

          expect devices[by].client.delete("/sessions/{devices[ended].id}").status() == status
          if status == 204 { devices[ended].is_live = false }
        }
        :end(_, _) => {}
      }

      for device in devices { expect is_signed_in(device.client) == device.is_live }
    }
  })
}

test "a session ends just when it's ten minutes old, or the device that asks is no older" (
  steps: SessionSteps,
) {
  set_time_limit(120s)
  compare_with_devices(steps + [:end(3, 0), :end(2, 1), :end(1, 0), :end(0, 2)])
}

test "each device tries to end each, with sessions on both sides of ten minutes" {
  (by, ended) = (each(0, 1, 2, 3), each(0, 1, 2, 3))
  compare_with_devices([:wait(1), :sign_in, :wait(9), :sign_in, :end(by, ended)])
}
