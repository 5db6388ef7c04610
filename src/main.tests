// These tests run the real server beside an empty database, on a simulated network and clock.
import error
import tasks
import server/access_test { Customer }
import server/request_search
import server/scenarios { Reply, anonymous, wait }
import server/test_db
import server/two_worlds
import ./scenes/helpers/changes { Change, set_up_changes }
import ./scenes/helpers/requests {
  add_route, add_waypoint, based_on, entry, passage, passage_path, refusal_of, route, tide, waits,
}
import ./scenes/helpers/sailors {
  credentials, devices_on_two_copies, session_id, sign_in, sign_in_on_tablet, sign_up,
}
import ./scenes/helpers/server { max_lag, saved_rows, second_port, send, staggered }
import ./scenes/helpers/west_country {
  ann_with_duplicate, ann_with_route, direct_stops, lizard_id, lizard_pt_id, merge, newlyn_id,
  plymouth_id, version_of_west,
}

with main

// ## Waypoints

test "a retry doesn't save a waypoint twice, even if a reply is lost" {
  with_server(() => {
    ann = sign_up("ann").with_header("idempotency-key", "k")
    _ = simulate(only: [:lost_reply], () => ann.post("/waypoints", entry("Plymouth")))
    expect ann.post("/waypoints", entry("Plymouth")).status() == 201
    expect ann.get("/waypoints").int_at("items.size") == 1
  })
}

// ## Versions

test "a retry isn't made out of date by its first try, even if that one's reply was lost" {
  (path, body) = each(
    ("/routes/1", based_on(1, route("West", [plymouth_id, lizard_id, newlyn_id]))),
    ("/waypoints/1", based_on(1, entry("Plymouth"))),
  )
  with_server(() => {
    retry = ann_with_route(direct_stops).with_header("idempotency-key", "k")
    _ = simulate(only: [:lost_reply], () => retry.put(path, body))
    for _ in 0..2 {
      reply = retry.put(path, body)
      expect (reply.status(), reply.int_at("version")) == (200, 2)
    }

    expect retry.get(path).int_at("version") == 2
  })
}

test "a retry of a route that's too long to keep is already done, and not out of date" {
  with_server(() => {
    retry = ann_with_route(direct_stops).with_header("idempotency-key", "k")
    body = based_on(1, route("West", List.filled(1_000, plymouth_id)))
    expect retry.put("/routes/1", body).status() == 200
    expect retry.put("/routes/1", body).text_at("code") == "already_done"
    expect retry.get("/routes/1").int_at("version") == 2
  })
}

// ## Passages

test "a retry of a passage gets the first reply, until the passage or its route is deleted" {
  deleted = each(passage_path, "/routes/1")
  with_server(() => {
    ann = ann_with_route()
    retry = ann.with_header("idempotency-key", "k")
    _ = simulate(only: [:lost_reply], () => retry.put(passage_path, passage(1)))
    first = retry.put(passage_path, passage(1))
    expect (first.status(), first.int_at("version"), version_of_west(ann)) == (200, 2, 2)

    expect ann.put(passage_path, passage(2, speed: "6")).status() == 200
    expect retry.put(passage_path, passage(1)).body == first.body
    expect ann.delete(deleted).status() == 204
    expect refusal_of(retry.put(passage_path, passage(1))) == (409, "already_done")
    expect test_db.rows("select * from passage").is_empty()
  })
}

// ## Merging

test "a retry of a merge gets the first reply, until one of its routes is deleted" {
  with_server(() => {
    ann = ann_with_duplicate()
    retry = ann.with_header("idempotency-key", "k")
    _ = simulate(only: [:lost_reply], () => merge(retry))
    for _ in 0..2 {
      reply = merge(retry)
      expect (reply.status(), reply.json_at("route_ids"), version_of_west(ann)) == (200, "[1]", 2)
    }

    expect merge(ann).status() == 404
    expect ann.delete("/routes/1").status() == 204
    expect refusal_of(merge(retry)) == (409, "already_done")
  })
}

test "a retry of a passage is already done once one of its waypoints is merged away or deleted" {
  is_merged = each(true, false)
  with_server(() => {
    ann = ann_with_duplicate()
    retry = ann.with_header("idempotency-key", "k")
    first = retry.put(passage_path, passage(1))
    expect first.status() == 200 and retry.put(passage_path, passage(1)).body == first.body
    if is_merged {
      expect merge(ann).status() == 200
    } else {
      expect ann.put("/routes/1", route("West", [plymouth_id, newlyn_id])).status() == 200
      expect ann.delete("/waypoints/{lizard_pt_id}").status() == 204
    }

    again = retry.put(passage_path, passage(1))
    expect again.status() == 409 and again.text_at("code") == "already_done"
    expect ann.get(passage_path).int_at("version") == 3
  })
}

test "a retry of a passage still gets the first reply once a waypoint that it doesn't use is deleted" {
  with_server(() => {
    ann = ann_with_duplicate()
    retry = ann.with_header("idempotency-key", "k")
    first = retry.put(passage_path, passage(1))
    for path in ["/routes/2", "/waypoints/{lizard_id}"] { expect ann.delete(path).status() == 204 }
    expect retry.put(passage_path, passage(1)).body == first.body
  })
}

// Whether a reply has this waypoint in it, or a leg from or to it. No route has so high an id.
fn shows_waypoint(reply: Reply, id: Int) -> Bool { reply.body.contains("id\":{id},") }

test "whatever was saved, its retry is already done just if its reply has the deleted waypoint" {
  set_time_limit(120s)
  (stop_count, gone) = (each(0..=3), each(11..=14))
  ids = List.filled_by(stop_count, at => 11 + at)
  with_server(() => {
    ann = sign_up("ann")
    for _ in 1..=14 { _ = add_waypoint(ann, "Mark") }
    _ = add_route(ann, "Trip", [])
    saves = [
      ("POST", "/routes", route("Other", ids)),
      ("PUT", "/waypoints/14", entry("Moved")),
      ("PUT", "/routes/1", route("Trip", ids)),
      ("PUT", passage_path, passage(2)),
      ("POST", "/waypoints/2/merge", `{"into":14}`),
    ]
    calls = saves.map(
      ((method, path, body)) => (ann.with_header("idempotency-key", path), method, path, body)
    )
    firsts = calls.map(((retry, method, path, body)) => retry.call(method, path, body))
    expect firsts.all(first => first.status() is 200 | 201) and merge(ann, gone, 1).status() == 200

    before = saved_rows()
    for at, (retry, method, path, body) in calls {
      again = retry.call(method, path, body)
      expect not shows_waypoint(again, gone) and saved_rows() == before
      if path == "/routes" {
        expect again.body == ann.get("/routes/2").body
      } else if shows_waypoint(firsts[at], gone) {
        expect refusal_of(again) == (409, "already_done")
      } else {
        expect again.body == firsts[at].body
      }
    }
  })
}

// ## Limits

test "the database itself refuses an impossible position, a stranger's stop and the loss of a stop" {
  with_server(() => {
    (ann, bo) = (sign_up("ann"), sign_up("bo"))
    _ = add_route(ann, "Home", [add_waypoint(ann, "A")])
    other = add_waypoint(bo, "B")
    expect send("update waypoint set latitude = 90000001") fails error.Error {
      cause: :constraint(_),
      ..,
    }

    expect send("update waypoint set longitude = -180000001") fails error.Error {
      cause: :constraint(_),
      ..,
    }

    expect send("update stop set waypoint_id = {other}") fails error.Error {
      cause: :foreign_key(_),
      ..,
    }

    expect send("delete from waypoint") fails error.Error { cause: :foreign_key(_), .. }
  })
}

test "when two devices race for a sailor's last waypoint or route, only one gets it" {
  with_server(() => {
    (devices, bo) = ([sign_up("ann"), sign_in_on_tablet("ann")], sign_up("bo"))
    _ = send("""
      insert into waypoint (sailor_id, name, latitude, longitude)
      select id, 'A', 0, 0 from st_member, generate_series(1, 9999) where name = 'ann'
      """)
    _ = send("""
      insert into route (sailor_id, name)
      select id, 'A' from st_member, generate_series(1, 999) where name = 'ann'
      """)
    for (path, body) in [("/waypoints", entry("Last")), ("/routes", route("Last", []))] {
      expect tasks.map_index(2, i => devices[i].post(path, body).status()).sorted() == [201, 409]
      expect bo.post(path, body).status() == 201
    }
  })
}

test "a route can have 1,000 stops, and no more" {
  with_server(() => {
    ann = sign_up("ann")
    waypoint = add_waypoint(ann, "A")
    expect ann.post("/routes", route("Long", List.filled(1_000, waypoint))).int_at("legs.size")
      == 999
    expect ann.post("/routes", route("Long", List.filled(1_001, waypoint))).status() == 400
  })
}

test "a sailor who makes thousands of changes at once has to wait, but can still read and sign out" {
  set_time_limit(120s)
  with_server(() => {
    (ann, bo) = (sign_up("ann"), sign_up("bo"))
    began = Clock.now()
    var allowed = 0
    while allowed < 3_000 and ann.delete("/routes/1").status() == 404 { allowed += 1 }

    // The requests take time, and one more change is allowed every 3.6 s.
    expect 2_000 <= allowed <= 2_000 + (Clock.now() - began).ms() / 3_600
    expect ann.post("/waypoints", entry("A")).status() == 429
    expect ann.post("/routes", route("A", [])).status() == 429
    expect ann.put(passage_path, passage(1)).status() == 429
    expect ann.delete(passage_path).status() == 429
    expect merge(ann).status() == 429
    expect bo.post("/waypoints", entry("A")).status() == 201
    expect ann.get("/routes").status() == 200
    wait(4s)
    expect ann.post("/waypoints", entry("A")).status() == 201
    expect ann.delete("/sessions/current").status() == 204
  })
}

test "a merge counts as one change, however many routes it changes" {
  set_time_limit(120s)
  with_server(() => {
    ann = ann_with_duplicate()
    _ = add_route(ann, "Race", [lizard_pt_id])
    for _ in 0..3_000 {
      if ann.delete("/routes/9").status() == 429 { break }
    }

    wait(3_600ms)
    expect merge(ann).json_at("route_ids") == "[1,3]"
    expect merge(ann).status() == 429
  })
}

// Returns the bytes of all the replies that the database is keeping for retries.
fn kept_for_retries() -> Int {
  sizes = test_db.rows("select coalesce(sum(octet_length(response)), 0) from acted_once")
  sizes[0][0]?.to_int() else panic("a sum is a number")
}

// With the limit on changes, this comes to about 200 MB a day for one sailor.
const max_kept_per_change = 8_500

test "saving a long route doesn't leave its whole plan in the database" {
  with_server(() => {
    ann = sign_up("ann")
    ids = List.filled(1_000, add_waypoint(ann, "🧭".repeat(100)))
    expect ann.with_header("idempotency-key", "k").post("/routes", route("Long", ids)).status()
      == 201
    expect kept_for_retries() <= max_kept_per_change
  })
}

test "a passage can override all 999 legs, and its retry is already done, with little kept for it" {
  with_server(() => {
    ann = ann_with_route()
    _ = ann.put("/routes/1", route("Long", List.filled_by(1_000, at => at % 3 + 1)))
    body =
      passage(2, List.filled_by(999, at => tide.replace(`"leg":2`, "\"leg\":{at + 1}")).join(","))
    retry = ann.with_header("idempotency-key", "k")
    expect retry.put(passage_path, body).int_at("overrides.size") == 999
    expect kept_for_retries() <= max_kept_per_change
    expect refusal_of(retry.put(passage_path, body)) == (409, "already_done")
    expect version_of_west(ann) == 3
    expect ann.put(passage_path, passage(3) + " ".repeat(262_144)).status() == 413
  })
}

test "a retry of a new route shows it as it now is, and doesn't bring it back once it's deleted" {
  with_server(() => {
    ann = sign_up("ann")
    retry = ann.with_header("idempotency-key", "k")
    body = route("Draft", [add_waypoint(ann, "A")])
    _ = simulate(only: [:lost_reply], () => retry.post("/routes", body))
    id = retry.post("/routes", body).int_at("id")
    expect ann.get("/routes").int_at("items.size") == 1

    renamed = ann.put("/routes/{id}", route("Final", []))
    expect retry.post("/routes", body).body == renamed.body
    expect ann.delete("/routes/{id}").status() == 204
    expect retry.post("/routes", body).text_at("code") == "already_done"
    expect ann.get("/routes").int_at("items.size") == 0
  })
}

type StopCount = Int where 0 <= it <= 1_000
type NameLength = Int where 1 <= it <= 100

test "a change of any size keeps little for its retry, and the retry saves nothing more" (
  stop_count: StopCount,
  name_length: NameLength,
) {
  set_time_limit(120s)
  name = "🧭".repeat(name_length)
  with_server(() => {
    ann = sign_up("ann")
    set_up_changes(ann)
    for change in Change.all {
      device = ann.with_header("idempotency-key", change.name)
      (kept, version) = (kept_for_retries(), version_of_west(ann))
      first = change.send_from(device, name, List.filled(stop_count, 1), version)
      expect first.status() == change.success
      expect kept_for_retries() - kept <= max_kept_per_change

      saved = saved_rows()
      retry = change.send_from(device, name, List.filled(stop_count, 1), version)
      expect saved_rows() == saved

      // Only the reply has a new row's id, so that's always given again.
      if change.method == "POST" or first.body.size <= 8_000 {
        expect (retry.status(), retry.body) == (first.status(), first.body)
      } else {
        expect retry.body == first.body or retry.text_at("code") == "already_done"
      }
    }
  })
}

// ## Races between two copies of the server

test "whenever a retry overlaps its first try on another copy, both get the one save's reply" {
  set_time_limit(120s)
  with_server(() => {
    (phone, _) = devices_on_two_copies()
    set_up_changes(phone)
    for lag in 0..=max_lag {
      retry = phone.with_header("idempotency-key", "k{lag}")
      body = based_on(lag + 2, route("{lag}", [2, 1]))
      (first, second) = staggered(
        lag,
        () => retry.put("/routes/1", body),
        () => retry.with_port(second_port).put("/routes/1", body),
      )
      expect (first.status(), second.status()) == (200, 200)
      expect second.body == first.body and first.int_at("version") == lag + 3
    }
  })
}

// ## A stranger's merges

test "only a passage can have over 64 KiB" {
  with_server(() => {
    ann = ann_with_route()
    for (path, body) in [("/waypoints", entry("A")), ("/sessions", credentials("ann"))] {
      expect ann.post(path, body.pad_end(65_536)).status() == 201
      expect ann.post(path, body.pad_end(65_537)).status() == 413
    }

    expect ann.put(passage_path, passage(1).pad_end(262_144)).status() == 200
  })
}

// ## Access

fn set_up_sailor(name: Str) -> Customer {
  (old_tablet, lost_tablet) = (sign_up(name), sign_in_on_tablet(name))
  (tablet, phone) = (sign_in_on_tablet(name), sign_in(name))
  expect phone.delete("/sessions/{session_id(lost_tablet)}").status() == 204
  for port in ["home", "away"] { _ = add_waypoint(phone, "{name}'s {port}") }
  _ = phone.put("/waypoints/{add_waypoint(phone, name)}", entry("{name}'s anchorage"))
  _ = phone.get("/waypoints?after={phone.get("/waypoints?limit=1").text_at("next")}")
  ports = [add_waypoint(phone, "{name}'s start"), add_waypoint(phone, "{name}'s end", "49 40 N")]
  cruise = add_route(phone, "{name}'s cruise", ports + [ports[0]])
  _ = phone.put("/routes/{cruise}/passage", passage(1, tide))
  _ = merge(phone, add_waypoint(phone, "{name}'s second start"), ports[0])
  race = add_route(phone, name, [])
  _ = phone.put("/routes/{race}", route("{name}'s race", ports))
  _ = phone.put("/routes/{race}", based_on(2, route("{name}'s race", ports)))
  _ = phone.get("/routes?after={phone.get("/routes?limit=1").text_at("next")}")
  Customer {
    people: [phone, tablet],
    leavers: [(old_tablet, phone.new_request("DELETE", "/sessions/{session_id(old_tablet)}", ""))],
  }
}

// This finds each route by itself, including any that's added later. It fails if one sailor can see
// or change another's data, or if a tablet can once it's been signed out.
test "each route keeps sailors apart" {
  set_time_limit(5m)
  access_test.run(with_server, set_up_sailor)
}

// Ids are counted across all sailors, so both worlds have as many rows (see NOTES.md).
test "no reply to another sailor depends on what I've saved" {
  set_time_limit(5m)
  two_worlds.run(with_server, worlds => {
    (ann, bo) = (sign_up("ann"), sign_up("bo"))
    _ = add_route(bo, "Home", [add_waypoint(bo, "Plymouth")])
    _ = worlds.secretly_either(
      owner: ann,
      outsiders: [bo, anonymous()],
      () => {
        ports = [add_waypoint(ann, "Plymouth"), add_waypoint(ann, "Wreck", "49 40 N", "1 37 W")]
        _ = ann.post("/routes", route("Home", ports))
        ann.put("/routes/2/passage", passage(1, waits.on([(1, 10)])))
      },
      () => {
        for name in ["Reef", "Cove"] { _ = add_waypoint(ann, name, "33 51 S", "151 12 E") }
        ann.post("/routes", route("Draft", []))
      },
    )

    // These would tell Bo whether Ann's route uses her waypoint, if they got that far.
    _ = bo.delete("/waypoints/2")
    _ = bo.post("/routes", route("Home", [1, 2]))
    _ = bo.put("/routes/2", route("Home", [1]))

    // These would tell him whether her waypoints are near his.
    for (duplicate, kept) in [(1, 2), (2, 1), (2, 3)] { _ = merge(bo, duplicate, kept) }

    // And these whether her route has a passage.
    _ = bo.get("/routes/2/passage")
    _ = bo.put("/routes/2/passage", passage(1, waits.on([(1, 10)])))
    _ = bo.delete("/routes/2/passage")
    worlds.also_get(["/waypoints?limit=1", "/routes?limit=1"])
  })
}

test "another sailor can't tell that I've added a waypoint, a route or a tablet, except by a new id" {
  set_time_limit(5m)
  (path, body) = each(
    ("/waypoints", entry("Wreck")),
    ("/routes", route("Cruise", [2])),
    ("/sessions", credentials("ann")),
  )
  shows_count: List<Str> = match path {
    "/waypoints" => ["POST /waypoints"]
    "/routes" => ["POST /routes"]
    else => []
  }

  two_worlds.run(with_server, worlds => {
    (ann, bo) = (sign_up("ann"), sign_up("bo"))
    _ = add_route(bo, "Home", [add_waypoint(bo, "Plymouth")])
    _ = add_waypoint(ann, "Cherbourg")
    _ = worlds.secretly(owner: ann, outsiders: [bo, anonymous()], () => ann.post(path, body))
    for id in [2, 3] {
      _ = bo.delete("/waypoints/{id}")
      _ = merge(bo, id, 1)
      _ = merge(bo, 1, id)
    }

    worlds.also_get(["/waypoints?limit=1", "/routes?limit=1"])
  }, except: shows_count)
}

test "no sequence of requests gets a 500" (seed: request_search.Seed) {
  set_time_limit(5m)
  request_search.run(with_server, seed, set_up_sailor)
}
