// Sending a change again, with the same Idempotency-Key.
import server/scenarios { Reply }
import server/test_db
import /src/main { with_server }
import ./helpers/changes { Change, set_up_changes }
import ./helpers/requests {
  add_route, add_waypoint, based_on, entry, passage, passage_path, refusal_of, route, stops, tide,
}
import ./helpers/sailors { devices_on_two_copies, sign_up }
import ./helpers/server { max_lag, saved_rows, second_port, staggered }
import ./helpers/west_country {
  ann_with_duplicate, ann_with_route, ann_with_waypoints, direct_stops, lizard_id, lizard_pt_id,
  merge, newlyn_id, plymouth_id, version_of_west,
}

with main

test "a retry doesn't save a waypoint twice, even if a reply is lost" {
  with_server(() => {
    ann = sign_up("ann").with_header("idempotency-key", "k")
    _ = simulate(only: [:lost_reply], () => ann.post("/waypoints", entry("Plymouth")))
    expect ann.post("/waypoints", entry("Plymouth")).status() == 201
    expect ann.get("/waypoints").int_at("items.size") == 1
  })
}

test "a key is free after a refusal, and then is for one request of one sailor" {
  with_server(() => {
    (ann, bo) = (ann_with_waypoints(), sign_up("bo"))
    (retry, ids) = (ann.with_header("idempotency-key", "k"), [plymouth_id, lizard_id])
    expect refusal_of(retry.post("/routes", route("West", [plymouth_id, 99])))
      == (400, "unknown_waypoint")
    first = retry.post("/routes", route("West", ids))
    expect first.status() == 201 and stops(first) == ids
    expect refusal_of(retry.post("/routes", route("East", ids))) == (409, "key_reused")

    again = retry.post("/routes", route("West", ids))
    expect (again.status(), again.body) == (201, first.body)
    expect ann.get("/routes").int_at("items.size") == 1

    mark = add_waypoint(bo, "Mark")
    his = bo.with_header("idempotency-key", "k").post("/routes", route("North", [mark]))
    expect (his.status(), his.text_at("name")) == (201, "North") and stops(his) == [mark]
  })
}

test "a retry of a new route shows it as it now is, and doesn't bring it back once it's deleted" {
  with_server(() => {
    ann = sign_up("ann")
    retry = ann.with_header("idempotency-key", "k")
    body = route("Draft", [add_waypoint(ann, "A")])
    _ = simulate(only: [:lost_reply], () => retry.post("/routes", body))
    id = retry.post("/routes", body).int_at("id")
    expect ann.get("/routes").int_at("items.size") == 1

    renamed = ann.put("/routes/{id}", route("Final", []))
    expect retry.post("/routes", body).body == renamed.body
    expect ann.delete("/routes/{id}").status() == 204
    expect retry.post("/routes", body).text_at("code") == "already_done"
    expect ann.get("/routes").int_at("items.size") == 0
  })
}

test "a retry isn't made out of date by its first try, even if that one's reply was lost" {
  (path, body) = each(
    ("/routes/1", based_on(1, route("West", [plymouth_id, lizard_id, newlyn_id]))),
    ("/waypoints/1", based_on(1, entry("Plymouth"))),
  )
  with_server(() => {
    retry = ann_with_route(direct_stops).with_header("idempotency-key", "k")
    _ = simulate(only: [:lost_reply], () => retry.put(path, body))
    for _ in 0..2 {
      reply = retry.put(path, body)
      expect (reply.status(), reply.int_at("version")) == (200, 2)
    }

    expect retry.get(path).int_at("version") == 2
  })
}

test "whenever a retry overlaps its first try on another copy, both get the one save's reply" {
  set_time_limit(120s)
  with_server(() => {
    (phone, _) = devices_on_two_copies()
    set_up_changes(phone)
    for lag in 0..=max_lag {
      retry = phone.with_header("idempotency-key", "k{lag}")
      body = based_on(lag + 2, route("{lag}", [2, 1]))
      (first, second) = staggered(
        lag,
        () => retry.put("/routes/1", body),
        () => retry.with_port(second_port).put("/routes/1", body),
      )
      expect (first.status(), second.status()) == (200, 200)
      expect second.body == first.body and first.int_at("version") == lag + 3
    }
  })
}

// ## Once something in the reply has been deleted

test "a retry of a passage gets the first reply, until the passage or its route is deleted" {
  deleted = each(passage_path, "/routes/1")
  with_server(() => {
    ann = ann_with_route()
    retry = ann.with_header("idempotency-key", "k")
    _ = simulate(only: [:lost_reply], () => retry.put(passage_path, passage(1)))
    first = retry.put(passage_path, passage(1))
    expect (first.status(), first.int_at("version"), version_of_west(ann)) == (200, 2, 2)

    expect ann.put(passage_path, passage(2, speed: "6")).status() == 200
    expect retry.put(passage_path, passage(1)).body == first.body
    expect ann.delete(deleted).status() == 204
    expect refusal_of(retry.put(passage_path, passage(1))) == (409, "already_done")
    expect test_db.rows("select * from passage").is_empty()
  })
}

test "a retry of a passage is already done once one of its waypoints is merged away or deleted" {
  is_merged = each(true, false)
  with_server(() => {
    ann = ann_with_duplicate()
    retry = ann.with_header("idempotency-key", "k")
    first = retry.put(passage_path, passage(1))
    expect first.status() == 200 and retry.put(passage_path, passage(1)).body == first.body
    if is_merged {
      expect merge(ann).status() == 200
    } else {
      expect ann.put("/routes/1", route("West", [plymouth_id, newlyn_id])).status() == 200
      expect ann.delete("/waypoints/{lizard_pt_id}").status() == 204
    }

    again = retry.put(passage_path, passage(1))
    expect again.status() == 409 and again.text_at("code") == "already_done"
    expect ann.get(passage_path).int_at("version") == 3
  })
}

test "a retry of a passage still gets the first reply once a waypoint that it doesn't use is deleted" {
  with_server(() => {
    ann = ann_with_duplicate()
    retry = ann.with_header("idempotency-key", "k")
    first = retry.put(passage_path, passage(1))
    for path in ["/routes/2", "/waypoints/{lizard_id}"] { expect ann.delete(path).status() == 204 }
    expect retry.put(passage_path, passage(1)).body == first.body
  })
}

test "a retry of a merge gets the first reply, until one of its routes is deleted" {
  with_server(() => {
    ann = ann_with_duplicate()
    retry = ann.with_header("idempotency-key", "k")
    _ = simulate(only: [:lost_reply], () => merge(retry))
    for _ in 0..2 {
      reply = merge(retry)
      expect (reply.status(), reply.json_at("route_ids"), version_of_west(ann)) == (200, "[1]", 2)
    }

    expect merge(ann).status() == 404
    expect ann.delete("/routes/1").status() == 204
    expect refusal_of(merge(retry)) == (409, "already_done")
  })
}

// Whether a reply has this waypoint in it, or a leg from or to it. No route has so high an id.
fn shows_waypoint(reply: Reply, id: Int) -> Bool { reply.body.contains("id\":{id},") }

test "whatever was saved, its retry is already done just if its reply has the deleted waypoint" {
  set_time_limit(120s)
  (stop_count, gone) = (each(0..=3), each(11..=14))
  ids = List.filled_by(stop_count, at => 11 + at)
  with_server(() => {
    ann = sign_up("ann")
    for _ in 1..=14 { _ = add_waypoint(ann, "Mark") }
    _ = add_route(ann, "Trip", [])
    saves = [
      ("POST", "/routes", route("Other", ids)),
      ("PUT", "/waypoints/14", entry("Moved")),
      ("PUT", "/routes/1", route("Trip", ids)),
      ("PUT", passage_path, passage(2)),
      ("POST", "/waypoints/2/merge", `{"into":14}`),
    ]
    calls = saves.map(
      ((method, path, body)) => (ann.with_header("idempotency-key", path), method, path, body)
    )
    firsts = calls.map(((retry, method, path, body)) => retry.call(method, path, body))
    expect firsts.all(first => first.status() is 200 | 201) and merge(ann, gone, 1).status() == 200

    before = saved_rows()
    for at, (retry, method, path, body) in calls {
      again = retry.call(method, path, body)
      expect not shows_waypoint(again, gone) and saved_rows() == before
      if path == "/routes" {
        expect again.body == ann.get("/routes/2").body
      } else if shows_waypoint(firsts[at], gone) {
        expect refusal_of(again) == (409, "already_done")
      } else {
        expect again.body == firsts[at].body
      }
    }
  })
}

// ## How much is kept

// Returns the bytes of all the replies that the database is keeping for retries.
fn kept_for_retries() -> Int {
  sizes = test_db.rows("select coalesce(sum(octet_length(response)), 0) from acted_once")
  sizes[0][0]?.to_int() else panic("a sum is a number")
}

// With the limit on changes, this comes to about 200 MB a day for one sailor.
const max_kept_per_change = 8_500

test "saving a long route doesn't leave its whole plan in the database" {
  with_server(() => {
    ann = sign_up("ann")
    ids = List.filled(1_000, add_waypoint(ann, "🧭".repeat(100)))
    expect ann.with_header("idempotency-key", "k").post("/routes", route("Long", ids)).status()
      == 201
    expect kept_for_retries() <= max_kept_per_change
  })
}

test "a retry of a route that's too long to keep is already done, and not out of date" {
  with_server(() => {
    retry = ann_with_route(direct_stops).with_header("idempotency-key", "k")
    body = based_on(1, route("West", List.filled(1_000, plymouth_id)))
    expect retry.put("/routes/1", body).status() == 200
    expect retry.put("/routes/1", body).text_at("code") == "already_done"
    expect retry.get("/routes/1").int_at("version") == 2
  })
}

test "a passage can override all 999 legs, and its retry is already done, with little kept for it" {
  with_server(() => {
    ann = ann_with_route()
    _ = ann.put("/routes/1", route("Long", List.filled_by(1_000, at => at % 3 + 1)))
    body =
      passage(2, List.filled_by(999, at => tide.replace(`"leg":2`, "\"leg\":{at + 1}")).join(","))
    retry = ann.with_header("idempotency-key", "k")
    expect retry.put(passage_path, body).int_at("overrides.size") == 999
    expect kept_for_retries() <= max_kept_per_change
    expect refusal_of(retry.put(passage_path, body)) == (409, "already_done")
    expect version_of_west(ann) == 3
    expect ann.put(passage_path, passage(3) + " ".repeat(262_144)).status() == 413
  })
}

type StopCount = Int where 0 <= it <= 1_000
type NameLength = Int where 1 <= it <= 100

test "a change of any size keeps little for its retry, and the retry saves nothing more" (
  stop_count: StopCount,
  name_length: NameLength,
) {
  set_time_limit(120s)
  name = "🧭".repeat(name_length)
  with_server(() => {
    ann = sign_up("ann")
    set_up_changes(ann)
    for change in Change.all {
      device = ann.with_header("idempotency-key", change.name)
      (kept, version) = (kept_for_retries(), version_of_west(ann))
      first = change.send_from(device, name, List.filled(stop_count, 1), version)
      expect first.status() == change.success
      expect kept_for_retries() - kept <= max_kept_per_change

      saved = saved_rows()
      retry = change.send_from(device, name, List.filled(stop_count, 1), version)
      expect saved_rows() == saved

      // Only the reply has a new row's id, so that's always given again.
      if change.method == "POST" or first.body.size <= 8_000 {
        expect (retry.status(), retry.body) == (first.status(), first.body)
      } else {
        expect retry.body == first.body or retry.text_at("code") == "already_done"
      }
    }
  })
}
