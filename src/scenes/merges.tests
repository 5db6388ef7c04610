// Merging a waypoint that was saved twice.
import json
import server/scenarios { TestClient }
import server/test_db
import /src/main { with_server }
import ./helpers/requests {
  Minutes, add_route, add_waypoint, based_on, courses_and_distances, entry, expect_ambiguous,
  numbered, passage, passage_path, refusal_of, route, sailings, sheet_rows, stops, waits,
  waits_after_saving,
}
import ./helpers/sailors { sign_up }
import ./helpers/server { max_lag, saved_rows, send, staggered }
import ./helpers/west_country {
  ann_with_duplicate, lizard_id, lizard_pt_id, merge, newlyn_id, passage_on_two_copies, plymouth_id,
  version_of_west, west_stops,
}

with main

test "a merge moves a route's stop to the kept waypoint, and leaves the rest as they were" {
  with_server(() => {
    ann = ann_with_duplicate()
    others = [plymouth_id, lizard_id, newlyn_id].map(id => ann.get("/waypoints/{id}").body)
    home = ann.get("/routes/2").body
    expect courses_and_distances(ann.get("/routes/1")) == ["237.57 47.965", "312.80 17.236"]

    merged = merge(ann)
    expect (merged.status(), merged.body) == (200, `{"route_ids":[1]}`)
    west = ann.get("/routes/1")
    expect stops(west) == [plymouth_id, lizard_id, newlyn_id] and west.int_at("version") == 2
    expect courses_and_distances(west) == ["237.10 47.913", "312.95 17.630"]
    expect sheet_rows(ann.get("/routes/1/legs.csv"))[2].starts_with("2|Lizard|49°54.0000'N|")
    expect refusal_of(ann.get(passage_path)) == (404, "no_passage")

    expect ann.get("/waypoints/{lizard_pt_id}").status() == 404
    expect ann.get("/waypoints").json_at("items") == "[{others.join(",")}]"
    expect ann.get("/routes/2").body == home and ann.get("/routes/2").int_at("version") == 1
    expect refusal_of(ann.put("/routes/1", based_on(1, route("West", [])))) == (409, "out_of_date")
  })
}

test "a merge changes each route once, and drops no stop even if a leg then goes nowhere" {
  with_server(() => {
    ann = ann_with_duplicate()
    race = add_route(ann, "Race", [lizard_pt_id, newlyn_id, lizard_pt_id])
    inshore = add_route(ann, "Inshore", [plymouth_id, lizard_pt_id, lizard_id, newlyn_id])
    expect merge(ann).json_at("route_ids") == "[1,{race},{inshore}]"
    for id in [1, race, inshore] { expect ann.get("/routes/{id}").int_at("version") == 2 }
    expect stops(ann.get("/routes/{race}")) == [lizard_id, newlyn_id, lizard_id]
    plan = ann.get("/routes/{inshore}")
    expect stops(plan) == [plymouth_id, lizard_id, lizard_id, newlyn_id]
    expect courses_and_distances(plan)[1] == "null 0.000"
  })
}

test "waypoints can be merged if they're shown as a mile apart, even across the antimeridian" {
  with_server(() => {
    ann = ann_with_duplicate()
    far = add_waypoint(ann, "Far", "49 55.0 N", "5 12.0 W")
    expect refusal_of(merge(ann, far)) == (409, "too_far_apart")
    expect ann.put("/waypoints/{far}", entry("Far", "49 54.999 N", "5 12.0 W")).status() == 200
    merged = merge(ann, far)
    expect (merged.status(), merged.json_at("route_ids")) == (200, "[]")
    expect ann.get("/waypoints/{far}").status() == 404

    // This is 1.0004 NM away, which is shown as 1.000.
    expect merge(ann, add_waypoint(ann, "Far", "49 54.9995 N", "5 12.0 W")).status() == 200

    east = add_waypoint(ann, "East", "17 00 S", "179 59.8 E")
    expect merge(ann, east, add_waypoint(ann, "West", "17 00 S", "179 59.8 W")).status() == 200
  })
}

test "a merge's refusals come in order, and change nothing" {
  with_server(() => {
    ann = ann_with_duplicate()
    before = saved_rows()
    faulty = [`"Lizard"`, `"2"`, "2.5", "null", "true", "[2]", "9223372036854775808"]
    for body in faulty.map(into => "\{\"into\":{into}}") + ["\{}"] {
      for id in [lizard_pt_id, 99] {
        reply = ann.post("/waypoints/{id}/merge", body)
        expect (reply.status(), reply.text_at("field")) == (400, "into")
      }
    }

    for into in [99, 98, lizard_id] { expect merge(ann, 99, into).status() == 404 }
    for (into, code) in [
      (99, "unknown_waypoint"),
      (0, "unknown_waypoint"),
      (Int.min_value(), "unknown_waypoint"),
      (lizard_pt_id, "same_waypoint"),
    ] {
      reply = merge(ann, into: into)
      expect refusal_of(reply) == (400, code) and reply.text_at("field") == "into"
    }

    expect refusal_of(merge(ann, into: newlyn_id)) == (409, "too_far_apart")
    expect saved_rows() == before
  })
}

test "a merge takes another sailor's waypoint for one that doesn't exist" {
  with_server(() => {
    (ann, bo) = (ann_with_duplicate(), sign_up("bo"))
    his = add_waypoint(bo, "Lizard", "49 54.0 N", "5 12.0 W")
    before = saved_rows()
    into_his = merge(ann, into: his)
    expect refusal_of(into_his) == (400, "unknown_waypoint")
    expect into_his.body == merge(ann, into: 99).body

    of_hers = merge(bo, into: his)
    expect of_hers.status() == 404 and of_hers.body == merge(bo, 99, his).body
    expect saved_rows() == before
  })
}

// ## Passages and their overrides

test "a merge keeps a passage and its overrides, and works it out from the new stops" {
  with_server(() => {
    ann = ann_with_duplicate()
    before =
      ann.put(passage_path, passage(1, `{"leg":2,"set":45,"drift_kn":1.5,"wait_minutes":30}`))
    expect before.text_at("arrive") == "2027-06-12T19:45:09+01:00"
    expect merge(ann).status() == 200

    after = ann.get(passage_path)
    expect after.int_at("version") == 3
    for field in ["depart", "speed_kn", "variation", "overrides"] {
      expect after.json_at(field) == before.json_at(field)
    }

    expect sailings(after)[1] == "295.50 298.00 4.72 16:04:57 19:49:04 null"
  })
}

test "legs that a merge makes alike keep their own overrides, which follow them from then on" {
  with_server(() => {
    ann = ann_with_duplicate()
    (plymouth, lizard, point) = (plymouth_id, lizard_id, lizard_pt_id)
    id = add_route(ann, "Laps", [plymouth, point, plymouth, lizard, point, lizard, plymouth, point])
    given = [(1, 10), (3, 30), (4, 40), (5, 50), (6, 60), (7, 70)]
    expect ann.put("/routes/{id}/passage", passage(1, waits.on(given))).status() == 200
    expect merge(ann).status() == 200
    expect waits.shown_in(ann.get("/routes/{id}/passage")) == given

    fewer: List<Int> = [newlyn_id, plymouth, lizard, plymouth, lizard, lizard]
    expect_ambiguous(ann.put("/routes/{id}", route("Laps", fewer)), 1)
    expect waits_after_saving(ann, id, fewer + [lizard, plymouth, lizard])
      == given.map(((leg, minutes)) => (leg + 1, minutes))
  })
}

test "a merge doesn't bring back an override that an old copy of the server only hid" {
  stop = each(lizard_id, lizard_pt_id)
  with_server(() => {
    ann = ann_with_duplicate()
    _ = ann.put(passage_path, passage(1, waits.on([(2, 20)])))
    _ = send("""
      insert into leg_override (sailor_id, route_id, from_id, to_id, repeat, wait_minutes)
      select sailor_id, route_id, {stop}, {newlyn_id}, 1, 99 from passage
      union all select sailor_id, route_id, {plymouth_id}, {lizard_id}, 0, 99 from passage
      """)
    expect merge(ann).status() == 200
    expect waits.shown_in(ann.get(passage_path)) == [(2, 20)]
    expect test_db.rows("select * from leg_override").size == 1
  })
}

// Lizard and Lizard Pt are picked from four waypoints, so their legs often become alike.
type WestCountryId = Int where 1 <= it <= 4
type Calls = List<(WestCountryId, Minutes?)> where it.size <= 9
type Cruises = List<Calls> where it.size <= 3

// Each call is a stop, and the wait on the leg that leaves it. Returns the route's path.
fn add_cruise(ann: TestClient, calls: Calls) -> Text {
  path = "/routes/{add_route(ann, "Cruise", calls.map(call => Int(call.0)))}"
  given = numbered(calls.map(call => call.1)).filter(((leg, _)) => leg < calls.size)
  expect ann.put("{path}/passage", passage(1, waits.on(given))).status() == 200
  path
}

test "a merged route and its passage are just as if they'd been typed with the kept waypoint" (
  generated: Cruises,
  is_reversed: Bool,
) {
  set_time_limit(120s)
  (duplicate, kept): (WestCountryId, WestCountryId) = if is_reversed { (2, 4) } else { (4, 2) }
  cruises = generated + [[(1, 1), (2, 2), (3, none)], [(1, 3), (4, 4), (3, none)]]
  with_server(() => {
    ann = ann_with_duplicate()
    paths = cruises.map(calls => add_cruise(ann, calls))
    retyped = cruises.map(calls => {
      add_cruise(ann, calls.map(((id, wait)) => (if id == duplicate { kept } else { id }, wait)))
    })

    expected = retyped.map(path => ann.get("{path}/passage").body)
    merged = merge(ann, duplicate, kept)

    var route_ids: List<Int> = [if is_reversed { 2 } else { 1 }]
    for at, calls in cruises {
      is_used = calls.any(call => call.0 == duplicate)
      plan = ann.get(paths[at])
      if is_used { route_ids.push(plan.int_at("id")) }
      expect stops(plan) == stops(ann.get(retyped[at]))
      expect ann.get("{retyped[at]}/passage").body == expected[at]
      expect ann.get("{paths[at]}/passage").body
        == if is_used { expected[at].replace(`"version":2`, `"version":3`) } else { expected[at] }
    }

    expect merged.json_at("route_ids") == json.encode(route_ids)
  })
}

// ## Merges that race or fail

// Adds two waypoints at one place and a route that stops at each, and returns their three ids. Its
// passage waits 10 minutes before the duplicate and 30 before the other, and gives it version 2.
fn add_twins(ann: TestClient) -> (Int, Int, Int) {
  (duplicate, kept) = (add_waypoint(ann, "Duplicate"), add_waypoint(ann, "Kept"))
  id = add_route(ann, "Trip", [plymouth_id, duplicate, plymouth_id, kept])
  expect ann.put("/routes/{id}/passage", passage(1, waits.on([(1, 10), (3, 30)]))).status() == 200
  (duplicate, kept, id)
}

test "whenever a duplicate is put in a route as it's merged, that route is merged too or is refused" {
  set_time_limit(120s)
  with_server(() => {
    (phone, tablet) = passage_on_two_copies()
    var statuses = Set<Int>()
    for lag in -max_lag..=max_lag {
      (duplicate, kept) = (add_waypoint(phone, "Duplicate"), add_waypoint(phone, "Kept"))
      id = add_route(phone, "Draft", [])
      (merged, put) = staggered(
        lag,
        () => merge(phone, duplicate, kept),
        () => tablet.put("/routes/{id}", route("Trip", [duplicate])),
      )
      is_saved = put.status() == 200
      expect merged.json_at("route_ids") == if is_saved { "[{id}]" } else { "[]" }
      expect stops(phone.get("/routes/{id}")) == if is_saved { [kept] } else { [] }
      statuses.add(put.status())
    }

    expect statuses == Set.of([200, 400])
  })
}

test "whenever a passage is saved as a merge changes its route, each wait is on its own leg" {
  set_time_limit(120s)
  with_server(() => {
    (phone, tablet) = passage_on_two_copies()
    var statuses = Set<Int>()
    for lag in -max_lag..=max_lag {
      (duplicate, kept, id) = add_twins(phone)
      path = "/routes/{id}/passage"
      (merged, saved) = staggered(
        lag,
        () => merge(phone, duplicate, kept),
        () => tablet.put(path, passage(2, waits.on([(2, 20), (3, 40)]))),
      )
      after = phone.get(path)
      expect merged.status() == 200 and after.int_at("legs.0.to_id") == kept
      expect (after.int_at("version"), waits.shown_in(after))
        == if saved.status() == 200 { (4, [(2, 20), (3, 40)]) } else { (3, [(1, 10), (3, 30)]) }
      statuses.add(saved.status())
    }

    expect statuses == Set.of([200, 409])
  })
}

test "whenever two waypoints are merged into each other at once, one is kept" {
  set_time_limit(120s)
  with_server(() => {
    (phone, tablet) = passage_on_two_copies()
    var phone_won = Set<Bool>()
    for lag in -max_lag..=max_lag {
      (a, b, id) = add_twins(phone)
      (first, second) = staggered(lag, () => merge(phone, a, b), () => merge(tablet, b, a))
      won = first.status() == 200
      (saved, refused, kept) = if won { (first, second, b) } else { (second, first, a) }
      expect saved.json_at("route_ids") == "[{id}]"
      expect refusal_of(refused) == (400, "unknown_waypoint")
      expect stops(phone.get("/routes/{id}")) == [plymouth_id, kept, plymouth_id, kept]
      expect waits.shown_in(phone.get("/routes/{id}/passage")) == [(1, 10), (3, 30)]
      phone_won.add(won)
    }

    expect phone_won.size == 2
  })
}

test "whenever the kept waypoint is deleted as it's merged into, only one of the two happens" {
  set_time_limit(120s)
  with_server(() => {
    (phone, tablet) = passage_on_two_copies()
    var outcomes = Set<(Text, Int)>()
    for lag in -max_lag..=max_lag {
      (duplicate, kept) = (add_waypoint(phone, "Duplicate"), add_waypoint(phone, "Kept"))
      id = add_route(phone, "Trip", [duplicate])
      (merged, deleted) = staggered(
        lag,
        () => merge(phone, duplicate, kept),
        () => tablet.delete("/waypoints/{kept}"),
      )
      is_merged = merged.status() == 200
      expect stops(phone.get("/routes/{id}")) == [if is_merged { kept } else { duplicate }]
      outcomes.add((if is_merged { "merged" } else { merged.text_at("code") }, deleted.status()))
    }

    expect outcomes == Set.of([("merged", 409), ("unknown_waypoint", 204)])
  })
}

test "whatever fails in a merge, it happens in all of the routes or in none" {
  set_time_limit(120s)
  with_server(() => {
    ann = ann_with_duplicate()
    race = add_route(ann, "Race", [lizard_pt_id, newlyn_id, lizard_id])
    _ = ann.put(passage_path, passage(1, waits.on([(1, 10), (2, 20)])))
    (before, home) = (saved_rows(), ann.get("/routes/2").body)
    reply = simulate(() => merge(ann))
    if saved_rows() == before {
      expect reply.end is not :status(200)
    } else {
      expect stops(ann.get("/routes/1")) == west_stops and version_of_west(ann) == 3
      expect stops(ann.get("/routes/{race}")) == [lizard_id, newlyn_id, lizard_id]
      expect ann.get("/waypoints/{lizard_pt_id}").status() == 404
    }

    expect waits.shown_in(ann.get(passage_path)) == [(1, 10), (2, 20)]
    expect ann.get("/routes/2").body == home
  })
}
