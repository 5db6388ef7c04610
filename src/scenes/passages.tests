// Saving a passage, and its headings and times.
import server/test_db
import /src/main { with_server }
import ./helpers/requests {
  add_route, add_waypoint, based_on, courses_and_distances, entry, passage, passage_path,
  refusal_of, route, sailings, tide, waits,
}
import ./helpers/sailors { sign_in_on_tablet, sign_up }
import ./helpers/server { max_lag, restart_after, staggered }
import ./helpers/west_country {
  ann_with_route, ann_with_waypoints, lizard_id, newlyn_id, passage_on_two_copies, plymouth_id,
  version_of_west, west_stops,
}

with main

test "a passage is saved, outlasts a restart and is deleted, and each raises the route's version" {
  with_server(() => {
    ann = ann_with_route()
    sheet = ann.get("/routes/1/legs.csv").body
    expect refusal_of(ann.get(passage_path)) == (404, "no_passage")

    saved = ann.put(passage_path, passage(1))
    expect saved.status() == 200
    expect saved.body
      == [
        `{"version":2,"depart":"2027-06-12T06:00:00+01:00","speed_kn":5.00,`,
        `"variation":"002°30.0000'W","overrides":[],"legs":[`,
        `{"from_id":1,"to_id":2,"true_course":237.10,"distance_nm":47.913,`,
        `"true_heading":237.10,"magnetic_heading":239.60,"ground_speed_kn":5.00,`,
        `"depart":"2027-06-12T06:00:00+01:00","arrive":"2027-06-12T15:34:57+01:00","warning":null},`,
        `{"from_id":2,"to_id":3,"true_course":312.95,"distance_nm":17.630,`,
        `"true_heading":312.95,"magnetic_heading":315.45,"ground_speed_kn":5.00,`,
        `"depart":"2027-06-12T15:34:57+01:00","arrive":"2027-06-12T19:06:31+01:00","warning":null}],`,
        `"arrive":"2027-06-12T19:06:31+01:00"}`,
      ].join("")

    restart_after(0)
    expect ann.get(passage_path).body == saved.body
    expect version_of_west(ann) == 2 and ann.get("/routes/1/legs.csv").body == sheet

    expect ann.delete(passage_path).status() == 204 and version_of_west(ann) == 3
    expect refusal_of(ann.delete(passage_path)) == (404, "no_passage")
    expect refusal_of(ann.get(passage_path)) == (404, "no_passage")
    expect version_of_west(ann) == 3
  })
}

test "an override changes its own leg alone, and follows a waypoint that's moved" {
  with_server(() => {
    ann = ann_with_route()
    saved = ann.put(passage_path, passage(1, tide))
    expect sailings(saved)
      == ["237.10 239.60 5.00 06:00:00 15:34:57 null", "298.48 297.23 5.76 16:04:57 19:08:36 null"]
    expect saved.json_at("overrides")
      == `[{"leg":2,"speed_kn":6.00,"variation":"001°15.0000'E","wait_minutes":30,"set":45,"drift_kn":1.50}]`

    _ = ann.put("/waypoints/{newlyn_id}", entry("Newlyn", "50 06.0 N", "5 12.0 W"))
    moved = ann.get(passage_path)
    expect moved.int_at("version") == 2
    expect (moved.json_at("legs.1.true_course"), moved.json_at("legs.1.distance_nm"))
      == ("0.00", "12.012")
    expect sailings(moved)[1] == "349.82 348.57 6.97 16:04:57 17:48:21 null"
  })
}

test "a save replaces every override, and they're shown in leg order with what was given" {
  with_server(() => {
    ann = ann_with_route()
    _ = ann.put(passage_path, passage(1, tide))
    saved =
      ann.put(passage_path, passage(2, `{"leg":2,"wait_minutes":0},{"leg":1,"speed_kn":null}`))
    expect saved.json_at("overrides") == `[{"leg":1},{"leg":2,"wait_minutes":0}]`
    expect ann.put(passage_path, passage(3)).json_at("overrides") == "[]"

    _ = ann.put(passage_path, passage(4, tide))
    expect ann.delete(passage_path).status() == 204
    expect test_db.rows("select * from leg_override").is_empty()
  })
}

test "a stream that's too strong is saved and warned of, and a strong fair one is used" {
  with_server(() => {
    ann = ann_with_route()
    for at, stream in [`{"leg":1,"set":57,"drift_kn":5}`, `{"leg":1,"set":147,"drift_kn":6}`] {
      stopped = ann.put(passage_path, passage(at + 1, stream))
      expect (stopped.status(), stopped.json_at("arrive")) == (200, "null")
      expect sailings(stopped)
        == ["null null null 06:00:00 null stream_too_strong", "312.95 315.45 5.00 null null null"]
    }

    expect sailings(ann.put(passage_path, passage(3, `{"leg":1,"set":250,"drift_kn":6}`)))
      == ["221.56 224.06 10.67 06:00:00 10:29:26 null", "312.95 315.45 5.00 10:29:26 14:01:00 null"]
  })
}

test "a leg that's shown as 0.000 NM but has a course is steered like any other" {
  with_server(() => {
    ann = ann_with_waypoints()
    id = add_route(ann, "Nudge", [
      plymouth_id,
      add_waypoint(ann, "Near", "50 20.0001 N", "4 09.5 W"),
    ])
    expect courses_and_distances(ann.get("/routes/{id}")) == ["0.00 0.000"]

    across = ann.put("/routes/{id}/passage", passage(1, `{"leg":1,"set":90,"drift_kn":3}`))
    expect sailings(across) == ["323.13 325.63 4.00 06:00:00 06:00:00 null"]
    against = ann.put("/routes/{id}/passage", passage(2, `{"leg":1,"set":180,"drift_kn":5}`))
    expect sailings(against) == ["null null null 06:00:00 null stream_too_strong"]
    expect against.json_at("arrive") == "null"
  })
}

test "a passage waits at anchor, and then crosses the antimeridian and the new year" {
  with_server(() => {
    ann = sign_up("ann")
    anchorage = add_waypoint(ann, "A", "17 00 S", "179 30 E")
    onward = [
      add_waypoint(ann, "B", "17 00 S", "179 30 W"),
      add_waypoint(ann, "C", "16 00 S", "179 30 W"),
    ]
    _ = add_route(ann, "Fiji", [anchorage, anchorage, onward[0], onward[1]])
    saved = ann.put(
      passage_path,
      passage(1, `{"leg":1,"wait_minutes":60}`, "2027-12-31T22:00:00.750Z", "6", "12 30 E"),
    )
    expect saved.text_at("depart") == "2027-12-31T22:00:00Z"
    expect [1, 2].map(at => saved.json_at("legs.{at}.distance_nm")) == ["57.498", "59.754"]
    expect sailings(saved) == [
      "null null null 2027-12-31T23:00:00Z 2027-12-31T23:00:00Z null",
      "90.00 77.50 6.00 2027-12-31T23:00:00Z 2028-01-01T08:34:59Z null",
      "0.00 347.50 6.00 2028-01-01T08:34:59Z 2028-01-01T18:32:31Z null",
    ]
  })
}

test "a passage with no legs arrives as it departs, and no time is past the year 9999" {
  with_server(() => {
    ann = ann_with_route()
    empty = ann.put("/routes/{add_route(ann, "Draft", [])}/passage", passage(1))
    expect (empty.status(), empty.json_at("legs")) == (200, "[]")
    expect empty.text_at("arrive") == "2027-06-12T06:00:00+01:00"

    for at, offset in ["Z", "-11:00", "+11:00"] {
      late = ann.put(passage_path, passage(at + 1, depart: "9999-12-31T12:00:00{offset}"))
      expect sailings(late) == [
        "237.10 239.60 5.00 9999-12-31T12:00:00{offset} 9999-12-31T21:34:57{offset} null",
        "312.95 315.45 5.00 9999-12-31T21:34:57{offset} null null",
      ]
      expect late.json_at("arrive") == "null"
    }
  })
}

// ## Refusals

test "an out-of-date tablet can't put its tide on another leg, and nor can another sailor" {
  with_server(() => {
    (phone, tablet, bo) = (ann_with_route(), sign_in_on_tablet("ann"), sign_up("bo"))
    direct = route("West", [plymouth_id, newlyn_id])
    expect phone.put("/routes/1", based_on(1, direct)).status() == 200
    expect refusal_of(tablet.put(passage_path, passage(1, tide))) == (409, "out_of_date")
    for (listed, field) in [
      (tide, "overrides[0].leg"),
      (`{"leg":1},{"leg":1000}`, "overrides[1].leg"),
    ] {
      unknown = tablet.put(passage_path, passage(2, listed))
      expect refusal_of(unknown) == (400, "unknown_leg") and unknown.text_at("field") == field
    }

    expect version_of_west(phone) == 2
      and refusal_of(phone.get(passage_path)) == (404, "no_passage")

    for _ in 0..2 {
      saved = tablet.with_header("idempotency-key", "k").put(passage_path, passage(2))
      expect (saved.status(), saved.int_at("version")) == (200, 3)
    }

    expect refusal_of(phone.put("/routes/1", based_on(2, direct))) == (409, "out_of_date")
    for (method, ending, body) in [
      ("PUT", "passage", passage(3)),
      ("PUT", "passage", passage(1, tide)),
      ("GET", "passage", ""),
      ("DELETE", "passage", ""),
      ("GET", "passage.csv", ""),
    ] {
      (hers, missing) =
        (bo.call(method, "/routes/1/{ending}", body), bo.call(method, "/routes/9/{ending}", body))
      expect (hers.status(), missing.status()) == (404, 404) and hers.body == missing.body
    }

    expect phone.get(passage_path).int_at("version") == 3
    expect phone.delete("/routes/1").status() == 204
    expect phone.delete("/waypoints/{newlyn_id}").status() == 204
  })
}

test "a faulty passage is refused by its field, whatever its route and version, and isn't saved" {
  with_server(() => {
    ann = ann_with_route()
    for (body, field) in [
      (passage(none), "version"),
      (passage(1).replace(`"version":1`, `"version":null`), "version"),
      (passage(1, depart: "2027-06-12T06:00:00"), "depart"),
      (passage(1, speed: "0"), "speed_kn"),
      (passage(1, speed: "0.09"), "speed_kn"),
      (passage(1, speed: "60.01"), "speed_kn"),
      (passage(1, speed: "5.125"), "speed_kn"),
      (passage(1, speed: `"fast"`), "speed_kn"),
      (passage(7, variation: ""), "variation"),
      (passage(1, `{"wait_minutes":1}`), "overrides[0].leg"),
      (passage(1, `{"leg":0}`), "overrides[0].leg"),
      (passage(1, `{"leg":1},{"leg":1}`), "overrides[1].leg"),
      (passage(7, `{"leg":9},{"leg":2},{"leg":9}`), "overrides[2].leg"),
      (passage(1, `{"leg":1,"set":360,"drift_kn":1}`), "overrides[0].set"),
      (passage(1, `{"leg":1,"set":45.5,"drift_kn":1}`), "overrides[0].set"),
      (passage(1, `{"leg":1,"drift_kn":1}`), "overrides[0].set"),
      (passage(1, `{"leg":1,"set":45}`), "overrides[0].drift_kn"),
      (passage(1, `{"leg":1,"set":45,"drift_kn":20.01}`), "overrides[0].drift_kn"),
      (passage(1, `{"leg":1,"set":45,"drift_kn":0.125}`), "overrides[0].drift_kn"),
      (passage(1, `{"leg":1,"wait_minutes":-1}`), "overrides[0].wait_minutes"),
      (passage(1, `{"leg":1,"wait_minutes":43201}`), "overrides[0].wait_minutes"),
      (passage(1, `{"leg":1,"speed_kn":0}`), "overrides[0].speed_kn"),
      (passage(1, `{"leg":1},{"leg":2,"variation":"2 30 N"}`), "overrides[1].variation"),
    ] {
      for path in [passage_path, "/routes/9/passage"] {
        reply = ann.put(path, body)
        expect (reply.status(), reply.text_at("field")) == (400, field)
      }
    }

    for (variation, code) in [
      ("181 00 W", "bad_degrees"),
      ("2 60 W", "bad_minutes"),
      ("2 30 N", "bad_hemisphere"),
    ] {
      reply = ann.put(passage_path, passage(1, variation: variation))
      expect refusal_of(reply) == (400, code) and reply.text_at("field") == "variation"
    }

    expect refusal_of(ann.put(passage_path, passage(2))) == (409, "out_of_date")
    expect version_of_west(ann) == 1 and refusal_of(ann.get(passage_path)) == (404, "no_passage")
  })
}

test "a speed can be at either end of its range, in quotes, or padded with zeros" {
  with_server(() => {
    ann = ann_with_route()
    for (typed, shown) in [
      ("0.1", "0.10"),
      ("60", "60.00"),
      (`"5.25"`, "5.25"),
      ("5.100", "5.10"),
    ] {
      saved = ann.put(passage_path, passage(version_of_west(ann), speed: typed))
      expect saved.json_at("speed_kn") == shown
    }
  })
}

// ## Saves that race or fail

// This makes West's first leg its second.
const longer_stops: List<Int> = [newlyn_id, plymouth_id, lizard_id, newlyn_id]

test "whenever a passage is saved as its route is reordered, its wait is on the leg it was meant for" {
  set_time_limit(120s)
  names_version = each(true, false)
  with_server(() => {
    (phone, tablet) = passage_on_two_copies()
    var outcomes = Set<(Int, Int)>()
    for lag in -max_lag..=max_lag {
      _ = phone.put(passage_path, passage(version_of_west(phone)))
      opened = phone.put("/routes/1", route("West", west_stops)).int_at("version")
      longer = based_on(if names_version { opened } else { none }, route("West", longer_stops))
      (saved, reordered) = staggered(
        lag,
        () => tablet.put(passage_path, passage(opened, waits.on([(1, 10)]))),
        () => phone.put("/routes/1", longer),
      )
      outcome = (saved.status(), reordered.status())
      outcomes.add(outcome)
      expect waits.shown_in(phone.get(passage_path)) == match outcome {
        (200, 200) => [(2, 10)]
        (200, 409) => [(1, 10)]
        else => []
      }
    }

    expect outcomes == Set.of([(200, if names_version { 409 } else { 200 }), (409, 200)])
  })
}

test "whenever two devices save a passage on the same version, one is kept whole" {
  set_time_limit(120s)
  with_server(() => {
    (phone, tablet) = passage_on_two_copies()
    var phone_won = Set<Bool>()
    for lag in -max_lag..=max_lag {
      opened = version_of_west(phone)
      (first, second) = staggered(
        lag,
        () => phone.put(passage_path, passage(opened, waits.on([(1, 10)]), speed: "4")),
        () => tablet.put(passage_path, passage(opened, waits.on([(2, 20)]), speed: "7")),
      )
      won = first.status() == 200
      (saved, refused) = if won { (first, second) } else { (second, first) }
      expect refusal_of(refused) == (409, "out_of_date")
      expect waits.shown_in(saved) == [if won { (1, 10) } else { (2, 20) }]
      expect phone.get(passage_path).body == saved.body and saved.int_at("version") == opened + 1
      phone_won.add(won)
    }

    expect phone_won.size == 2
  })
}

test "whenever a passage is read as its route is reordered, it's the old one or the new one" {
  set_time_limit(120s)
  with_server(() => {
    (phone, tablet) = passage_on_two_copies()
    var saw_new = Set<Bool>()
    for lag in -max_lag..=max_lag {
      opened = phone.put("/routes/1", route("West", west_stops)).int_at("version")
      before = phone.put(passage_path, passage(opened, waits.on([(1, 10), (2, 20)])))
      (_, seen) = staggered(
        lag,
        () => phone.put("/routes/1", route("West", [lizard_id, newlyn_id])),
        () => tablet.get(passage_path),
      )
      after = phone.get(passage_path)
      expect seen.body == before.body or seen.body == after.body
      saw_new.add(seen.body == after.body)
    }

    expect saw_new.size == 2
  })
}

test "whenever a passage is saved as it or its route is deleted, nothing of it is left" {
  set_time_limit(120s)
  (ending, too_late) = each(("/passage", 409), ("", 404))
  with_server(() => {
    (phone, tablet) = passage_on_two_copies()
    var statuses = Set<Int>()
    for lag in -max_lag..=max_lag {
      path = "/routes/{add_route(phone, "Trip", west_stops)}"
      _ = phone.put("{path}/passage", passage(1))
      (saved, deleted) = staggered(
        lag,
        () => tablet.put("{path}/passage", passage(2, tide)),
        () => phone.delete("{path}{ending}"),
      )
      expect deleted.status() == 204 and phone.get("{path}/passage").status() == 404
      statuses.add(saved.status())
    }

    expect statuses == Set.of([200, too_late])
    expect test_db.rows("select * from leg_override").is_empty()
  })
}

test "whatever fails as a passage or its route is saved, the passage is the old one or the new one" {
  set_time_limit(120s)
  (path, body, new_waits): (Text, Text, List<(Int, Int)>) = each(
    (passage_path, passage(2, waits.on([(2, 30)])), [(2, 30)]),
    ("/routes/1", route("West", [lizard_id, newlyn_id]), [(1, 20)]),
  )
  with_server(() => {
    ann = ann_with_route()
    before = ann.put(passage_path, passage(1, waits.on([(1, 10), (2, 20)])))
    reply = simulate(() => ann.put(path, body))
    after = ann.get(passage_path)
    if after.body == before.body {
      expect reply.end is not :status(200)
    } else {
      expect after.int_at("version") == 3 and waits.shown_in(after) == new_waits
    }
  })
}
