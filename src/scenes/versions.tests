// A save that names a version never replaces a later one.
import sql
import server/db { Schema }
import server/test_db
import /src/database
import /src/main { with_server }
import ./helpers/changes { set_up_changes }
import ./helpers/requests { based_on, entry, passage_path, refusal_of, route, stops }
import ./helpers/sailors { devices_on_two_copies, sign_in_on_tablet, sign_up }
import ./helpers/server { max_lag, saved_rows, staggered }
import ./helpers/west_country {
  ann_with_passage, ann_with_route, ann_with_waypoints, direct_stops, lizard_id, newlyn_id,
  plymouth_id, version_of_west,
}

with main

test "renaming a route on an out-of-date tablet doesn't drop the stop that the phone added" {
  with_server(() => {
    (phone, tablet) = (ann_with_route(direct_stops), sign_in_on_tablet("ann"))
    opened = tablet.get("/routes/1")
    expect (opened.int_at("version"), opened.json_at("distance_nm")) == (1, "54.812")
    round_the_lizard = [plymouth_id, lizard_id, newlyn_id]
    added = phone.put("/routes/1", based_on(1, route("West", round_the_lizard)))
    expect (added.status(), added.int_at("version")) == (200, 2)

    renamed = route("West, Friday", [plymouth_id, newlyn_id])
    refusal = tablet.put("/routes/1", based_on(1, renamed))
    plan = phone.get("/routes/1")
    expect stops(plan) == round_the_lizard
    expect (refusal.status(), refusal.text_at("code")) == (409, "out_of_date")
    expect (plan.text_at("name"), plan.int_at("version")) == ("West", 2)
    expect plan.json_at("distance_nm") == "65.543"

    forced = tablet.put("/routes/1", renamed)
    expect (forced.status(), forced.int_at("version")) == (200, 3)
    expect forced.json_at("distance_nm") == "54.812"
  })
}

test "renaming a waypoint on an out-of-date tablet doesn't undo the phone's move" {
  with_server(() => {
    (phone, tablet) = (ann_with_route(direct_stops), sign_in_on_tablet("ann"))
    path = "/waypoints/{newlyn_id}"
    opened = tablet.get(path).int_at("version")
    expect opened == 1
    moved = phone.put(path, based_on(opened, entry("Newlyn", "50 06.2 N", "5 32.0 W")))
    renamed = entry("Newlyn harbour", "50 06.0 N", "5 32.0 W")
    stale = tablet.put(path, based_on(opened, renamed))
    expect phone.get(path).text_at("latitude") == "50°06.2000'N"
    for refusal in [stale, tablet.put(path, based_on(3, renamed))] {
      expect (refusal.status(), refusal.text_at("code")) == (409, "out_of_date")
    }

    expect (moved.status(), moved.int_at("version")) == (200, 2)
    expect phone.get(path).body == moved.body
    plan = phone.get("/routes/1")
    expect (plan.int_at("version"), plan.int_at("waypoints.1.version")) == (1, 2)
  })
}

test "a version that isn't a whole number is refused by its field, and nothing is saved" {
  with_server(() => {
    phone = ann_with_route(direct_stops)
    before = saved_rows()
    for (path, body) in [("/waypoints/1", entry("New")), ("/routes/1", route("New", []))] {
      for version in [`"two"`, `"1"`, "1.5", "true", "null", "[1]"] {
        reply = phone.put(path, body.trim_suffix("}") + `,"version":` + version + "}")
        expect (reply.status(), reply.text_at("field")) == (400, "version")
      }

      for version in [Int.min_value(), -1, Int.max_value()] {
        expect phone.put(path, based_on(version, body)).text_at("code") == "out_of_date"
      }
    }

    expect saved_rows() == before
  })
}

test "a POST can't name a version, and a faulty position is refused before one is compared" {
  with_server(() => {
    ann = ann_with_waypoints()
    for (path, body) in [("/waypoints", entry("New")), ("/routes", route("New", []))] {
      reply = ann.post(path, based_on(1, body))
      expect (reply.status(), reply.text_at("field")) == (400, "version")
    }

    mistyped = based_on(7, entry("Newlyn", "50 60 N", "5 32.0 W"))
    expect refusal_of(ann.put("/waypoints/{newlyn_id}", mistyped)) == (400, "bad_minutes")
  })
}

test "a DELETE ignores an out-of-date version" {
  with_server(() => {
    ann = ann_with_passage()
    expect version_of_west(ann) == 2
    for path in [passage_path, "/routes/1"] {
      expect ann.call("DELETE", path, `{"version": 1}`).status() == 204
      expect ann.get(path).status() == 404
    }
  })
}

test "being out of date comes after another sailor's id, and before an unknown waypoint" {
  with_server(() => {
    (phone, tablet, bo) = (ann_with_route(direct_stops), sign_in_on_tablet("ann"), sign_up("bo"))
    saved = phone.put("/routes/1", based_on(1, route("West", [plymouth_id, lizard_id])))
    expect phone.delete("/waypoints/{newlyn_id}").status() == 204
    for (version, status, code) in [(1, 409, "out_of_date"), (2, 400, "unknown_waypoint")] {
      reply = tablet.put("/routes/1", based_on(version, route("West", [plymouth_id, newlyn_id])))
      expect (reply.status(), reply.text_at("code")) == (status, code)
      expect bo.put("/routes/1", based_on(version, route("West", []))).status() == 404
    }

    expect phone.get("/routes/1").body == saved.body and saved.int_at("version") == 2
  })
}

test "what was saved before there were versions has version 1" {
  inserts: List<Sql> = [
    "insert into st_member (id, name, login_name, stamp) values ('m1', 'old', 'old', 'none')",
    "insert into waypoint (sailor_id, name, latitude, longitude) values ('m1', 'A', 0, 0)",
    "insert into route (sailor_id, name) values ('m1', 'Home')",
  ]
  test_db.run(main.main, database.Migrations.steps[..6], inserts: inserts, () => {
    expect test_db.rows("select waypoint.version, route.version from waypoint, route")
      == [[some("1"), some("1")]]
  })
}

test "whenever two devices save on the same version, one is saved and the other is told" {
  set_time_limit(120s)
  (path, from_phone, from_tablet) = each(
    ("/routes/1", route("Phone", [1, 2, 1]), route("Tablet", [2, 1])),
    ("/waypoints/1", entry("Phone", "10 00 N"), entry("Tablet", "20 00 N")),
  )
  with_server(() => {
    (phone, tablet) = devices_on_two_copies()
    set_up_changes(phone)
    var winners = Set<Text>()
    for lag in -max_lag..=max_lag {
      opened = phone.get(path).int_at("version")
      (first, second) = staggered(
        lag,
        () => phone.put(path, based_on(opened, from_phone)),
        () => tablet.put(path, based_on(opened, from_tablet)),
      )
      (saved, refused) = if first.status() == 200 { (first, second) } else { (second, first) }
      expect (saved.status(), refused.status()) == (200, 409)
      expect refused.text_at("code") == "out_of_date"
      expect phone.get(path).body == saved.body and saved.int_at("version") == opened + 1
      winners.add(saved.text_at("name"))
    }

    expect winners.size == 2
  })
}
