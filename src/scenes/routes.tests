// Saving routes, and their legs.
import tasks
import /src/main { with_server }
import ./helpers/requests { add_route, add_waypoint, courses_and_distances, entry, route, stops }
import ./helpers/sailors { devices_on_two_copies, sign_in_on_tablet, sign_up }
import ./helpers/server { max_lag, restart_after, staggered }

with main

test "a route has a leg from each waypoint to the next" {
  with_server(() => {
    ann = sign_up("ann")
    cherbourg = add_waypoint(ann, "Cherbourg", "49 40 N", "1 37 W")
    plymouth = add_waypoint(ann, "Plymouth")
    plan = ann.post("/routes", route("There and back", [plymouth, cherbourg, cherbourg, plymouth]))
    expect plan.status() == 201 and stops(plan) == [plymouth, cherbourg, cherbourg, plymouth]
    expect plan.json_at("legs.0")
      == `{"from_id":2,"to_id":1,"true_course":112.96,"distance_nm":106.481}`
    expect plan.json_at("legs.1")
      == `{"from_id":1,"to_id":1,"true_course":null,"distance_nm":0.000}`
    expect plan.json_at("legs.2")
      == `{"from_id":1,"to_id":2,"true_course":292.96,"distance_nm":106.481}`
    expect plan.int_at("legs.size") == 3 and plan.json_at("distance_nm") == "212.962"

    restart_after(0)
    expect ann.get("/routes/{plan.int_at("id")}").body == plan.body
    expect ann.get("/routes").json_at("items") == `[{"id":1,"name":"There and back","version":1}]`
  })
}

test "moving a waypoint changes its legs, here to the short way across the antimeridian" {
  with_server(() => {
    ann = sign_up("ann")
    (from, to) = (add_waypoint(ann, "A", "0 0 N", "179 30 E"), add_waypoint(ann, "B"))
    id = add_route(ann, "Pacific", [from, to])
    _ = ann.put("/waypoints/{to}", entry("B", "0 0 N", "179 30 W"))
    plan = ann.get("/routes/{id}")
    expect (plan.json_at("legs.0.true_course"), plan.json_at("distance_nm")) == ("90.00", "60.108")
  })
}

test "zero is shown as N or E, 180° as it was typed, and opposite meridians are sailed eastward" {
  with_server(() => {
    ann = sign_up("ann")
    longitudes = ["0 0 W", "180 0 W", "180 0 E", "0 0 E"]
    ids = longitudes.map(longitude => add_waypoint(ann, "Mark", "0 0 S", longitude))
    plan = ann.post("/routes", route("Equator", ids))
    for at, shown in ["000°00.0000'E", "180°00.0000'W", "180°00.0000'E", "000°00.0000'E"] {
      expect plan.text_at("waypoints.{at}.latitude") == "00°00.0000'N"
      expect plan.text_at("waypoints.{at}.longitude") == shown
    }

    expect courses_and_distances(plan) == ["90.00 10819.389", "null 0.000", "90.00 10819.389"]
    expect plan.json_at("distance_nm") == "21638.778"
  })
}

test "a route can begin empty, and be reordered, renamed and deleted" {
  with_server(() => {
    ann = sign_up("ann")
    (a, b, id) = (add_waypoint(ann, "A"), add_waypoint(ann, "B"), add_route(ann, "Draft", []))
    orders: List<List<Int>> = [[a], [a, b, a], [b, a], []]
    for order in orders {
      expect ann.put("/routes/{id}", route("Final", order)).text_at("name") == "Final"
      expect stops(ann.get("/routes/{id}")) == order
    }

    expect ann.delete("/routes/{id}").status() == 204
    expect ann.get("/routes/{id}").status() == 404
    expect ann.put("/routes/{id}", route("Final", [a])).status() == 404
  })
}

test "another sailor's waypoint is refused as an unknown one is, and the route stays as it was" {
  with_server(() => {
    (ann, bo) = (sign_up("ann"), sign_up("bo"))
    (own, other) = (add_waypoint(ann, "A"), add_waypoint(bo, "B"))
    id = add_route(ann, "Home", [own])
    before = ann.get("/routes/{id}").body
    for unknown in [other, 999, Int.max_value()] {
      body = route("Away", [own, unknown])
      for reply in [ann.post("/routes", body), ann.put("/routes/{id}", body)] {
        expect (reply.status(), reply.text_at("field")) == (400, "waypoint_ids[1]")
      }
    }

    expect ann.get("/routes/{id}").body == before and ann.get("/routes").int_at("items.size") == 1
  })
}

test "a waypoint can't be deleted while a route uses it" {
  with_server(() => {
    ann = sign_up("ann")
    waypoint = add_waypoint(ann, "A")
    id = add_route(ann, "Home", [waypoint])
    expect ann.delete("/waypoints/{waypoint}").text_at("code") == "in_use"
    expect ann.delete("/routes/{id}").status() == 204
    expect ann.delete("/waypoints/{waypoint}").status() == 204
  })
}

// ## Saves that race or fail

test "if a waypoint is deleted just as it's put in a route, only one of the two happens" {
  with_server(() => {
    ann = sign_up("ann")
    waypoint = add_waypoint(ann, "A")
    statuses = simulate(only: [], () => tasks.map_index(2, i => {
      if i == 0 {
        ann.post("/routes", route("Home", [waypoint])).status()
      } else {
        ann.delete("/waypoints/{waypoint}").status()
      }
    }))

    expect statuses == [201, 409] or statuses == [400, 204]
  })
}

test "whenever a waypoint is deleted as it's put in a route, the route keeps it or never had it" {
  set_time_limit(120s)
  with_server(() => {
    (phone, tablet) = devices_on_two_copies()
    home = add_waypoint(phone, "Home")
    id = add_route(phone, "Trip", [home])
    var outcomes = Set<(Int, Int)>()
    for lag in -max_lag..=max_lag {
      before = stops(phone.get("/routes/{id}"))
      waypoint = add_waypoint(phone, "Away")
      (put, deleted) = staggered(
        lag,
        () => phone.put("/routes/{id}", route("Trip", [home, waypoint])),
        () => tablet.delete("/waypoints/{waypoint}"),
      )
      outcomes.add((put.status(), deleted.status()))
      expect stops(phone.get("/routes/{id}"))
        == if put.status() == 200 { [home, waypoint] } else { before }
    }

    expect outcomes == Set.of([(200, 409), (400, 204)])
  })
}

test "when two devices reorder a route at once, it has one's order and not a mixture" {
  with_server(() => {
    devices = [sign_up("ann"), sign_in_on_tablet("ann")]
    (a, b) = (add_waypoint(devices[0], "A"), add_waypoint(devices[0], "B"))
    id = add_route(devices[0], "Draft", [a])
    orders: List<List<Int>> = [[a, b, a], [b, a]]
    statuses = simulate(
      only: [],
      () => tasks.map_index(
        2,
        i => devices[i].put("/routes/{id}", route("{i}", orders[i])).status(),
      ),
    )
    plan = devices[0].get("/routes/{id}")
    expect statuses == [200, 200]
    expect stops(plan) == orders[if plan.text_at("name") == "0" { 0 } else { 1 }]
  })
}

test "whenever two devices reorder a route, each is shown its own order, and one is kept whole" {
  set_time_limit(120s)
  with_server(() => {
    (phone, tablet) = devices_on_two_copies()
    (a, b) = (add_waypoint(phone, "A"), add_waypoint(phone, "B"))
    id = add_route(phone, "Draft", [])
    var winners = Set<Text>()
    for lag in -max_lag..=max_lag {
      (long, short) = staggered(
        lag,
        () => phone.put("/routes/{id}", route("Long", [a, b, a])),
        () => tablet.put("/routes/{id}", route("Short", [b, a])),
      )
      expect stops(long) == [a, b, a] and stops(short) == [b, a]
      kept = phone.get("/routes/{id}")
      expect kept.body == long.body or kept.body == short.body
      winners.add(kept.text_at("name"))
    }

    expect winners.size == 2
  })
}

test "whenever a route is read as it's reordered, it's the old one or the new one" {
  set_time_limit(120s)
  with_server(() => {
    (phone, tablet) = devices_on_two_copies()
    (a, b) = (add_waypoint(phone, "A"), add_waypoint(phone, "B"))
    id = add_route(phone, "Draft", [])
    var saw_new = Set<Bool>()
    for lag in -max_lag..=max_lag {
      before = phone.put("/routes/{id}", route("Old", [a, b, a]))
      (after, seen) = staggered(
        lag,
        () => phone.put("/routes/{id}", route("New", [b, a])),
        () => tablet.get("/routes/{id}"),
      )
      expect seen.body == before.body or seen.body == after.body
      saw_new.add(seen.body == after.body)
    }

    expect saw_new.size == 2
  })
}

test "whatever fails as a route is reordered, it's the old one or the new one" {
  set_time_limit(120s)
  with_server(() => {
    ann = sign_up("ann")
    (a, b) = (add_waypoint(ann, "A"), add_waypoint(ann, "B"))
    id = add_route(ann, "Old", [a, b, a])
    reply = simulate(() => ann.put("/routes/{id}", route("New", [b, a])))
    plan = ann.get("/routes/{id}")
    is_new = plan.text_at("name") == "New"
    expect stops(plan) == if is_new { [b, a] } else { [a, b, a] }
    expect is_new or reply.end is not :status(200)
  })
}
