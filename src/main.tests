// Tests that find every route of the server by themselves. Those of each subject are in scenes/.
import server/access_test { Customer }
import server/request_search
import server/scenarios { anonymous }
import server/two_worlds
import ./scenes/helpers/requests {
  add_route, add_waypoint, based_on, entry, passage, route, tide, waits,
}
import ./scenes/helpers/sailors { credentials, session_id, sign_in, sign_in_on_tablet, sign_up }
import ./scenes/helpers/west_country { merge }

with main

fn set_up_sailor(name: Str) -> Customer {
  (old_tablet, lost_tablet) = (sign_up(name), sign_in_on_tablet(name))
  (tablet, phone) = (sign_in_on_tablet(name), sign_in(name))
  expect phone.delete("/sessions/{session_id(lost_tablet)}").status() == 204
  for port in ["home", "away"] { _ = add_waypoint(phone, "{name}'s {port}") }
  _ = phone.put("/waypoints/{add_waypoint(phone, name)}", entry("{name}'s anchorage"))
  _ = phone.get("/waypoints?after={phone.get("/waypoints?limit=1").text_at("next")}")
  ports = [add_waypoint(phone, "{name}'s start"), add_waypoint(phone, "{name}'s end", "49 40 N")]
  cruise = add_route(phone, "{name}'s cruise", ports + [ports[0]])
  _ = phone.put("/routes/{cruise}/passage", passage(1, tide))
  _ = merge(phone, add_waypoint(phone, "{name}'s second start"), ports[0])
  race = add_route(phone, name, [])
  _ = phone.put("/routes/{race}", route("{name}'s race", ports))
  _ = phone.put("/routes/{race}", based_on(2, route("{name}'s race", ports)))
  _ = phone.get("/routes?after={phone.get("/routes?limit=1").text_at("next")}")
  Customer {
    people: [phone, tablet],
    leavers: [(old_tablet, phone.new_request("DELETE", "/sessions/{session_id(old_tablet)}", ""))],
  }
}

// This finds each route by itself, including any that's added later. It fails if one sailor can see
// or change another's data, or if a tablet can once it's been signed out.
test "each route keeps sailors apart" {
  set_time_limit(5m)
  access_test.run(with_server, set_up_sailor)
}

// Ids are counted across all sailors, so both worlds have as many rows (see README.md).
test "no reply to another sailor depends on what I've saved" {
  set_time_limit(5m)
  two_worlds.run(with_server, worlds => {
    (ann, bo) = (sign_up("ann"), sign_up("bo"))
    _ = add_route(bo, "Home", [add_waypoint(bo, "Plymouth")])
    _ = worlds.secretly_either(
      owner: ann,
      outsiders: [bo, anonymous()],
      () => {
        ports = [add_waypoint(ann, "Plymouth"), add_waypoint(ann, "Wreck", "49 40 N", "1 37 W")]
        _ = ann.post("/routes", route("Home", ports))
        ann.put("/routes/2/passage", passage(1, waits.on([(1, 10)])))
      },
      () => {
        for name in ["Reef", "Cove"] { _ = add_waypoint(ann, name, "33 51 S", "151 12 E") }
        ann.post("/routes", route("Draft", []))
      },
    )

    // These would tell Bo whether Ann's route uses her waypoint, if they got that far.
    _ = bo.delete("/waypoints/2")
    _ = bo.post("/routes", route("Home", [1, 2]))
    _ = bo.put("/routes/2", route("Home", [1]))

    // These would tell him whether her waypoints are near his.
    for (duplicate, kept) in [(1, 2), (2, 1), (2, 3)] { _ = merge(bo, duplicate, kept) }

    // And these whether her route has a passage.
    _ = bo.get("/routes/2/passage")
    _ = bo.put("/routes/2/passage", passage(1, waits.on([(1, 10)])))
    _ = bo.delete("/routes/2/passage")
    worlds.also_get(["/waypoints?limit=1", "/routes?limit=1"])
  })
}

test "another sailor can't tell that I've added a waypoint, a route or a tablet, except by a new id" {
  set_time_limit(5m)
  (path, body) = each(
    ("/waypoints", entry("Wreck")),
    ("/routes", route("Cruise", [2])),
    ("/sessions", credentials("ann")),
  )
  shows_count: List<Str> = match path {
    "/waypoints" => ["POST /waypoints"]
    "/routes" => ["POST /routes"]
    else => []
  }

  two_worlds.run(with_server, worlds => {
    (ann, bo) = (sign_up("ann"), sign_up("bo"))
    _ = add_route(bo, "Home", [add_waypoint(bo, "Plymouth")])
    _ = add_waypoint(ann, "Cherbourg")
    _ = worlds.secretly(owner: ann, outsiders: [bo, anonymous()], () => ann.post(path, body))
    for id in [2, 3] {
      _ = bo.delete("/waypoints/{id}")
      _ = merge(bo, id, 1)
      _ = merge(bo, 1, id)
    }

    worlds.also_get(["/waypoints?limit=1", "/routes?limit=1"])
  }, except: shows_count)
}

test "no sequence of requests gets a 500" (seed: request_search.Seed) {
  set_time_limit(5m)
  request_search.run(with_server, seed, set_up_sailor)
}
