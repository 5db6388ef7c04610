// How much a sailor can save and send, and what the database itself refuses.
import error
import tasks
import server/scenarios { wait }
import /src/main { with_server }
import ./helpers/requests { add_route, add_waypoint, entry, passage, passage_path, route }
import ./helpers/sailors { credentials, sign_in_on_tablet, sign_up }
import ./helpers/server { send }
import ./helpers/west_country { ann_with_duplicate, ann_with_route, lizard_pt_id, merge }

with main

test "when two devices race for a sailor's last waypoint or route, only one gets it" {
  with_server(() => {
    (devices, bo) = ([sign_up("ann"), sign_in_on_tablet("ann")], sign_up("bo"))
    _ = send("""
      insert into waypoint (sailor_id, name, latitude, longitude)
      select id, 'A', 0, 0 from st_member, generate_series(1, 9999) where name = 'ann'
      """)
    _ = send("""
      insert into route (sailor_id, name)
      select id, 'A' from st_member, generate_series(1, 999) where name = 'ann'
      """)
    for (path, body) in [("/waypoints", entry("Last")), ("/routes", route("Last", []))] {
      expect tasks.map_index(2, i => devices[i].post(path, body).status()).sorted() == [201, 409]
      expect bo.post(path, body).status() == 201
    }
  })
}

test "a route can have 1,000 stops, and no more" {
  with_server(() => {
    ann = sign_up("ann")
    waypoint = add_waypoint(ann, "A")
    expect ann.post("/routes", route("Long", List.filled(1_000, waypoint))).int_at("legs.size")
      == 999
    expect ann.post("/routes", route("Long", List.filled(1_001, waypoint))).status() == 400
  })
}

test "only a passage can have over 64 KiB" {
  with_server(() => {
    ann = ann_with_route()
    for (path, body) in [("/waypoints", entry("A")), ("/sessions", credentials("ann"))] {
      expect ann.post(path, body.pad_end(65_536)).status() == 201
      expect ann.post(path, body.pad_end(65_537)).status() == 413
    }

    expect ann.put(passage_path, passage(1).pad_end(262_144)).status() == 200
  })
}

test "a sailor who makes thousands of changes at once has to wait, but can still read and sign out" {
  set_time_limit(120s)
  with_server(() => {
    (ann, bo) = (sign_up("ann"), sign_up("bo"))
    began = Clock.now()
    var allowed = 0
    while allowed < 3_000 and ann.delete("/routes/1").status() == 404 { allowed += 1 }

    // The requests take time, and one more change is allowed every 3.6 s.
    expect 2_000 <= allowed <= 2_000 + (Clock.now() - began).ms() / 3_600
    expect ann.post("/waypoints", entry("A")).status() == 429
    expect ann.post("/routes", route("A", [])).status() == 429
    expect ann.put(passage_path, passage(1)).status() == 429
    expect ann.delete(passage_path).status() == 429
    expect merge(ann).status() == 429
    expect bo.post("/waypoints", entry("A")).status() == 201
    expect ann.get("/routes").status() == 200
    wait(4s)
    expect ann.post("/waypoints", entry("A")).status() == 201
    expect ann.delete("/sessions/current").status() == 204
  })
}

test "a merge counts as one change, however many routes it changes" {
  set_time_limit(120s)
  with_server(() => {
    ann = ann_with_duplicate()
    _ = add_route(ann, "Race", [lizard_pt_id])
    for _ in 0..3_000 {
      if ann.delete("/routes/9").status() == 429 { break }
    }

    wait(3_600ms)
    expect merge(ann).json_at("route_ids") == "[1,3]"
    expect merge(ann).status() == 429
  })
}

test "the database itself refuses an impossible position, a stranger's stop and the loss of a stop" {
  with_server(() => {
    (ann, bo) = (sign_up("ann"), sign_up("bo"))
    _ = add_route(ann, "Home", [add_waypoint(ann, "A")])
    other = add_waypoint(bo, "B")
    expect send("update waypoint set latitude = 90000001") fails error.Error {
      cause: :constraint(_),
      ..,
    }

    expect send("update waypoint set longitude = -180000001") fails error.Error {
      cause: :constraint(_),
      ..,
    }

    expect send("update stop set waypoint_id = {other}") fails error.Error {
      cause: :foreign_key(_),
      ..,
    }

    expect send("delete from waypoint") fails error.Error { cause: :foreign_key(_), .. }
  })
}
