// Two sailors' waypoints, routes, versions and merges, compared with a plain model after each step.
import json
import server/scenarios { TestClient }
import /src/coordinate
import /src/legs
import /src/main { with_server }
import /src/position { Position }
import ./helpers/requests { add_route, add_waypoint, based_on, entry, refusal_of, route }
import ./helpers/sailors { sign_up }
import ./helpers/west_country { merge }

with main

// There are few of each, so that generated steps often meet.
type Who = ann | bo
type Pick = Int where 1 <= it <= 5
type Picks = List<Pick> where it.size <= 4
type BasedOn = Int where 0 <= it <= 3

type Step =
  | add_waypoint(Position)
  | move_waypoint(Pick, Position, BasedOn?)
  | delete_waypoint(Pick)
  | merge_waypoint(Pick, Pick)
  | add_route(Picks)
  | reorder_route(Pick, Picks, BasedOn?)
  | delete_route(Pick)

type Steps = List<(Who, Step)> where it.size <= 12

// What one sailor has saved, by id: each waypoint's JSON, and each route's stops.
data Chart {
  waypoints: Map<Int, Text> = Map(),
  places: Map<Int, Position> = Map(),
  routes: Map<Int, List<Int>> = Map(),
  saved_puts: List<Text> = [],  // the path of each, and of each route that a merge changed
}

fn Chart.version_of(self, path: Str) -> Int { 1 + @saved_puts.count(saved => saved == path) }

fn Chart.is_out_of_date(self, path: Str, version: BasedOn?) -> Bool {
  version is some(sent) and sent != @version_of(path)
}

fn entry_at(place: Position) -> Text {
  entry(
    "Mark",
    coordinate.format_latitude(place.latitude),
    coordinate.format_longitude(place.longitude),
  )
}

// Takes the step on the server and on the chart, and expects the status that the chart calls for.
fn Chart.take_step(edit self, sailor: TestClient, step: Step) {
  match step {
    :add_waypoint(place) => {
      reply = sailor.post("/waypoints", entry_at(place))
      @waypoints[reply.int_at("id")] = reply.body
      @places[reply.int_at("id")] = place
    }
    :move_waypoint(id, place, version) => {
      path = "/waypoints/{id}"
      is_stale = @is_out_of_date(path, version)
      status = if not @waypoints.has(id) { 404 } else if is_stale { 409 } else { 200 }
      reply = sailor.put(path, based_on(version, entry_at(place)))
      expect reply.status() == status
      if status == 200 {
        @waypoints[id] = reply.body
        @places[id] = place
        @saved_puts.push(path)
      }
    }
    :delete_waypoint(id) => {
      is_used = @routes.any((_, ids) => ids.has(id))
      status = if not @waypoints.has(id) { 404 } else if is_used { 409 } else { 204 }
      expect sailor.delete("/waypoints/{id}").status() == status
      if status == 204 { _ = @waypoints.swap_remove(id) }
    }
    :merge_waypoint(duplicate, kept) => @merge(sailor, duplicate, kept)
    :add_route(picks) => {
      ids = picks.map(pick => Int(pick))
      reply = sailor.post("/routes", route("Trip", ids))
      expect reply.status() == if ids.all(id => @waypoints.has(id)) { 201 } else { 400 }
      if reply.status() == 201 { @routes[reply.int_at("id")] = ids }
    }
    :reorder_route(id, picks, version) => {
      (path, ids) = ("/routes/{id}", picks.map(pick => Int(pick)))
      status = if not @routes.has(id) {
        404
      } else if @is_out_of_date(path, version) {
        409
      } else if ids.all(stop => @waypoints.has(stop)) {
        200
      } else {
        400
      }

      expect sailor.put(path, based_on(version, route("Trip", ids))).status() == status
      if status == 200 {
        @routes[id] = ids
        @saved_puts.push(path)
      }
    }
    :delete_route(id) => {
      expect sailor.delete("/routes/{id}").status() == if @routes.has(id) { 204 } else { 404 }
      _ = @routes.swap_remove(id)
    }
  }
}

fn Chart.merge(edit self, sailor: TestClient, duplicate: Int, kept: Int) {
  reply = merge(sailor, duplicate, kept)
  if not @waypoints.has(duplicate) {
    expect reply.status() == 404
  } else if not @waypoints.has(kept) {
    expect refusal_of(reply) == (400, "unknown_waypoint")
  } else if duplicate == kept {
    expect refusal_of(reply) == (400, "same_waypoint")
  } else if legs.between(@places[duplicate], @places[kept]).distance > 1 {
    expect refusal_of(reply) == (409, "too_far_apart")
  } else {
    route_ids = @routes.keys().sorted().filter(id => @routes[id].has(duplicate))
    expect reply.json_at("route_ids") == json.encode(route_ids)
    for id in route_ids {
      @routes[id] = @routes[id].map(stop => if stop == duplicate { kept } else { stop })
      @saved_puts.push("/routes/{id}")
    }

    _ = @waypoints.swap_remove(duplicate)
  }
}

fn Chart.expect_shown_to(self, sailor: TestClient) {
  in_order = @waypoints.keys().sorted().filter_map(id => @waypoints.get(id))
  listed = sailor.get("/waypoints")
  expect listed.json_at("items") == "[{in_order.join(",")}]"
  for at, id in @waypoints.keys().sorted() {
    expect listed.int_at("items.{at}.version") == @version_of("/waypoints/{id}")
  }

  routes_listed = sailor.get("/routes")
  expect routes_listed.int_at("items.size") == @routes.size
  for at, id in @routes.keys().sorted() {
    expect routes_listed.int_at("items.{at}.version") == @version_of("/routes/{id}")
  }

  for id, ids in @routes {
    expected = ids.filter_map(stop => @waypoints.get(stop))
    plan = sailor.get("/routes/{id}")
    expect plan.json_at("waypoints") == "[{expected.join(",")}]"
    expect plan.int_at("version") == @version_of("/routes/{id}")
  }
}

// Ann begins with the waypoints and the routes 1 and 2, and Bo with 3 and 4.
fn compare_with_charts(steps: [(Who, Step)]) {
  with_server(() => {
    sailors = [sign_up("ann"), sign_up("bo")]
    var charts: List<Chart> = [Chart {}, Chart {}]
    for at, sailor in sailors {
      for latitude in [10, 20] {
        charts[at].take_step(sailor, :add_waypoint(Position { latitude, longitude: 0 }))
      }

      (a, b) = (at * 2 + 1, at * 2 + 2)
      charts[at].take_step(sailor, :add_route([b, a]))
      charts[at].take_step(sailor, :add_route([a, a]))
    }

    for (who, step) in steps {
      charts[Int(who)].take_step(sailors[Int(who)], step)
      for at, chart in charts { chart.expect_shown_to(sailors[at]) }
    }
  })
}

test "a step only changes the waypoint or the route that it names" (steps: Steps) {
  set_time_limit(120s)
  compare_with_charts(steps)
}

test "each kind of step leaves alone the rows before and after its own" {
  place = Position { latitude: 30, longitude: 40 }
  compare_with_charts([
    (:ann, :add_waypoint(place)),
    (:ann, :add_route([5, 1])),
    (:ann, :move_waypoint(2, place, none)),
    (:ann, :reorder_route(2, [1, 5, 2], none)),
    (:ann, :delete_route(2)),
    (:ann, :reorder_route(1, [1], 1)),
    (:ann, :delete_waypoint(2)),
  ])
}

test "a merge, and another after it, change just the routes that used their duplicates" {
  set_time_limit(120s)
  (duplicate, kept): (Pick, Pick) = (each(1, 2, 3, 5), each(1, 2, 3, 5))
  compare_with_charts([
    (:ann, :add_waypoint(Position { latitude: 30, longitude: 40 })),
    (:ann, :add_route([5, 1, 5])),
    (:ann, :merge_waypoint(duplicate, kept)),
    (:ann, :merge_waypoint(kept, 2)),
  ])
}

test "a save is tried with an earlier, the current and a later version, and with none" {
  place = Position { latitude: 30, longitude: 40 }
  versions: List<BasedOn?> = [0, 2, 1, 1, none, 2, 3]
  compare_with_charts(versions.flat_map(version => [
    (:ann, :move_waypoint(1, place, version)),
    (:ann, :reorder_route(1, [3], version)),
    (:ann, :reorder_route(1, [1, 2], version)),
    (:bo, :move_waypoint(1, place, version)),
    (:bo, :reorder_route(1, [], version)),
  ]))
}
