// A sailor's routes, each a chain of their waypoints. Legs are worked out as a route is read, so
// they follow a waypoint that has been moved.
import error
import format { Flat }
import json { Json }
import sql { Row }
import server/db { Page, Tx }
import server/http { Created, SignedIn }
import server/owned
import server/row
import server/row_ids { Id }
import server/verbs { Verbs }
import ./access { Editor, Routes, Stops, Waypoints }
import ./additions
import ./fields { Name }
import ./legs { Leg, NauticalMiles }
import ./overrides
import ./reads
import ./rekeying
import ./versions
import ./waypoints { Saved, Waypoint }

const max_per_sailor = 1_000
const max_stops = 1_000

pub fn add_routes(edit router: http.Router<Text>) {
  reads.read(edit router, "GET /routes", list)
  additions.add_then_show(edit router, "POST /routes", add, show_added)
  reads.query(edit router, "GET /routes/:id", show)
  router.change("PUT /routes/:id", update)
  router.change("DELETE /routes/:id", remove)
}

// ## Reading

data Route is Json, Row { id: Id<Routes>, name: Text, version: Int }

pub data Plan {
  id: Id<Routes>,
  name: Text,
  version: Int,
  waypoints: List<Waypoint>,
  legs: List<PlannedLeg>,
  distance_nm: NauticalMiles,
}

pub Plan is Json

// A leg, with the waypoints at its ends.
pub data PlannedLeg { from_id: Id<Waypoints>, to_id: Id<Waypoints>, line: Flat<Leg> }
pub PlannedLeg is Json { writes_null = true }

fn list(sailor: SignedIn<Text>, paging: owned.Wanted<500>) -> Page<Route> {
  db.page<Route>(access.routes(sailor), "id", paging.page())
}

pub fn show(sailor: SignedIn<Text>, edit tx: Tx, id: Id<Routes>) -> Plan {
  // The plan is of the stops just as they were read, and nothing changes it afterward.
  claim before plan_of(_, planned) { last db.Tx.all<Saved> returned found and planned == found }
  claim if succeeds { last plan_of returned plan and plan == result }

  route = error.found(tx.find<Route>(access.routes(sailor), id))
  stops = tx.all<Saved>("""
    select waypoint.id, waypoint.name, waypoint.version, waypoint.latitude, waypoint.longitude
    from {access.stops(sailor)} join {access.waypoints(sailor)} on waypoint.id = stop.waypoint_id
    where stop.route_id = {id} order by stop.number
    """)
  plan_of(route, stops)
}

fn plan_of(route: Route, stops: [Saved]) -> Plan {
  claim result.distance_nm >= 0
  claim result.legs.size == max(stops.size - 1, 0)
  claim every at, leg in result.legs {
    leg.line.value.distance >= 0
      and if stops[at].position() == stops[at + 1].position() { leg.line.value.distance == 0 }
  }

  // The stops are all shown, in order, and each leg is the one between its own two.
  claim result.waypoints.size == stops.size
  claim every at, waypoint in result.waypoints { waypoint == stops[at].view() }

  claim every at, leg in result.legs {
    (from, to) = (stops[at], stops[at + 1])
    (leg.from_id, leg.to_id) == (from.id, to.id)
      and leg.line.value == legs.between(from.position(), to.position())
  }

  claim result.distance_nm == result.legs.sum(leg => leg.line.value.distance)

  // No leg heads away from its waypoint, or the long way round.
  claim every at, leg in result.legs {
    if leg.line.value.course is some(course) {
      legs.heads_toward(course, stops[at].position(), stops[at + 1].position())
    }
  }

  sailed = legs.along(stops.map(stop => stop.position()))
  Plan {
    id: route.id,
    name: route.name,
    version: route.version,
    waypoints: stops.map(stop => stop.view()),
    legs: List.filled_by(sailed.size, at => PlannedLeg {
      from_id: stops[at].id,
      to_id: stops[at + 1].id,
      line: Flat(sailed[at]),
    }),
    distance_nm: legs.total(sailed),
  }
}

// ## Writing

type WaypointIds = List<Int> where it.size <= max_stops
data Entry is Json { name: Name, waypoint_ids: WaypointIds }

// A retry has to learn the id, and the plan may be too long to keep. So the id is all that's kept.
fn add(editor: Editor, edit tx: Tx, entry: Entry) -> Id<Routes> {
  claim if succeeds {
    add_stops(route_id: result, waypoint_ids: entry.waypoint_ids) returned _
  }

  claim add_stops.calls.size <= 1

  routes = access.editable_routes(editor)
  if row.required(tx.one<Int>("select count(*) from {routes}")) >= max_per_sailor {
    fail error.conflict("a sailor can have {max_per_sailor} routes", code: "too_many_routes")
  }

  id = row.required(
    tx.execute_one<Id<Routes>>("insert into {routes} (name) values ({entry.name}) returning id")
  )
  check_waypoints(editor, edit tx, entry.waypoint_ids)
  add_stops(editor, edit tx, id, entry.waypoint_ids)
  id
}

// Returns none if the route has been deleted since.
fn show_added(editor: Editor, edit tx: Tx, id: Id<Routes>) -> Created<Plan>? {
  Created(show(editor.sailor, edit tx, id) catch error.Error { status: 404, .. } { return none })
}

data Revision { entry: Flat<Entry>, version: Int? }
Revision is Json { null_is_none = false }

fn update(editor: Editor, edit tx: Tx, id: Id<Routes>, revision: Revision) -> Plan {
  claim if succeeds {
    add_stops(route_id: id, waypoint_ids: revision.entry.value.waypoint_ids) returned _
  }

  claim add_stops.calls.size <= 1

  // The stops aren't looked at, or replaced, unless this save follows the version that it names.
  claim before check_waypoints(_, _, _) {
    last db.Tx.execute_one<Int> returned some(saved_as)
      and if revision.version is some(seen) { saved_as == seen + 1 }
  }

  claim before overrides.check_laps_and_delete_lost(_, _, _, ids) {
    check_waypoints(waypoint_ids: ids) returned _
  }

  // Nor are they replaced unless the overrides can follow them.
  claim before add_stops(_, _, saved, ids) {
    overrides.check_laps_and_delete_lost(route_id: saved, new_stops: ids) returned _
  }

  entry = revision.entry.value
  version = error.found(tx.execute_one<Int>("""
    update {access.editable_routes(editor)} set name = {entry.name}, version = version + 1
    where id = {id} returning version
    """))
  versions.check_follows(revision.version, version)
  check_waypoints(editor, edit tx, entry.waypoint_ids)
  overrides.check_laps_and_delete_lost(editor, edit tx, id, entry.waypoint_ids)
  tx.execute("delete from {access.editable_stops(editor)} where route_id = {id}")
  add_stops(editor, edit tx, id, entry.waypoint_ids)
  show(editor.sailor, edit tx, id)
}

// A route's passage shares its version. This locks the route, so that saves of either take turns.
pub fn raise_version(editor: Editor, edit tx: Tx, id: Id<Routes>) -> Int {
  error.found(tx.execute_one<Int>("""
    update {access.editable_routes(editor)} set version = version + 1
    where id = {id} returning version
    """))
}

// All of a sailor's overrides may not fit in a request's memory. But one route at a time is so slow
// that a large merge keeps losing its conflicts with other sailors' saves.
const routes_per_batch = 50

// Makes each stop at `duplicate` a stop at `kept`. Returns the routes that had one, lowest first.
pub fn replace_waypoint(
  editor: Editor,
  edit tx: Tx,
  duplicate: Id<Waypoints>,
  kept: Id<Waypoints>,
) -> List<Id<Routes>> {
  stops = access.editable_stops(editor)
  ids = tx.all<Id<Routes>>(
    "select distinct route_id from {stops} where waypoint_id = {duplicate} order by route_id"
  )
  tx.execute(
    "update {access.editable_routes(editor)} set version = version + 1 where id = any({ids})"
  )
  for batch in ids.chunks(routes_per_batch) {
    rekeying.follow_merge(editor, edit tx, batch, duplicate.value, kept.value)
  }

  tx.execute("update {stops} set waypoint_id = {kept} where waypoint_id = {duplicate}")
  ids
}

fn check_waypoints(editor: Editor, edit tx: Tx, waypoint_ids: [Int]) {
  own = Set.of(
    tx.all<Int>("select id from {access.waypoints(editor.sailor)} where id = any({waypoint_ids})")
  )
  if waypoint_ids.find_where(id => not own.has(id)) is some(at) {
    fail waypoints.unknown("waypoint_ids[{at}]")
  }
}

data Stop is Row { route_id: Id<Routes>, number: Int, waypoint_id: Int }

fn add_stops(editor: Editor, edit tx: Tx, route_id: Id<Routes>, waypoint_ids: [Int]) {
  // What's inserted is a stop of this route for each waypoint, numbered in the order given.
  claim if succeeds { db.Tx.insert_all.calls.size == 1 }
  claim before db.Tx.insert_all<Stops, sql.OneOwner, Stop>(_, _, items) {
    items.size == waypoint_ids.size and every at, stop in items {
      stop.route_id == route_id and stop.number == at + 1 and stop.waypoint_id == waypoint_ids[at]
    }
  }

  stops = List.filled_by(waypoint_ids.size, at => Stop {
    route_id,
    number: at + 1,
    waypoint_id: waypoint_ids[at],
  })

  _ = tx.insert_all(access.editable_stops(editor), stops)
}

fn remove(editor: Editor, edit tx: Tx, id: Id<Routes>) {
  tx.must_change("delete from {access.editable_routes(editor)} where id = {id}")
}
