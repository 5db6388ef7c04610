// A sailor's saved waypoints.
import error
import format { Flat }
import json { Json }
import sql { Row }
import server/db { Page, Tx }
import server/http { Created, SignedIn }
import server/owned
import server/row
import server/row_ids { Id }
import server/verbs { Verbs }
import ./access { Editor, Waypoints }
import ./coordinate
import ./fields { Name }
import ./position { Latitude, Longitude, Position }
import ./reads
import ./versions

const max_per_sailor = 10_000

pub fn add_routes(edit router: http.Router<Text>) {
  reads.read(edit router, "GET /waypoints", list)
  router.change("POST /waypoints", add)
  reads.read(edit router, "GET /waypoints/:id", show)
  router.change("PUT /waypoints/:id", update)
  router.change("DELETE /waypoints/:id", remove)
}

// A waypoint as it's stored.
pub data Saved {
  id: Id<Waypoints>,
  name: Text,
  version: Int,
  latitude: Latitude,
  longitude: Longitude,
}

pub Saved is Row

pub fn Saved.position(self) -> Position {
  claim result.latitude == @latitude and result.longitude == @longitude

  Position { latitude: @latitude, longitude: @longitude }
}

// A waypoint as a sailor reads it.
pub data Waypoint { id: Id<Waypoints>, name: Text, version: Int, latitude: Text, longitude: Text }
pub Waypoint is Json

pub fn Saved.view(self) -> Waypoint {
  Waypoint {
    id: @id,
    name: @name,
    version: @version,
    latitude: coordinate.format_latitude(@latitude),
    longitude: coordinate.format_longitude(@longitude),
  }
}

// A waypoint as a sailor types it.
data Entry is Json { name: Name, latitude: Text, longitude: Text }

fn Entry.position(self) -> Position {
  claim succeeds
    == (coordinate.parse_latitude(@latitude) succeeds
      and coordinate.parse_longitude(@longitude) succeeds)
  claim if succeeds {
    result.latitude == coordinate.parse_latitude(@latitude)
      and result.longitude == coordinate.parse_longitude(@longitude)
  }

  Position {
    latitude: fields.parse_latitude(@latitude, "latitude"),
    longitude: fields.parse_longitude(@longitude, "longitude"),
  }
}

// Another sailor's waypoint is refused just as one that doesn't exist is.
pub fn unknown(field: Str) -> error.Error {
  reason = error.bad_request("isn't one of your waypoints", code: "unknown_waypoint")
  error.with_field(reason, field)
}

fn list(sailor: SignedIn<Text>, paging: owned.Wanted<500>) -> Page<Waypoint> {
  page = db.page<Saved>(access.waypoints(sailor), "id", paging.page())
  Page { items: page.items.map(saved => saved.view()), next: page.next }
}

fn show(sailor: SignedIn<Text>, id: Id<Waypoints>) -> Waypoint {
  error.found(db.find<Saved>(access.waypoints(sailor), id)).view()
}

fn add(editor: Editor, edit tx: Tx, entry: Entry) -> Created<Waypoint> {
  at = entry.position()
  waypoints = access.editable_waypoints(editor)
  if row.required(tx.one<Int>("select count(*) from {waypoints}")) >= max_per_sailor {
    fail error.conflict("a sailor can have {max_per_sailor} waypoints", code: "too_many_waypoints")
  }

  saved = row.required(tx.execute_one<Saved>("""
    insert into {waypoints} (name, latitude, longitude)
    values ({entry.name}, {at.latitude}, {at.longitude}) returning *
    """))
  Created(saved.view())
}

data Revision { entry: Flat<Entry>, version: Int? }
Revision is Json { null_is_none = false }

fn update(editor: Editor, edit tx: Tx, id: Id<Waypoints>, revision: Revision) -> Waypoint {
  claim if succeeds and revision.version is some(seen) {
    last db.Tx.execute_one<Saved> returned some(updated)
      and updated.version == seen + 1
      and result.version == seen + 1
  }

  entry = revision.entry.value
  at = entry.position()
  saved = error.found(tx.execute_one<Saved>("""
    update {access.editable_waypoints(editor)}
    set name = {entry.name}, latitude = {at.latitude}, longitude = {at.longitude},
      version = version + 1
    where id = {id} returning *
    """))
  versions.check_follows(revision.version, saved.version)
  saved.view()
}

pub fn remove(editor: Editor, edit tx: Tx, id: Id<Waypoints>) {
  // A foreign key refuses this too, but can't say why.
  if tx.one<Int>(
    "select route_id from {access.stops(editor.sailor)} where waypoint_id = {id} limit 1"
  ) is some(route_id) {
    fail error.conflict("take the waypoint out of route {route_id} first", code: "in_use")
  }

  tx.must_change("delete from {access.editable_waypoints(editor)} where id = {id}")
}
