// Which rows a sailor may reach. A statement takes each table from one of these functions, and the
// library adds the owner's condition, so a handler can't forget it.
import sql
import server/http { SignedIn }
import server/rate
import server/row_ids
import server/tables
import server/verbs

// The caller of a route that changes waypoints, routes or passages. A change's reply is kept for
// retries, so without a limit on changes one sailor could fill the database and stay within every
// quota.
pub check Editor { pub readonly sailor: SignedIn<Text> }

const changes = rate.Rate { name: "changes", n: 1_000, per: 1h, burst: 2_000 }

pub Editor is verbs.Caller<Text> {
  checks = []
  fn enter(by: SignedIn<Text>, _: http.Request) { rate.enforce(changes, by.id) }
  fn admit(take by: SignedIn<Text>, _: (), edit _tx: verbs.NoDatabase) -> Editor {
    Editor { sailor: by }
  }
}

pub type Waypoints {}

Waypoints is tables.OfMember {
  name = "waypoint"
  member_column = "sailor_id"
}

// A change that replies with a row's text needs its Id, so that the reply isn't repeated after the
// row has been deleted.
pub Waypoints is row_ids.Table {
  Key = Int
  fn column() -> row_ids.Column { Waypoints.whole().ids_in("id") }
}

pub fn waypoints(sailor: SignedIn<Text>) -> sql.Rows<Waypoints> {
  Waypoints.readable(sailor.owner())
}

pub fn editable_waypoints(editor: Editor) -> sql.Writable<Waypoints> {
  Waypoints.writable(editor.sailor.owner())
}

pub type Routes {}

Routes is tables.OfMember {
  name = "route"
  member_column = "sailor_id"
}

pub Routes is row_ids.Table {
  Key = Int
  fn column() -> row_ids.Column { Routes.whole().ids_in("id") }
}

pub fn routes(sailor: SignedIn<Text>) -> sql.Rows<Routes> { Routes.readable(sailor.owner()) }

pub fn editable_routes(editor: Editor) -> sql.Writable<Routes> {
  Routes.writable(editor.sailor.owner())
}

// A stop is one waypoint's place in one route.
pub type Stops {}

Stops is tables.OfMember {
  name = "stop"
  member_column = "sailor_id"
}

pub fn stops(sailor: SignedIn<Text>) -> sql.Rows<Stops> { Stops.readable(sailor.owner()) }

pub fn editable_stops(editor: Editor) -> sql.Writable<Stops> {
  Stops.writable(editor.sailor.owner())
}

// A route has at most one passage.
pub type Passages {}

Passages is tables.OfMember {
  name = "passage"
  member_column = "sailor_id"
}

pub Passages is row_ids.Table {
  Key = Int
  fn column() -> row_ids.Column { Passages.whole().ids_in("id") }
}

pub fn passages(sailor: SignedIn<Text>) -> sql.Rows<Passages> { Passages.readable(sailor.owner()) }

pub fn editable_passages(editor: Editor) -> sql.Writable<Passages> {
  Passages.writable(editor.sailor.owner())
}

// An override is what a passage has for one leg alone.
pub type Overrides {}

Overrides is tables.OfMember {
  name = "leg_override"
  member_column = "sailor_id"
}

pub fn overrides(sailor: SignedIn<Text>) -> sql.Rows<Overrides> {
  Overrides.readable(sailor.owner())
}

pub fn editable_overrides(editor: Editor) -> sql.Writable<Overrides> {
  Overrides.writable(editor.sailor.owner())
}
