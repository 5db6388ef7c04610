// Writing requests, and reading their replies.
import csv
import json
import server/scenarios { Reply, TestClient }

pub fn refusal_of(reply: Reply) -> (Int, Text) { (reply.status(), reply.text_at("code")) }

// Adds a `version` to the JSON of a waypoint or a route.
pub fn based_on(version: Int?, body: Str) -> Text {
  number = version else return body
  "{body.trim_suffix("}")},\"version\":{number}}"
}

// ## Waypoints and routes

pub fn entry(name: Str, latitude: Str = "50 21.5 N", longitude: Str = "4 09 W") -> Text {
  json.object().put("name", name).put("latitude", latitude).put("longitude", longitude).finish()
}

pub fn add_waypoint(
  sailor: TestClient,
  name: Str,
  latitude: Str = "50 21.5 N",
  longitude: Str = "4 09 W",
) -> Int {
  sailor.post("/waypoints", entry(name, latitude, longitude)).int_at("id")
}

pub fn route(name: Str, waypoint_ids: [Int]) -> Text {
  json.object().put("name", name).put("waypoint_ids", waypoint_ids).finish()
}

pub fn add_route(sailor: TestClient, name: Str, waypoint_ids: [Int]) -> Int {
  sailor.post("/routes", route(name, waypoint_ids)).int_at("id")
}

pub fn stops(plan: Reply) -> List<Int> {
  List.filled_by(plan.int_at("waypoints.size"), at => plan.int_at("waypoints.{at}.id"))
}

pub fn courses_and_distances(plan: Reply) -> List<Text> {
  List.filled_by(plan.int_at("legs.size"), at => {
    ["true_course", "distance_nm"].map(field => plan.json_at("legs.{at}.{field}")).join(" ")
  })
}

pub fn legs_of(ids: [Int]) -> List<(Int, Int)> {
  List.filled_by(max(ids.size - 1, 0), at => (ids[at], ids[at + 1]))
}

pub fn expect_ambiguous(reply: Reply, leg: Int) {
  expect reply.status() == 409 and reply.text_at("code") == "ambiguous_overrides"
  expect reply.contains("take the override on leg {leg} out first")
}

// Returns each row's cells, with a | between them.
pub fn sheet_rows(download: Reply) -> List<Text> {
  csv.rows(download.body.trim_prefix("\u{feff}"), ',').map(cells => cells.join("|"))
}

// ## Passages

pub const passage_path = "/routes/1/passage"

// The arguments are JSON, or the insides of its strings and lists, so that they can be faulty.
pub fn passage(
  version: Int?,
  overrides: Str? = none,
  depart: Str = "2027-06-12T06:00:00+01:00",
  speed: Str = "5",
  variation: Str = "2 30 W",
) -> Text {
  listed = if overrides is some(items) { ",\"overrides\":[{items}]" } else { "" }
  based_on(
    version,
    "\{\"depart\":\"{depart}\",\"speed_kn\":{speed},\"variation\":\"{variation}\"{listed}}",
  )
}

pub const tide =
  `{"leg":2,"speed_kn":6,"variation":"1 15 E","set":45,"drift_kn":1.5,"wait_minutes":30}`

// Returns what the passage adds to each leg. A time on 2027-06-12 at +01:00 is cut to its clock.
pub fn sailings(reply: Reply) -> List<Text> {
  fields = ["true_heading", "magnetic_heading", "ground_speed_kn", "depart", "arrive", "warning"]
  List.filled_by(reply.int_at("legs.size"), at => {
    line = fields.map(field => reply.json_at("legs.{at}.{field}")).join(" ")
    line.replace("\"", "").replace("2027-06-12T", "").replace("+01:00", "")
  })
}

// A kind of override that differs from leg to leg in one field. `rest` is the JSON of its others.
pub data OverrideKind { field: Text, rest: Text = "" }

pub const waits = OverrideKind { field: "wait_minutes" }
pub const streams = OverrideKind { field: "set", rest: `,"drift_kn":1.5` }

// Returns overrides that give each of these legs its value.
pub fn OverrideKind.on(self, by_leg: [(Int, Int)]) -> Text {
  by_leg.map(((leg, value)) => "\{\"leg\":{leg},\"{@field}\":{value}{@rest}}").join(",")
}

// Returns the leg and the value of each of a passage's overrides.
pub fn OverrideKind.shown_in(self, reply: Reply) -> List<(Int, Int)> {
  List.filled_by(reply.int_at("overrides.size"), at => {
    (reply.int_at("overrides.{at}.leg"), reply.int_at("overrides.{at}.{@field}"))
  })
}

pub fn waits_after_saving(
  sailor: TestClient,
  route_id: Int,
  waypoint_ids: [Int],
) -> List<(Int, Int)> {
  expect sailor.put("/routes/{route_id}", route("Renamed", waypoint_ids)).status() == 200
  waits.shown_in(sailor.get("/routes/{route_id}/passage"))
}

pub type Minutes = Int where 1 <= it <= 10

// Returns the number and the wait of each leg that has one.
pub fn numbered(by_leg: [Minutes?]) -> List<(Int, Int)> {
  var given = List<(Int, Int)>()
  for at, wait in by_leg {
    if wait is some(minutes) { given.push((at + 1, minutes)) }
  }

  given
}
