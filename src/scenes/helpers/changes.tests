// Each kind of change and read, for the rules that have to hold for all of them.
import server/scenarios { Reply, TestClient }
import ./requests { add_route, add_waypoint, entry, passage, passage_path, route }

// Saves the rows that each Change and each of `reads` needs. The route then has version 2.
pub fn set_up_changes(sailor: TestClient) {
  _ = add_route(sailor, "Home", [add_waypoint(sailor, "Used")])
  for name in ["Spare", "Twin"] { _ = add_waypoint(sailor, name) }
  expect sailor.put(passage_path, passage(1)).status() == 200
}

// Each request that changes a waypoint, a route or a passage. They can be sent in this order.
pub table Change  | method: Str | path: Str            | success: Int {
  add_waypoint    | "POST"      | "/waypoints"         | 201
  move_waypoint   | "PUT"       | "/waypoints/1"       | 200
  delete_waypoint | "DELETE"    | "/waypoints/2"       | 204
  merge_waypoint  | "POST"      | "/waypoints/3/merge" | 200
  add_route       | "POST"      | "/routes"            | 201
  reorder_route   | "PUT"       | "/routes/1"          | 200
  save_passage    | "PUT"       | "/routes/1/passage"  | 200
  delete_passage  | "DELETE"    | "/routes/1/passage"  | 204
  delete_route    | "DELETE"    | "/routes/1"          | 204
}

// `ids` are a route's stops, and `version` is the one that a passage is based on.
pub fn Change.send_from(
  self,
  device: TestClient,
  name: Str = "New",
  ids: [Int] = [2, 1],
  version: Int = 2,
) -> Reply {
  body = match self {
    :add_waypoint | :move_waypoint => entry(name)
    :merge_waypoint => `{"into":1}`
    :add_route | :reorder_route => route(name, ids)
    :save_passage => passage(version, speed: "6")
    :delete_waypoint | :delete_passage | :delete_route => return device.delete(@path)
  }

  device.call(@method, @path, body)
}

// Each request that only reads a sailor's data.
pub const reads: List<Text> = [
  "/sessions", "/waypoints", "/waypoints/2", "/routes", "/routes/1", "/routes/1/legs.csv",
  "/routes/1/passage", "/routes/1/passage.csv",
]
