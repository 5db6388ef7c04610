// Ann's waypoints and routes, which most scenes begin with.
import json
import server/scenarios { Reply, TestClient }
import ./requests { add_route, add_waypoint, passage, passage_path, streams }
import ./sailors { sign_in_on_tablet, sign_up }
import ./server { second_port, start_second_copy }

// These are the ids of Ann's waypoints. Lizard Pt is a duplicate of Lizard.
pub const plymouth_id = 1
pub const lizard_id = 2
pub const newlyn_id = 3
pub const lizard_pt_id = 4

pub const west_stops: List<Int> = [plymouth_id, lizard_id, newlyn_id]
pub const direct_stops: List<Int> = [plymouth_id, newlyn_id]
pub const laps_stops: List<Int> = [lizard_id, newlyn_id, lizard_id, newlyn_id]

pub fn ann_with_waypoints() -> TestClient {
  ann = sign_up("ann")
  expect add_waypoint(ann, "Plymouth", "50 20.0 N", "4 09.5 W") == plymouth_id
  expect add_waypoint(ann, "Lizard", "49 54.0 N", "5 12.0 W") == lizard_id
  expect add_waypoint(ann, "Newlyn", "50 06.0 N", "5 32.0 W") == newlyn_id
  expect add_waypoint(ann, "Lizard Pt", "49 54.3 N", "5 12.4 W") == lizard_pt_id
  ann
}

// Her route West is 1, has these stops and has version 1.
pub fn ann_with_route(ids: [Int] = west_stops) -> TestClient {
  ann = ann_with_waypoints()
  expect add_route(ann, "West", ids) == 1
  ann
}

// West has a passage too, which gives it version 2.
pub fn ann_with_passage(ids: [Int] = west_stops, overrides: Str? = none) -> TestClient {
  ann = ann_with_route(ids)
  expect ann.put(passage_path, passage(1, overrides)).status() == 200
  ann
}

// West sails from Lizard to Newlyn twice, with another stream each time.
pub fn ann_with_laps() -> TestClient {
  ann_with_passage(laps_stops, streams.on([(1, 90), (3, 270)]))
}

// West stops at Lizard Pt. Her route Home is 2, and stops at Lizard.
pub fn ann_with_duplicate() -> TestClient {
  ann = ann_with_route([plymouth_id, lizard_pt_id, newlyn_id])
  expect add_route(ann, "Home", [newlyn_id, lizard_id, plymouth_id]) == 2
  ann
}

// Returns Ann's phone and her tablet, on two copies of the server. Her route has a passage.
pub fn passage_on_two_copies() -> (TestClient, TestClient) {
  start_second_copy()
  (ann_with_passage(), sign_in_on_tablet("ann").with_port(second_port))
}

pub fn version_of_west(ann: TestClient) -> Int { ann.get("/routes/1").int_at("version") }

pub fn merge(sailor: TestClient, duplicate: Int = lizard_pt_id, into: Int = lizard_id) -> Reply {
  sailor.post("/waypoints/{duplicate}/merge", json.object().put("into", into).finish())
}
