// What makes a leg the same leg after its route has changed.
import sql { Row }

// `repeat` is how many earlier legs of the route run from the same waypoint to the same waypoint.
pub data LegKey { from_id: Int, to_id: Int, repeat: Int }
pub LegKey is Row

// Returns the key of each leg, in order.
pub fn along(waypoint_ids: [Int]) -> List<LegKey> {
  var keys = List<LegKey>(), seen = Map<(Int, Int), Int>()
  for at in 1..waypoint_ids.size {
    (from_id, to_id) = (waypoint_ids[at - 1], waypoint_ids[at])
    repeat = seen.get((from_id, to_id)) else 0
    keys.push(LegKey { from_id, to_id, repeat })
    seen[(from_id, to_id)] = repeat + 1
  }

  keys
}
