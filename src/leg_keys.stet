// What makes a leg the same leg after its route has changed.
import sql { Row }

// `repeat` is how many earlier legs of the route run from the same waypoint to the same waypoint.
pub data LegKey { from_id: Int, to_id: Int, repeat: Int }
pub LegKey is Row

// Returns the key of each leg, in order.
pub fn along(waypoint_ids: [Int]) -> List<LegKey> {
  claim result.size == max(waypoint_ids.size - 1, 0)
  claim every at, key in result {
    key.from_id == waypoint_ids[at]
      and key.to_id == waypoint_ids[at + 1]
      and key.repeat == count_between(result[..at], key.from_id, key.to_id)
  }

  // No leg can be taken for another.
  claim every at, key in result {
    every earlier in 0..at { result[earlier] != key }
  }

  var keys = List<LegKey>(), seen = Map<(Int, Int), Int>()
  for at in 1..waypoint_ids.size {
    invariant every from: Int {
      every to: Int {
        (seen.get((from, to)) else 0) == count_between(keys, from, to)
      }
    }

    invariant every key in keys { key.repeat < (seen.get((key.from_id, key.to_id)) else 0) }

    (from_id, to_id) = (waypoint_ids[at - 1], waypoint_ids[at])
    repeat = seen.get((from_id, to_id)) else 0
    keys.push(LegKey { from_id, to_id, repeat })
    seen[(from_id, to_id)] = repeat + 1
  }

  keys
}

// Returns a route's stops after a merge.
pub fn merged(waypoint_ids: [Int], duplicate: Int, kept: Int) -> List<Int> {
  waypoint_ids.map(id => if id == duplicate { kept } else { id })
}

// A merge leaves alone the key of each leg that's at neither of its waypoints.
pub proof fn merge_keeps_other_keys(waypoint_ids: [Int], duplicate: Int, kept: Int) {
  claim if along(waypoint_ids) returns before
      and along(merged(waypoint_ids, duplicate, kept)) returns after {
    every at, key in before {
      if not [duplicate, kept].any(id => id == key.from_id or id == key.to_id) { after[at] == key }
    }
  }
}

pub spec fn count_between(keys: [LegKey], from_id: Int, to_id: Int) -> Int {
  keys.count(key => key.from_id == from_id and key.to_id == to_id)
}
