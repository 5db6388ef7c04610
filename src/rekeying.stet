// A merge changes the keys of the legs at its two waypoints. This moves their overrides to the new
// keys, so that each stays on its leg.
import sql { Row }
import server/db { Tx }
import server/row_ids { Id }
import ./access { Editor, Routes }
import ./leg_keys
import ./overrides { Saved }

// A route's stops, in order.
data Chain is Row { route_id: Id<Routes>, stops: List<Int> }

// Keeps each override on its leg when the stops at `duplicate` become stops at `kept`. Call it
// before they do. The legs at `kept` get new keys too, since their pairs may now recur.
pub fn follow_merge(
  editor: Editor,
  edit tx: Tx,
  route_ids: [Id<Routes>],
  duplicate: Int,
  kept: Int,
) {
  // They're taken out and put back, because one's new key may be another's old one.
  table = access.editable_overrides(editor)
  by_route = tx.execute_all<Saved>("""
    delete from {table} where route_id = any({route_ids})
      and (from_id in ({duplicate}, {kept}) or to_id in ({duplicate}, {kept}))
    returning *
    """)
    .group_by(saved => saved.route_id)
  chains = tx.all<Chain>("""
    select route_id, array_agg(waypoint_id order by number) as stops
    from {access.stops(editor.sailor)} where route_id = any({by_route.keys()}) group by route_id
    """)
  _ = tx.insert_all(table, chains.flat_map(chain => {
    rows = by_route.get(chain.route_id) else panic("only these routes were read")
    rekeyed(rows, chain.stops, duplicate, kept)
  }))
}

// Gives one route's rows the keys that their legs have after a merge. A row that isn't on any of
// its legs is left out.
fn rekeyed(rows: [Saved], stops: [Int], duplicate: Int, kept: Int) -> List<Saved> {
  spec before = leg_keys.along(stops)
  spec after = leg_keys.along(leg_keys.merged(stops, duplicate, kept))

  // What was given for one leg is never put on another.
  claim every row in result {
    any at in 0..before.size {
      row.key == after[at] and rows.has(Saved { ..row, key: before[at] })
    }
  }

  // No leg loses its override.
  claim every at in 0..before.size {
    if rows.any(saved => saved.key == before[at]) { result.any(row => row.key == after[at]) }
  }

  new_keys = leg_keys.along(leg_keys.merged(stops, duplicate, kept))
  by_key = Map.of(rows, saved => (saved.key, saved))
  var moved = List<Saved>()
  for at, key in leg_keys.along(stops) {
    if by_key.get(key) is some(saved) { moved.push(Saved { ..saved, key: new_keys[at] }) }
  }

  moved
}
