// Merging a waypoint that a sailor has saved twice. It's one transaction, so it happens in all of
// their routes or in none.
import error
import json { Json }
import server/db { Tx }
import server/http
import server/row_ids { Id }
import server/verbs { Verbs }
import ./access { Editor, Routes, Waypoints }
import ./legs { NauticalMiles }
import ./routes
import ./waypoints { Saved }

// A merge can't be undone, so a mistyped id mustn't send a route far away.
const max_distance: NauticalMiles = 1.000

// turns.stet gives this a queue of its own.
pub const endpoint = "POST /waypoints/:id/merge"

pub fn add_routes(edit router: http.Router<Text>) {
  // Don't give this more time than other requests. A sign-out has to outwait it, and at a minute or
  // more it might never get its turn.
  router.change(endpoint, merge)
}

data Entry is Json { into: Int }
data Merged is Json { route_ids: List<Id<Routes>> }

pub fn merge(editor: Editor, edit tx: Tx, id: Id<Waypoints>, entry: Entry) -> Merged {
  // Only two waypoints that were found fit to merge are merged, and the right way round.
  claim before routes.replace_waypoint(_, _, from, to) {
    any check_mergeable(gone, staying) returned _ { gone.id == from and staying.id == to }
  }

  // The one that's deleted is the one that the routes have just left.
  claim before waypoints.remove(_, _, removed) {
    routes.replace_waypoint(duplicate: removed) returned _
  }

  own = access.waypoints(editor.sailor)
  duplicate = error.found(tx.find<Saved>(own, id))
  kept = tx.find<Saved>(own, entry.into) else fail waypoints.unknown("into")
  check_mergeable(duplicate, kept)

  route_ids = routes.replace_waypoint(editor, edit tx, duplicate.id, kept.id)
  waypoints.remove(editor, edit tx, duplicate.id)
  Merged { route_ids }
}

fn check_mergeable(duplicate: Saved, kept: Saved) {
  claim if legs.between(duplicate.position(), kept.position()) returns leg {
    succeeds == (duplicate.id != kept.id and leg.distance <= 1)
  }

  if duplicate.id == kept.id {
    same = error.bad_request("is the waypoint that's being merged", code: "same_waypoint")
    fail error.with_field(same, "into")
  }

  if legs.between(duplicate.position(), kept.position()).distance > max_distance {
    fail error.conflict("the waypoints are over {max_distance} NM apart", code: "too_far_apart")
  }
}
