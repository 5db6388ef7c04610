// Rhumb Voyage Planner: an HTTP service where sailors order their waypoints into routes, and get
// each leg's course and distance, what to steer and when they'll arrive. Any number of copies can
// share the database.
//
// NOTES.md lists the rules that must always hold, and README.md says what checks each.

import cores
import settings
import system
import server/account
import server/config
import server/db { Db }
import server/http
import server/members
import server/session
import server/session_sql
import server/tables
import server/verbs
import ./accounts
import ./database
import ./merges
import ./overrides
import ./passages
import ./rekeying
import ./routes
import ./sheet
import ./turns
import ./waypoints
import ./access

// Only saving or deleting a route, or a merge, writes to routes or their stops, except that saving
// or deleting a route's passage raises its version.
claim never uses access.editable_stops except [routes.add, routes.update, routes.replace_waypoint]

claim never uses access.editable_routes except [
  routes.add,
  routes.update,
  routes.remove,
  routes.raise_version,
  routes.replace_waypoint,
]

claim never uses routes.raise_version except [passages.save, passages.remove]
claim never uses routes.replace_waypoint except [merges.merge]

// Only saving or deleting a passage writes to passages or their overrides, except that saving a
// route deletes the overrides whose legs have gone, and a merge gives some their new keys.
claim never uses access.editable_passages except [passages.save, passages.remove]

claim never uses access.editable_overrides except [
  passages.save,
  overrides.check_laps_and_delete_lost,
  rekeying.follow_merge,
]

claim never uses overrides.check_laps_and_delete_lost except [routes.update]
claim never uses rekeying.follow_merge except [routes.replace_waypoint]

// Only saving or deleting a waypoint writes to waypoints. A merge deletes its duplicate that way.
claim never uses access.editable_waypoints except [
  waypoints.add,
  waypoints.update,
  waypoints.remove,
]

// There's no other way to write to any of them.
claim never uses tables.OfMember.writable except [
  access.editable_waypoints,
  access.editable_routes,
  access.editable_stops,
  access.editable_passages,
  access.editable_overrides,
]

// The library's own verbs don't look at a session again after a read, but listing sessions does.
claim never uses verbs.Verbs.read except [accounts.add_routes]
claim never uses verbs.Verbs.query
claim never uses verbs.Verbs.change_then

// Only signing out remotely ends a session by its id.
claim never uses members.end_session except [accounts.sign_out_remotely]

fn add_routes(edit router: http.Router<Text>) {
  // All other requests need a live session.
  claim before http.Router.adds(_, route, _) {
    route.entry is :credential or route.text is "POST /accounts" | "POST /sessions" | "GET /healthz"
  }

  router.with(http.Options { max_body: 65_536 }, group => {
    accounts.add_routes(edit group)
    waypoints.add_routes(edit group)
    routes.add_routes(edit group)
    passages.add_routes(edit group)
    merges.add_routes(edit group)
    sheet.add_routes(edit group)
  })

  router.health("/healthz", () => true)
}

// HOSTS lists the names that the server answers to, and DATABASE_URL names the database.
fn main() {
  system.private_file_modes()
  host = settings.host("HOST") else "127.0.0.1"
  port = settings.port("PORT") else 8080

  // A reply can be hundreds of times the size of its request, and is kept for a day of retries.
  http_config = http.Config { max_body: passages.max_body, max_kept_response: 8_192 }
  session.bearer_only()
  account.reserve_hash_memory()

  // Check the settings first, since a migration can't be undone.
  http_config.validate(host)

  // Transactions behave as if they ran one at a time, across all copies of the server. So what a
  // handler has checked is still true when it commits.
  var opened = db.open_from_settings(db.all_serializable())
  opened.migrate<database.Migrations>()

  cores.each(config.core_count(port), _ => {
    with Db = opened, session.Sessions = session_sql.in_db() {
      http.serve(
        host,
        port,
        http_config,
        accounts.identify_caller,
        http.json_errors,
        add_routes,
        order: turns.InTurns { max_body: http_config.max_body },
      )
    }
  })
}
