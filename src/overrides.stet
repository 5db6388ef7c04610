// What a sailor gives for one leg of a passage. It's saved under the leg's key and not its number,
// so it follows that leg when the route is reordered.
import sql { Row }
import server/db { Tx }
import server/http { SignedIn }
import server/row_ids { Id }
import ./access { Editor, Overrides, Routes }
import ./laps
import ./leg_keys { LegKey }
import ./position { Longitude }
import ./steering { Drift, Speed, Stream, StreamSet }
import ./timetable { Conditions, WaitMinutes }

pub data Override {
  speed_kn: Speed?,
  variation: Longitude?,
  wait_minutes: WaitMinutes?,
  stream_set: StreamSet?,
  drift_kn: Drift?,
}

pub Override is Row

pub fn Override.applied_to(self, usual: Conditions) -> Conditions {
  Conditions {
    speed: @speed_kn else usual.speed,
    variation: @variation else usual.variation,
    stream: if (@stream_set, @drift_kn) is (some(set), some(drift)) {
      Stream { set, drift }
    } else {
      usual.stream
    },
    wait_minutes: @wait_minutes else usual.wait_minutes,
  }
}

pub type LegNumber = Int where it >= 1
pub data Numbered { leg: LegNumber, override: Override }

// ## The table

pub data Saved { route_id: Id<Routes>, key: LegKey, override: Override }
pub Saved is Row

// Returns the override of each of these legs.
pub fn load(
  sailor: SignedIn<Text>,
  edit tx: Tx,
  route_id: Id<Routes>,
  keys: [LegKey],
) -> List<Override?> {
  // A leg only gets what was read under its own key, and goes without only if there's no such row.
  claim if succeeds {
    last db.Tx.all<Saved> returned rows and result.size == keys.size and every at, found in result {
      if found is some(override) {
        any saved in rows { saved.key == keys[at] and saved.override == override }
      } else {
        every saved in rows { saved.key != keys[at] }
      }
    }
  }

  rows = tx.all<Saved>("select * from {access.overrides(sailor)} where route_id = {route_id}")
  by_key = Map.of(rows, saved => (saved.key, saved.override))
  keys.map(key => by_key.get(key))
}

// `keys` are those of the route's legs, which the overrides' numbers count.
pub fn replace_all(
  editor: Editor,
  edit tx: Tx,
  route_id: Id<Routes>,
  keys: [LegKey],
  given: [Numbered],
) {
  require given.all(numbered => numbered.leg <= keys.size)

  // Each is inserted for this route, under the key of the leg that it names.
  claim if succeeds { db.Tx.insert_all.calls.size == 1 }
  claim before db.Tx.insert_all<Overrides, sql.OneOwner, Saved>(_, _, items) {
    items.size == given.size and every at, saved in items {
      saved.route_id == route_id
        and saved.key == keys[given[at].leg - 1]
        and saved.override == given[at].override
    }
  }

  table = access.editable_overrides(editor)
  tx.execute("delete from {table} where route_id = {route_id}")
  _ = tx.insert_all(table, given.map(numbered => Saved {
    route_id,
    key: keys[numbered.leg - 1],
    override: numbered.override,
  }))
}

// Call this before a route's stops are replaced. It refuses new ones that could put an override on
// another lap. Otherwise it deletes the overrides whose legs have gone, so that they can't come
// back.
pub fn check_laps_and_delete_lost(
  editor: Editor,
  edit tx: Tx,
  route_id: Id<Routes>,
  new_stops: [Int],
) {
  table = access.editable_overrides(editor)
  overridden = tx.all<LegKey>("select * from {table} where route_id = {route_id}")
  if overridden.is_empty() { return }

  old_stops = tx.all<Int>("""
    select waypoint_id from {access.stops(editor.sailor)} where route_id = {route_id} order by number
    """)
  keys = leg_keys.along(new_stops)
  laps.check(Set.of(overridden), leg_keys.along(old_stops), keys)

  from_ids = keys.map(key => key.from_id)
  to_ids = keys.map(key => key.to_id)
  repeats = keys.map(key => key.repeat)
  tx.execute("""
    delete from {table}
    where route_id = {route_id} and (from_id, to_id, repeat) not in (
      select * from unnest({from_ids}::bigint[], {to_ids}::bigint[], {repeats}::bigint[]))
    """)
}
