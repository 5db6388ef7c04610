// A route's one saved passage. Headings and times are worked out as it's read, so they follow the
// route and its waypoints.
import error
import format { Flat }
import json { Json }
import sql { Row }
import server/db { Tx }
import server/http { SignedIn }
import server/row
import server/row_ids { Id }
import server/verbs { Verbs }
import ./access { Editor, Passages, Routes }
import ./coordinate
import ./fields
import ./leg_keys { LegKey }
import ./override_entries
import ./overrides { Override }
import ./position { Longitude }
import ./reads
import ./routes { Plan, PlannedLeg }
import ./steering { Speed }
import ./timetable { Conditions, Sailing, Timetable }
import ./versions
import ./zoned { Time }

// The longest route, with a full override on each leg, takes over 100 KB.
pub const max_body = 262_144

pub fn add_routes(edit router: http.Router<Text>) {
  reads.query(edit router, "GET /routes/:id/passage", show)
  router.change("DELETE /routes/:id/passage", remove)

  router.with(http.Options { max_body }, group => { group.change("PUT /routes/:id/passage", save) })
}

// ## Reading

data Saved is Row { depart: Time, speed_kn: Speed, variation: Longitude }

pub data Passage {
  version: Int,
  depart: Time,
  speed_kn: Speed,
  variation: Text,
  overrides: List<override_entries.Entry>,
  legs: List<PassageLeg>,
  arrive: Time?,
}

pub Passage is Json { writes_null = true }

pub data PassageLeg { planned: Flat<PlannedLeg>, sailing: Flat<Sailing> }
pub PassageLeg is Json { writes_null = true }

// A passage, and the conditions that each of its legs was worked out in.
pub data Worked { passage: Passage, conditions: List<Conditions> }

fn show(sailor: SignedIn<Text>, edit tx: Tx, id: Id<Routes>) -> Passage {
  load(sailor, edit tx, routes.show(sailor, edit tx, id)).passage
}

pub fn load(sailor: SignedIn<Text>, edit tx: Tx, plan: Plan) -> Worked {
  saved = tx.one<Saved>("""
    select depart, speed_kn, variation from {access.passages(sailor)} where route_id = {plan.id}
    """)
    else fail no_passage()
  work_out(plan, saved, overrides.load(sailor, edit tx, plan.id, keys_of(plan)))
}

fn keys_of(plan: Plan) -> List<LegKey> {
  leg_keys.along(plan.waypoints.map(waypoint => waypoint.id.value))
}

fn no_passage() -> error.Error {
  error.new(404, "the route has no passage", code: "no_passage")
}

// `given` has each leg's override.
fn work_out(plan: Plan, saved: Saved, given: [Override?]) -> Worked {
  require given.size == plan.legs.size
  claim result.passage.legs.size == plan.legs.size and result.conditions.size == plan.legs.size

  // Each leg has its own override, or else just what the passage gives.
  spec unchanged = Conditions { speed: saved.speed_kn, variation: saved.variation }
  claim every at, own in result.conditions {
    own == if given[at] is some(override) { override.applied_to(unchanged) } else { unchanged }
  }

  // It's shown with its own course and distance, and sailed from the end of the leg before.
  claim every at, leg in result.passage.legs {
    planned = plan.legs[at]
    leg.planned.value == planned
      and leg.sailing.value
        == timetable.sail(reached(result.passage, at), planned.line.value, result.conditions[at])
  }

  claim result.passage.depart == saved.depart
  claim result.passage.arrive == reached(result.passage, plan.legs.size)

  // The times never run backward.
  claim every at, leg in result.passage.legs {
    timetable.is_in_order(reached(result.passage, at), leg.sailing.value.depart)
      and timetable.is_in_order(leg.sailing.value.depart, leg.sailing.value.arrive)
  }

  conditions = conditions_of(saved, given)
  times = timetable.along(saved.depart, plan.legs.map(leg => leg.line.value), conditions)
  Worked { passage: view(plan, saved, given, times), conditions }
}

fn conditions_of(saved: Saved, given: [Override?]) -> List<Conditions> {
  usual = Conditions { speed: saved.speed_kn, variation: saved.variation }
  given.map(override => override?.applied_to(usual) else usual)
}

fn view(plan: Plan, saved: Saved, given: [Override?], times: Timetable) -> Passage {
  Passage {
    version: plan.version,
    depart: saved.depart,
    speed_kn: saved.speed_kn,
    variation: coordinate.format_longitude(saved.variation),
    overrides: override_entries.list(given),
    legs: List.filled_by(plan.legs.size, at => PassageLeg {
      planned: Flat(plan.legs[at]),
      sailing: Flat(times.sailings[at]),
    }),
    arrive: times.arrive,
  }
}

// When the boat has sailed this many legs.
spec fn reached(passage: Passage, count: Int) -> Time? {
  if 0 < count <= passage.legs.size {
    passage.legs[count - 1].sailing.value.arrive
  } else {
    passage.depart
  }
}

// ## Writing

data Entry {
  version: Int,
  depart: Time,
  speed_kn: Speed,
  variation: Text,
  overrides: List<override_entries.Entry> = [],
}

Entry is Json

// Only the passage is sent. The ids in the rest keep a retry from showing it once it, or a waypoint
// of one of its legs, has been deleted.
data Receipt { id: Id<Passages>, legs: List<PlannedLeg>, passage: Passage }
Receipt is row_ids.Searchable { skip passage }

Receipt is http.Reply {
  fn respond(take self) -> http.Response { http.json(200, json.encode(@passage)) }
}

fn save(editor: Editor, edit tx: Tx, id: Id<Routes>, entry: Entry) -> Receipt {
  // Legs are only counted in the route as it was read after its version was found to be the one
  // named.
  claim if succeeds { overrides.replace_all(route_id: id) returned _ }
  claim before routes.show(_, _, _) {
    last routes.raise_version(id: id) returned saved_as and saved_as == entry.version + 1
  }

  claim before overrides.replace_all(_, _, _, keys, replacements) {
    last routes.show(id: id) returned shown
      and keys == keys_of(shown)
      and replacements == override_entries.parse(entry.overrides)
  }

  variation = fields.parse_longitude(entry.variation, "variation")
  given = override_entries.parse(entry.overrides)
  versions.check_follows(entry.version, routes.raise_version(editor, edit tx, id))
  passage_id = row.required(tx.execute_one<Id<Passages>>("""
    insert into {access.editable_passages(editor)} (route_id, depart, speed_kn, variation)
    values ({id}, {entry.depart}, {entry.speed_kn}, {variation})
    on conflict (sailor_id, route_id) do update
    set depart = excluded.depart, speed_kn = excluded.speed_kn, variation = excluded.variation
    returning id
    """))
  plan = routes.show(editor.sailor, edit tx, id)
  override_entries.check_legs(given, plan.legs.size)
  overrides.replace_all(editor, edit tx, id, keys_of(plan), given)
  Receipt { id: passage_id, legs: plan.legs, passage: load(editor.sailor, edit tx, plan).passage }
}

fn remove(editor: Editor, edit tx: Tx, id: Id<Routes>) {
  _ = routes.raise_version(editor, edit tx, id)
  _ = tx.execute_one<Int>(
    "delete from {access.editable_passages(editor)} where route_id = {id} returning id"
  ) else fail no_passage()
}
