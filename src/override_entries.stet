// A passage's overrides as a sailor types them and reads them, each with its leg's number.
import error
import json { Json }
import ./coordinate
import ./fields
import ./overrides { LegNumber, Numbered, Override }
import ./steering { Drift, Speed, StreamSet }
import ./timetable { WaitMinutes }

pub data Entry {
  leg: LegNumber,
  speed_kn: Speed?,
  variation: Text?,
  wait_minutes: WaitMinutes?,
  set: StreamSet?,
  drift_kn: Drift?,
}

pub Entry is Json

// `by_leg` has each leg's override. Returns those that were given, in leg order.
pub fn list(by_leg: [Override?]) -> List<Entry> {
  var entries = List<Entry>()
  for at, given in by_leg {
    if given is some(override) { entries.push(view(override, at + 1)) }
  }

  entries
}

fn view(override: Override, leg: LegNumber) -> Entry {
  Entry {
    leg,
    speed_kn: override.speed_kn,
    variation: override.variation.map(angle => coordinate.format_longitude(angle)),
    wait_minutes: override.wait_minutes,
    set: override.stream_set,
    drift_kn: override.drift_kn,
  }
}

// Returns the overrides in the order that they were typed.
pub fn parse(entries: [Entry]) -> List<Numbered> {
  claim if succeeds {
    result.size == entries.size and every at, numbered in result {
      numbered.leg == entries[at].leg and numbered.override == entries[at].parse(at)
    }
  }

  var parsed = List<Numbered>(), named = Set<Int>()
  for at, entry in entries {
    if named.has(entry.leg) { fail refusal(at, "leg", error.bad_request("is named twice")) }
    named.add(entry.leg)
    parsed.push(Numbered { leg: entry.leg, override: entry.parse(at) })
  }

  parsed
}

fn Entry.parse(self, at: Int) -> Override {
  if (@set is none) != (@drift_kn is none) {
    missing = if @set is none { "set" } else { "drift_kn" }
    fail refusal(at, missing, error.bad_request("a stream needs both a set and a drift"))
  }

  Override {
    speed_kn: @speed_kn,
    variation: if @variation is some(text) {
      fields.parse_longitude(text, "overrides[{at}].variation")
    } else {
      none
    },
    wait_minutes: @wait_minutes,
    stream_set: @set,
    drift_kn: @drift_kn,
  }
}

pub fn check_legs(given: [Numbered], leg_count: Int) {
  claim succeeds == given.all(numbered => numbered.leg <= leg_count)

  if given.find_where(numbered => numbered.leg > leg_count) is some(at) {
    fail refusal(at, "leg", error.bad_request("isn't one of the route's legs", code: "unknown_leg"))
  }
}

fn refusal(at: Int, field: Str, take reason: error.Error) -> error.Error {
  error.with_field(reason, "overrides[{at}].{field}")
}
