// A route may sail one pair of waypoints on several laps. If a save changes how many, its stops
// don't always show which lap an override was for, and then it's refused.
import error
import ./leg_keys { LegKey }

// `before` and `after` are the keys of a route's legs, and `overridden` are those with an override.
pub fn check(overridden: Set<LegKey>, before: [LegKey], after: [LegKey]) {
  // If a pair is now sailed more or less often, each of its overrides is either deleted, or is on
  // the same leg of a route that's unchanged up to there.
  claim every at, key in before {
    laps = leg_keys.count_between(after, key.from_id, key.to_id)
    if succeeds
        and overridden.has(key)
        and laps != leg_keys.count_between(before, key.from_id, key.to_id) {
      not after.has(key) or (at < after.size and after[..at + 1] == before[..at + 1])
    }
  }

  // Nothing else is refused.
  claim if fails {
    not after.starts_with(before) and any key in before {
      laps = leg_keys.count_between(after, key.from_id, key.to_id)
      overridden.has(key)
        and laps > 0
        and laps != leg_keys.count_between(before, key.from_id, key.to_id)
    }
  }

  for at, key in before {
    if overridden.has(key) and is_ambiguous(key, before, after) {
      fail error.conflict(
        "take the override on leg {at + 1} out first, since these stops don't show which lap it's for",
        code: "ambiguous_overrides",
      )
    }
  }
}

// Whether the new keys can't show which lap this leg has become. They can if its pair is sailed as
// often as it was, or not at all, or if legs have only been added at the end.
fn is_ambiguous(key: LegKey, before: [LegKey], after: [LegKey]) -> Bool {
  laps = laps_of(key, after)
  laps > 0 and laps != laps_of(key, before) and not after.starts_with(before)
}

fn laps_of(leg: LegKey, keys: [LegKey]) -> Int {
  keys.count(key => key.from_id == leg.from_id and key.to_id == leg.to_id)
}
