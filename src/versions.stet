// Waypoints and routes have versions, so that a device can't save over a change that it hasn't
// seen.
import error

// Call this with the version that an update returned. The row is locked by then, so of two saves at
// one moment the second sees the first's version. Failing rolls the update back.
pub fn check_follows(based_on: Int?, saved_as: Int) {
  // A save that names a version never replaces a later one, and no other save is refused.
  claim succeeds == (based_on is none or based_on == saved_as - 1)

  if based_on is some(seen) and seen != saved_as - 1 {
    fail error.conflict("that isn't the current version, so fetch it again", code: "out_of_date")
  }
}
