// What to steer on each leg of a passage, and when it begins and ends.
import json { Json }
import ./legs { Course, Leg, NauticalMiles }
import ./position { Longitude }
import ./steering { GroundSpeed, Speed, Stream }
import ./zoned { Time }

pub type WaitMinutes = Int where 0 <= it <= 43_200

// How one leg is sailed.
pub data Conditions {
  speed: Speed,
  variation: Longitude,
  stream: Stream? = none,
  wait_minutes: WaitMinutes = 0,
}

pub type Warning = stream_too_strong

// A time is none if the boat never gets that far, or does so after the year 9999.
pub data Sailing {
  true_heading: Course? = none,
  magnetic_heading: Course? = none,
  ground_speed_kn: GroundSpeed? = none,
  depart: Time?,
  arrive: Time? = none,
  warning: Warning? = none,
}

pub Sailing is Json { writes_null = true }

pub data Timetable { sailings: List<Sailing>, arrive: Time? }

pub fn along(depart: Time, route: [Leg], conditions: [Conditions]) -> Timetable {
  require conditions.size == route.size

  // Each leg is sailed in its own conditions, from the end of the one before.
  claim result.sailings.size == route.size
  claim every at, sailing in result.sailings {
    sailing == sail(reached(depart, result.sailings, at), route[at], conditions[at])
  }

  claim result.arrive == reached(depart, result.sailings, route.size)
  claim runs_forward(depart, result.sailings)

  var sailings = List<Sailing>(), arrive: Time? = depart
  for at, leg in route {
    sailing = sail(arrive, leg, conditions[at])
    arrive = sailing.arrive
    sailings.push(sailing)
  }

  Timetable { sailings, arrive }
}

// When the boat has sailed this many legs.
spec fn reached(depart: Time, sailings: [Sailing], count: Int) -> Time? {
  if 0 < count <= sailings.size { sailings[count - 1].arrive } else { depart }
}

spec fn runs_forward(depart: Time, sailings: [Sailing]) -> Bool {
  every at, sailing in sailings {
    is_in_order(reached(depart, sailings, at), sailing.depart)
      and is_in_order(sailing.depart, sailing.arrive)
  }
}

// Both are on one clock, and nothing comes after a time that's never reached.
pub spec fn is_in_order(first: Time?, second: Time?) -> Bool {
  if second is some(then) {
    first is some(start) and start.offset == then.offset and start.reading <= then.reading
  }
}

// `end` is this long after `start`. It's none just if `start` is, or if it would be in the year
// 10000.
spec fn is_after(end: Time?, start: Time?, seconds: Int) -> Bool {
  if start is some(from) and from.reading + seconds < 253_402_300_800 {
    end is some(to) and to.offset == from.offset and to.reading == from.reading + seconds
  } else {
    end is none
  }
}

// `ready` is when the boat reaches the leg's first waypoint.
pub fn sail(ready: Time?, leg: Leg, conditions: Conditions) -> Sailing {
  claim is_in_order(ready, result.depart) and is_in_order(result.depart, result.arrive)
  claim is_after(result.depart, ready, conditions.wait_minutes * 60)
  claim if result.ground_speed_kn is some(speed) {
    is_after(result.arrive, result.depart, seconds_to_sail(leg.distance, speed))
  }

  claim if result.true_heading is some(heading) {
    result.magnetic_heading == steering.magnetic(heading, conditions.variation)
  }

  // A leg has no heading or speed just if it goes nowhere, or it has a warning and is never
  // finished.
  claim (result.true_heading is none) == (leg.course is none or result.warning is not none)
  claim (result.ground_speed_kn is none) == (result.true_heading is none)
  claim if result.warning is not none { result.arrive is none }
  claim if leg.course is none {
    result == Sailing { depart: result.depart, arrive: result.depart }
  }

  depart = later(ready, conditions.wait_minutes * 60)
  course = leg.course else return Sailing { depart, arrive: depart }
  held = steering.hold(course, conditions.speed, conditions.stream)
    else return Sailing { depart, warning: :stream_too_strong }
  Sailing {
    true_heading: held.true_heading,
    magnetic_heading: steering.magnetic(held.true_heading, conditions.variation),
    ground_speed_kn: held.ground_speed,
    depart,
    arrive: later(depart, seconds_to_sail(leg.distance, held.ground_speed)),
  }
}

fn later(time: Time?, seconds: Size) -> Time? { (try time).plus(seconds) }

// Half a second goes up.
fn seconds_to_sail(distance: NauticalMiles, speed: GroundSpeed) -> Size {
  require distance >= 0

  // A thousandth of a mile takes 360 seconds at a hundredth of a knot.
  claim (2 * result - 1) * speed.units <= 2 * distance.units * 360 < (2 * result + 1) * speed.units

  (distance.units * 720 + speed.units) / (2 * speed.units)
}
