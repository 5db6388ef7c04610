// What to steer on each leg of a passage, and when it begins and ends.
import json { Json }
import ./legs { Course, Leg, NauticalMiles }
import ./position { Longitude }
import ./steering { GroundSpeed, Speed, Stream }
import ./zoned { Time }

pub type WaitMinutes = Int where 0 <= it <= 43_200

// How one leg is sailed.
pub data Conditions {
  speed: Speed,
  variation: Longitude,
  stream: Stream? = none,
  wait_minutes: WaitMinutes = 0,
}

pub type Warning = stream_too_strong

// A time is none if the boat never gets that far, or does so after the year 9999.
pub data Sailing {
  true_heading: Course? = none,
  magnetic_heading: Course? = none,
  ground_speed_kn: GroundSpeed? = none,
  depart: Time?,
  arrive: Time? = none,
  warning: Warning? = none,
}

pub Sailing is Json { writes_null = true }

pub data Timetable { sailings: List<Sailing>, arrive: Time? }

pub fn along(depart: Time, route: [Leg], conditions: [Conditions]) -> Timetable {
  require conditions.size == route.size

  var sailings = List<Sailing>(), arrive: Time? = depart
  for at, leg in route {
    sailing = sail(arrive, leg, conditions[at])
    arrive = sailing.arrive
    sailings.push(sailing)
  }

  Timetable { sailings, arrive }
}

// `ready` is when the boat reaches the leg's first waypoint.
fn sail(ready: Time?, leg: Leg, conditions: Conditions) -> Sailing {
  depart = later(ready, conditions.wait_minutes * 60)
  course = leg.course else return Sailing { depart, arrive: depart }
  held = steering.hold(course, conditions.speed, conditions.stream)
    else return Sailing { depart, warning: :stream_too_strong }
  Sailing {
    true_heading: held.true_heading,
    magnetic_heading: steering.magnetic(held.true_heading, conditions.variation),
    ground_speed_kn: held.ground_speed,
    depart,
    arrive: later(depart, seconds_to_sail(leg.distance, held.ground_speed)),
  }
}

fn later(time: Time?, seconds: Size) -> Time? { (try time).plus(seconds) }

// Half a second goes up.
fn seconds_to_sail(distance: NauticalMiles, speed: GroundSpeed) -> Size {
  (distance.units * 720 + speed.units) / (2 * speed.units)
}
