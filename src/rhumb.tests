import math { pi }
import ./position { Longitude }

fn at(latitude: Latitude, longitude: Longitude) -> Position { Position { latitude, longitude } }

// Courses and meters that were worked out to 50 digits in Python's mpmath, with a numerical
// integral for the meridian, and as arc / cos(course) on all but the legs that are exactly east or
// west.
const references = [
  // Plymouth to Cherbourg
  (at(50_358_333, -4_150_000), at(49_666_667, -1_616_667), 112.962101945, 197_203.6736),
  // Las Palmas to St Lucia
  (at(28_125_000, -15_416_667), at(14_083_333, -60_966_667), 251.758324092, 4_966_774.5723),
  // Auckland to Papeete, across the antimeridian
  (at(-36_833_333, 174_783_333), at(-17_533_333, -149_583_333), 58.611817485, 4_106_268.7859),
  // Honolulu to Sydney, across the equator too
  (at(21_300_000, -157_866_667), at(-33_850_000, 151_210_000), 221.545823903, 8_154_873.9155),
  // Half of the equator
  (at(0, 0), at(0, 180_000_000), 90.000000000, 20_037_508.3428),
  // Due west
  (at(-60_000_000, 10_000_000), at(-60_000_000, -100_000_000), 270.000000000, 6_138_000.1730),
  // A microdegree north of due east
  (at(45_000_000, 0), at(45_000_001, 180_000_000), 89.999999551, 14_192_430.1935),
  // Just inside the switch to the parallel's arc
  (at(45_000_000, 0), at(45_000_812, 180_000_000), 89.999635697, 14_192_330.0862),
  // Just outside it
  (at(45_000_000, 0), at(45_000_814, 180_000_000), 89.999634799, 14_192_329.8393),
  // A tiny change of latitude that's far from east-west
  (at(89_999_998, 0), at(89_999_999, 180_000_000), 77.557850125, 0.5184),
  // From near one pole to near the other
  (at(-89_999_999, 0), at(89_999_999, 180_000_000), 4.840159568, 20_075_521.2814),
  // A quarter meridian
  (at(0, 0), at(90_000_000, 77_000_000), 0.000000000, 10_001_965.7293),
  // Pole to pole
  (at(90_000_000, 0), at(-90_000_000, -50_000_000), 180.000000000, 20_003_931.4586),
  // The shortest leg
  (at(0, 0), at(1, 1), 45.192423216, 0.1569),
]

test "lines match the references, to a millimeter" {
  (from, to, course, meters) = references[each(0..references.size)]
  line = between(from, to)
  expect line.course is some(found) and (found - course).abs() < 1e-6
  expect (line.meters - meters).abs() < 0.001
}

test "two ways to write one place are no distance apart" {
  nowhere = Line { course: none, meters: 0.0 }
  expect between(at(10 * degree, 180 * degree), at(10 * degree, -180 * degree)) == nowhere
  expect between(at(-90 * degree, 0), at(-90 * degree, 50 * degree)) == nowhere
}

test "the way back is as long, and no line is longer than the Earth allows" (
  from: Position,
  to: Position,
) {
  meters = between(from, to).meters
  expect 0.0 <= meters < 22_000_000.0
  expect from.latitude == to.latitude or meters > 0.1
  expect (between(to, from).meters - meters).abs() < 0.001
}

// Dead reckoning, in small steps over the ellipsoid. It uses none of the module's formulas or
// constants. Returns how far from `to` it ends, in meters.
fn miss_after_sailing(from: Position, to: Position) -> F64 {
  line = between(from, to)
  course = (line.course else 0.0) * pi / 180.0
  (a, b, per_microdegree, steps) = (6_378_137.0, 6_356_752.314245179, pi / 180e6, 2_000)
  step = line.meters / F64(steps)
  var latitude = F64(from.latitude) * per_microdegree
  var longitude = F64(from.longitude) * per_microdegree
  for _ in 0..steps {
    // The classical Runge-Kutta method.
    var north = 0.0, ahead = latitude
    for (weight, reach) in [(1.0, 0.5), (2.0, 0.5), (2.0, 1.0), (1.0, 0.0)] {
      w = (a * ahead.cos()).hypot(b * ahead.sin())
      rise = step * course.cos() * w * w * w / (a * a * b * b)
      north += rise * weight / 6.0
      longitude += step * course.sin() * w / (a * a * ahead.cos()) * weight / 6.0
      ahead = latitude + rise * reach
    }

    latitude += north
  }

  off_east = (longitude - F64(to.longitude) * per_microdegree + pi).floor_mod(2.0 * pi) - pi
  a * (latitude - F64(to.latitude) * per_microdegree).hypot(off_east * latitude.cos())
}

// Nearer to a pole, the steps would have to be much smaller. The references cover those legs.
type Navigable = Int where -85 * degree <= it <= 85 * degree
type Drift = Int where -3_000 <= it <= 3_000

test "holding the course for the distance reaches the waypoint" (
  a: Navigable,
  b: Navigable,
  from: Longitude,
  to: Longitude,
) {
  expect miss_after_sailing(at(a, from), at(b, to)) < 0.01
}

test "a leg that's nearly due east or west reaches its waypoint too" (
  a: Navigable,
  drift: Drift,
  from: Longitude,
  to: Longitude,
) {
  expect miss_after_sailing(at(a, from), at(a + drift, to)) < 0.002
}
