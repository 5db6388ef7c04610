// Rhumb lines on the WGS 84 ellipsoid. A rhumb line crosses every meridian at the same angle.
import ./position { Latitude, Position, degree }

const equatorial_radius = 6_378_137.0  // in meters
const flattening = 1.0 / 298.257223563
const eccentricity_squared = flattening * (2.0 - flattening)
const eccentricity = eccentricity_squared.sqrt()

// A leg is nearly due east or west if its isometric latitude changes by less than this, in radians.
// Here the parallel's arc and the general formula are both within a millimeter, on the longest leg.
// Above it the first gets worse, and below it the second.
const nearly_east_west = 2e-5

// `course` is in degrees clockwise from true north, and from 0 to 360. A line that goes nowhere
// has none.
pub data Line { course: F64?, meters: F64 }

pub fn between(from: Position, to: Position) -> Line {
  claim not (result.meters < 0.0)
  claim if from == to { result.meters == 0.0 and result.course is none }
  claim if result.course is some(course) {
    is_in_quadrant(
      course,
      to.latitude - from.latitude,
      position.longitude_difference(from.longitude, to.longitude),
    )
  }

  eastward = position.longitude_difference(from.longitude, to.longitude)
  if from.latitude == to.latitude and (eastward == 0 or from.is_pole()) {
    return Line { course: none, meters: 0.0 }
  }

  northing = meridian_arc(from.latitude, to.latitude)
  departure = radians(eastward.abs()) * mean_parallel_radius(from, to, northing)
  off_meridian = departure.atan2(northing.abs()).to_degrees()
  Line {
    course: course_in_quadrant(off_meridian, to.latitude - from.latitude, eastward),
    meters: (northing * northing + departure * departure).sqrt(),
  }
}

// The quadrant comes from whole microdegrees, so no rounding can turn a course the wrong way.
fn course_in_quadrant(off_meridian: F64, northward: Int, eastward: Int) -> F64 {
  require 0.0 <= off_meridian <= 90.0
  claim is_in_quadrant(result, northward, eastward)

  off_north = if northward < 0 { 180.0 - off_meridian } else { off_meridian }
  if eastward < 0 { 360.0 - off_north } else { off_north }
}

pub spec fn is_in_quadrant(course: F64, northward: Int, eastward: Int) -> Bool {
  match (northward >= 0, eastward >= 0) {
    (true, true) => 0.0 <= course <= 90.0
    (false, true) => 90.0 <= course <= 180.0
    (false, false) => 180.0 <= course <= 270.0
    (true, false) => 270.0 <= course <= 360.0
  }
}

// Returns the meters that a leg makes good to the east for each radian of longitude. Dividing by
// the change in isometric latitude is what gives tan(course) = Δlongitude / Δisometric latitude.
fn mean_parallel_radius(from: Position, to: Position, northing: F64) -> F64 {
  // A pole's isometric latitude is infinite, so the leg follows a meridian.
  if from.is_pole() or to.is_pole() { return 0.0 }

  change = isometric_latitude(to.latitude) - isometric_latitude(from.latitude)
  if change.abs() < nearly_east_west { return parallel_radius(middle(from.latitude, to.latitude)) }
  northing / change
}

fn isometric_latitude(latitude: Latitude) -> F64 {
  angle = radians(latitude)
  angle.tan().asinh() - eccentricity * (eccentricity * angle.sin()).atanh()
}

fn parallel_radius(latitude_radians: F64) -> F64 {
  sine = latitude_radians.sin()
  equatorial_radius * latitude_radians.cos() / (1.0 - eccentricity_squared * sine * sine).sqrt()
}

// Helmert's series for the distance from the equator, which is good to a micrometer. Its terms are
// the latitude itself, and the sines of 2, 4, 6 and 8 times it.
const n = flattening / (2.0 - flattening)
const linear_term = 1.0 + n.powi(2) / 4.0 + n.powi(4) / 64.0

const sine_terms = [
  -3.0 / 2.0 * (n - n.powi(3) / 8.0),
  15.0 / 16.0 * (n.powi(2) - n.powi(4) / 4.0),
  -35.0 / 48.0 * n.powi(3),
  315.0 / 512.0 * n.powi(4),
]

// Returns the meters along a meridian, which are negative to the south.
fn meridian_arc(from: Latitude, to: Latitude) -> F64 {
  span = radians(to - from)
  var sum = linear_term * span
  for index, term in sine_terms {
    // This is sin(2k·to) - sin(2k·from), as a product, so that a short arc loses no digits.
    k = F64(index + 1)
    sum += term * 2.0 * (2.0 * k * middle(from, to)).cos() * (k * span).sin()
  }

  equatorial_radius / (1.0 + n) * sum
}

fn middle(from: Latitude, to: Latitude) -> F64 { radians(from + to) / 2.0 }
fn radians(microdegrees: Int) -> F64 { (F64(microdegrees) / F64(degree)).to_radians() }
