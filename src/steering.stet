// What to steer so as to hold a course through a stream, and how fast that is over the ground.
import ./legs { Course }
import ./position { Longitude }

pub type Knots = Decimal(2)

// Through the water.
pub type Speed = Knots where 0.1 <= it <= 60

// A stream's set is the direction that it flows toward, in degrees true, and its drift is its
// speed.
pub type StreamSet = Int where 0 <= it <= 359
pub type Drift = Knots where 0 <= it <= 20
pub data Stream { set: StreamSet, drift: Drift }

pub type GroundSpeed = Knots where it >= 0.1
pub data Steering { true_heading: Course, ground_speed: GroundSpeed }

// Angles and speeds are worked in hundredths, of a degree and of a knot.
const full_turn = 36_000
const right_angle = 9_000
const least_ground_speed = 10.0

// Returns none if no heading makes good 0.1 knots along the course.
pub fn hold(course: Course, speed: Speed, stream: Stream?) -> Steering? {
  flow = stream else return Steering { true_heading: course, ground_speed: speed }
  (boat, drift) = (F64(speed.units), F64(flow.drift.units))
  off_course = flow.set * 100 - course.units
  (along, across) = (drift * sine(off_course + right_angle), drift * sine(off_course))
  if across.abs() > boat { return none }

  // Unless the stream alone is fast enough, the boat has to supply the rest of the triangle. This
  // is the law of cosines, which has no root to round, so exactly 0.1 knots is made good.
  least = least_ground_speed
  if along < least and boat * boat < least * least + drift * drift - 2.0 * least * along {
    return none
  }

  // The boat cancels what's across the course. Of the two headings that do, this one points ahead,
  // and so is the faster.
  ahead = (boat * boat - across * across).sqrt()
  allowance = (across / boat).asin().to_degrees() * 100.0
  Steering {
    true_heading: Course.units((course.units + nearest(-allowance)).floor_mod(full_turn)),
    ground_speed: Knots.units(nearest(along + ahead)),
  }
}

// This is exact where the sine is 0, ½ or 1, which is where a boat can be just fast enough.
fn sine(hundredths: Int) -> F64 {
  angle = hundredths.floor_mod(full_turn)
  in_half = angle % (2 * right_angle)
  acute = min(in_half, 2 * right_angle - in_half)
  size = if acute == 3_000 { 0.5 } else { (F64(acute) / 100.0).to_radians().sin() }
  if angle > 2 * right_angle { -size } else { size }
}

fn nearest(hundredths: F64) -> Int {
  (hundredths + 0.5).floor().to_int() else panic("a heading and a speed are finite")
}

// Variation is in microdegrees, and east is positive, as for a longitude.
pub fn magnetic(true_heading: Course, variation: Longitude) -> Course {
  // Give or take whole turns, it's the nearest hundredth of a degree, and a half goes up.
  spec exact = true_heading.units * 10_000 - variation
  claim (exact - result.units * 10_000 + 5_000).floor_mod(360_000_000) < 10_000

  microdegrees = true_heading.units * 10_000 - variation
  Course.units((microdegrees + 5_000).floor_div(10_000).floor_mod(full_turn))
}
