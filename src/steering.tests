import math { pi }

fn through(course: Course, speed: Speed, set: StreamSet, drift: Drift) -> (Course, Knots)? {
  steering = try hold(course, speed, Stream { set, drift })
  (steering.true_heading, steering.ground_speed)
}

test "the boat heads up into a stream that crosses its course" {
  expect through(312.95, 6, 45, 1.5) == (298.48, 5.76)
  expect through(0, 6, 45, 1.5) == (349.82, 6.97)
  expect through(350, 5, 260, 2.5) == (20.00, 4.33)
}

test "with no drift, the heading is the course" (course: Course, speed: Speed, set: StreamSet) {
  expect hold(course, speed, none) == Steering { true_heading: course, ground_speed: speed }
  expect through(course, speed, set, 0) == (course, speed)
}

test "a stream that's faster than the boat can be used, on the faster of two headings" {
  expect through(237.10, 5, 250, 6) == (221.56, 10.67)
  expect through(90, 0.1, 90, 20) == (90.00, 20.10)
}

test "a stream is too strong if it stops the boat, or sweeps it off its course" {
  expect through(237.10, 5, 57, 5) is none
  expect through(237.10, 5, 147, 6) is none
  expect through(0, 5, 90, 5) is none
}

// Returns the ground speed in a stream that sets this many degrees off the course. It's the same on
// each course of whole degrees, and on either side.
fn made_good(off_course: Int, speed: Speed, drift: Drift) -> Knots? {
  first = through(0, speed, off_course, drift)?.1
  for course in 0..360 {
    for set in [course + off_course, course - off_course] {
      expect through(Course(course), speed, set.floor_mod(360), drift)?.1 == first
    }
  }

  first
}

test "exactly 0.1 knots is enough, and less isn't, even if it rounds to that" {
  expect made_good(180, 5, 4.9) == 0.10 and made_good(180, 5, 4.91) is none
  expect made_good(90, 0.26, 0.24) == 0.10
  expect made_good(120, 0.14, 0.06) == 0.10
  expect made_good(60, 0.14, 0.16) == 0.10
  expect made_good(90, 0.1, 0.01) is none  // It's 0.0995.
}

test "a boat that can just cancel the stream heads square to its course" {
  expect made_good(30, 3, 6) == 5.20 and made_good(30, 2.99, 6) is none
  expect through(0, 3, 330, 6) == (90.00, 5.20)
}

// Returns the knots along the course and across it, for a boat that holds this heading. It adds the
// two velocities, and uses none of the module's formulas.
fn velocity(course: Course, heading: F64, speed: Speed, stream: Stream) -> (F64, F64) {
  boat = (heading - F64(course)) * pi / 180.0
  water = (F64(stream.set) - F64(course)) * pi / 180.0
  (
    F64(speed) * boat.cos() + F64(stream.drift) * water.cos(),
    F64(speed) * boat.sin() + F64(stream.drift) * water.sin(),
  )
}

// Searches by halves for the heading, within 90° of the course, that isn't set to either side.
fn search_for_heading(course: Course, speed: Speed, stream: Stream) -> F64 {
  var port = F64(course) - 90.0, starboard = F64(course) + 90.0
  for _ in 0..60 {
    middle = (port + starboard) / 2.0
    if velocity(course, middle, speed, stream).1 < 0.0 { port = middle } else { starboard = middle }
  }

  port
}

fn expect_as_searched(course: Course, speed: Speed, stream: Stream) {
  heading = search_for_heading(course, speed, stream)
  (along, across) = velocity(course, heading, speed, stream)
  if hold(course, speed, stream) is some(steering) {
    expect across.abs() < 1e-12 and along > 0.1 - 1e-6
    expect (F64(steering.ground_speed) - along).abs() < 0.005 + 1e-6
    off = (F64(steering.true_heading) - heading + 180.0).floor_mod(360.0) - 180.0
    expect off.abs() < 0.005 + 1e-5
  } else {
    expect across.abs() > 1e-12 or along < 0.1
  }
}

test "the heading and the speed are the nearest to those that hold the course" (
  course: Course,
  speed: Speed,
  stream: Stream,
) {
  expect_as_searched(course, speed, stream)
}

test "the heading and the speed are the nearest for each set, in a slower, equal or faster stream" {
  course: Course = each(0.00, 0.01, 237.10, 359.99)
  (speed, drift): (Speed, Drift) =
    each((5.00, 1.50), (5.00, 4.95), (5.00, 5.00), (0.10, 20.00), (4.00, 6.00))
  for set in 0..360 { expect_as_searched(course, speed, Stream { set, drift }) }
}

test "westerly variation is added, and easterly is taken away" {
  expect magnetic(237.10, -2_500_000) == 239.60 and magnetic(298.48, 1_250_000) == 297.23
  expect magnetic(0, 12_500_000) == 347.50 and magnetic(359, -2_000_000) == 1.00
  expect magnetic(180, -180_000_000) == 0.00 and magnetic(0, 180_000_000) == 180.00
}

test "half of a hundredth goes up, and 360° is 0°" {
  expect magnetic(237.10, -5_000) == 237.11 and magnetic(237.10, -4_999) == 237.10
  expect magnetic(237.10, 5_000) == 237.10 and magnetic(237.10, 5_001) == 237.09
  expect magnetic(0, 5_000) == 0.00 and magnetic(0, 15_000) == 359.99
  expect magnetic(359.99, -5_000) == 0.00
}
