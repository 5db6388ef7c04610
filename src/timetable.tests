import math { pi }

fn at(text: Str) -> Time { Time.read(text) else panic("that's a time") }
fn on_the_day(clock: Str) -> Time { at("2027-06-12T{clock}+01:00") }

fn west() -> List<Leg> {
  [Leg { course: 237.10, distance: 47.913 }, Leg { course: 312.95, distance: 17.630 }]
}

const plain = Conditions { speed: 5, variation: -2_500_000 }
const foul = Conditions { ..plain, stream: Stream { set: 57, drift: 5 } }

test "a leg departs after the last arrival and its own wait" {
  stream = Stream { set: 45, drift: 1.5 }
  tidal = Conditions { speed: 6, variation: 1_250_000, stream, wait_minutes: 30 }
  times = along(on_the_day("06:00:00"), west(), [plain, tidal])
  expect times.sailings[0].arrive == on_the_day("15:34:57")
  expect times.sailings[1] == Sailing {
    true_heading: 298.48,
    magnetic_heading: 297.23,
    ground_speed_kn: 5.76,
    depart: on_the_day("16:04:57"),
    arrive: on_the_day("19:08:36"),
  }

  expect times.arrive == on_the_day("19:08:36")
}

test "half a second goes up" {
  expect seconds_to_sail(0.001, 7.2) == 1 and seconds_to_sail(0.001, 7.21) == 0
  expect seconds_to_sail(0.003, 7.2) == 2
}

test "after a stream that's too strong, there are headings but no times" {
  times = along(on_the_day("06:00:00"), west(), [foul, plain])
  expect times.sailings == [
    Sailing { depart: on_the_day("06:00:00"), warning: :stream_too_strong },
    Sailing { true_heading: 312.95, magnetic_heading: 315.45, ground_speed_kn: 5, depart: none },
  ]
  expect times.arrive is none
}

test "a later stream that's too strong is still warned of" {
  times = along(on_the_day("06:00:00"), [west()[0], west()[0]], [foul, foul])
  expect times.sailings[1] == Sailing { depart: none, warning: :stream_too_strong }
}

test "a leg that goes nowhere takes only its wait, whatever its stream" {
  waiting = Conditions { ..foul, wait_minutes: 60 }
  times = along(on_the_day("06:00:00"), [Leg { course: none, distance: 0 }], [waiting])
  expect times.sailings
    == [Sailing { depart: on_the_day("07:00:00"), arrive: on_the_day("07:00:00") }]
}

test "a wait can take a departure past the year 9999" {
  waiting = Conditions { ..plain, wait_minutes: 1 }
  times = along(at("9999-12-31T23:59:00-05:00"), west(), [waiting, plain])
  expect times.sailings.all(
    leg => leg.depart is none and leg.arrive is none and leg.warning is none
  )
}

type Length = NauticalMiles where 0 <= it <= 12_000

// This is dead reckoning on a flat chart, where a rhumb line is straight.
test "holding the heading and the speed from departure to arrival reaches the waypoint" (
  course: Course,
  distance: Length,
  conditions: Conditions,
) {
  sailing = sail(on_the_day("06:00:00"), Leg { course, distance }, conditions)
  if sailing.warning is not none { return }
  (some(heading), some(depart), some(arrive)) = (
    sailing.true_heading,
    sailing.depart,
    sailing.arrive,
  ) else panic("a leg with no warning can be sailed")

  hours = F64(arrive.reading - depart.reading) / 3_600.0
  stream = conditions.stream else Stream { set: 0, drift: 0 }
  var north = 0.0, east = 0.0
  for (degrees, miles) in [
    (F64(heading), F64(conditions.speed) * hours),
    (F64(stream.set), F64(stream.drift) * hours),
    (F64(course), -F64(distance)),
  ] {
    north += miles * (degrees * pi / 180.0).cos()
    east += miles * (degrees * pi / 180.0).sin()
  }

  // The heading may be 0.005° out, the ground speed 0.005 knots, and the time half a second.
  rounding = (F64(conditions.speed) * 0.005 * pi / 180.0 + 0.005) * hours
    + (F64(conditions.speed) + F64(stream.drift)) * 0.5 / 3_600.0
  expect north.hypot(east) <= rounding
}
