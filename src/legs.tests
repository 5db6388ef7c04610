import ./position { Latitude, Longitude, degree }

fn at(latitude: Latitude, longitude: Longitude) -> Position { Position { latitude, longitude } }

test "a leg is in true degrees and nautical miles" {
  leg = between(at(50_358_333, -4_150_000), at(49_666_667, -1_616_667))
  expect leg == Leg { course: 112.96, distance: 106.481 }
}

test "a course that's a hair west of north is 0°, and never 360°" {
  expect between(at(0, 0), at(10 * degree, -1)).course == 0.00
  expect between(at(0, 0), at(10 * degree, -1_000)).course == 359.99
}

test "a leg along a meridian or a parallel has a cardinal course, even from a pole" {
  here = at(50 * degree, 180 * degree)
  expect between(here, at(90 * degree, 170 * degree)).course == 0.00
  expect between(here, at(50 * degree, -179 * degree)).course == 90.00
  expect between(at(90 * degree, -170 * degree), here).course == 180.00
  expect between(here, at(50 * degree, 179 * degree)).course == 270.00
}

test "a route needs two stops to have a leg" {
  expect along([]).is_empty() and along([at(0, 0)]).is_empty()
  expect total([]) == 0
}

test "the total is the sum of the legs as they're shown" {
  legs = along([at(0, 0), at(0, degree), at(0, degree), at(0, 0)])
  expect legs.map(leg => leg.distance) == [60.108, 0.000, 60.108]
  expect total(legs) == 120.216
}

test "any two positions have a leg" (from: Position, to: Position) {
  expect between(from, to).distance < 12_000
}

test "any two corners of the chart have a leg" {
  latitudes: List<Latitude> = [-90_000_000, -89_999_999, 0, 1, 89_999_999, 90_000_000]
  longitudes: List<Longitude> = [-180_000_000, 0, 1, 180_000_000]
  for a in latitudes {
    for b in latitudes {
      for from in longitudes {
        for to in longitudes { expect between(at(a, from), at(b, to)).distance < 12_000 }
      }
    }
  }
}
