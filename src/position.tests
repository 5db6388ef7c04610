test "the antimeridian is crossed the short way, in both directions" {
  expect longitude_difference(179 * degree, -179 * degree) == 2 * degree
  expect longitude_difference(-179 * degree, 179 * degree) == -2 * degree
  expect longitude_difference(-5 * degree, 5 * degree) == 10 * degree
}

test "half a turn is east, and a microdegree more is west" {
  expect longitude_difference(-90 * degree, 90 * degree) == 180 * degree
  expect longitude_difference(90 * degree, -90 * degree) == 180 * degree
  expect longitude_difference(-90 * degree, 90 * degree + 1) == -180 * degree + 1
}

test "180° east and 180° west are one meridian" {
  expect longitude_difference(180 * degree, -180 * degree) == 0
  expect longitude_difference(-180 * degree, 180 * degree) == 0
}
