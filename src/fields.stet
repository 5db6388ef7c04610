// What sailors type in more than one kind of request: names, and angles in degrees and minutes.
import error
import unicode
import ./coordinate { Axis, Fault }
import ./position { Latitude, Longitude }

// A waypoint's or a route's. Postgres can't store a NUL in a text.
pub type Name = Text
  where it.char_count() <= 100 and not unicode.trim(it).is_empty() and not it.has('\u{0}'),
    "must have 1 to 100 characters, none of them NUL, and not be blank"

// Fails with a 400 that names `field`.
pub fn parse_latitude(text: Str, field: Str) -> Latitude {
  claim succeeds == (coordinate.parse_latitude(text) succeeds)
  claim if succeeds { result == coordinate.parse_latitude(text) }

  coordinate.parse_latitude(text) catch fault { fail refusal(field, :latitude, fault) }
}

// The same for a longitude, or for a variation, which is typed like one.
pub fn parse_longitude(text: Str, field: Str) -> Longitude {
  claim succeeds == (coordinate.parse_longitude(text) succeeds)
  claim if succeeds { result == coordinate.parse_longitude(text) }

  coordinate.parse_longitude(text) catch fault { fail refusal(field, :longitude, fault) }
}

fn refusal(field: Str, axis: Axis, fault: Fault) -> error.Error {
  most = axis.max_degrees
  reason = match fault {
    :degrees =>
      error.bad_request("the degrees must be a whole number from 0 to {most}", code: "bad_degrees")
    :minutes => error.bad_request(
      "the minutes must be a number below 60, such as 21.5, and 0 at {most} degrees",
      code: "bad_minutes",
    )
    :hemisphere if axis is :latitude =>
      error.bad_request("the hemisphere must be N or S", code: "bad_hemisphere")
    :hemisphere => error.bad_request("the hemisphere must be E or W", code: "bad_hemisphere")
  }

  error.with_field(reason, field)
}
