// Latitudes and longitudes as sailors write them, in degrees and decimal minutes: 50°21.5'N, or
// 50 21.5 N on a keyboard that has no degree sign.
import ./position { Latitude, Longitude, degree }

pub table Axis | max_degrees: Int | degree_digits: Int | positive: Str | negative: Str {
  latitude     | 90               | 2                  | "N"           | "S"
  longitude    | 180              | 3                  | "E"           | "W"
}

pub fn format_latitude(latitude: Latitude) -> Text { format(latitude, :latitude) }
pub fn format_longitude(longitude: Longitude) -> Text { format(longitude, :longitude) }

// A microdegree is 0.00006', so minutes that were typed with up to four decimals come back as they
// were typed. The last microdegree of a degree is 59.99994', which doesn't round up to 60.
fn format(angle: Longitude, axis: Axis) -> Text {
  degrees = (angle.abs() / degree).zero_pad(axis.degree_digits)
  ten_thousandths = (angle.abs() % degree * 6 + 5) / 10
  minutes = "{(ten_thousandths / 10_000).zero_pad(2)}.{(ten_thousandths % 10_000).zero_pad(4)}"
  "{degrees}°{minutes}'{if angle < 0 { axis.negative } else { axis.positive }}"
}

// The first field that's wrong.
pub type Fault = degrees | minutes | hemisphere

pub fn parse_latitude(text: Str) -> Latitude { parse(text, :latitude) }
pub fn parse_longitude(text: Str) -> Longitude { parse(text, :longitude) }

// Returns the nearest microdegree.
fn parse(text: Str, axis: Axis) -> Int {
  spec typed = split(text)
  claim succeeds
    == (degrees_fit(typed, axis) and minutes_fit(typed, axis) and hemisphere_fits(typed, axis))
  claim if not degrees_fit(typed, axis) { fails :degrees }
  claim if degrees_fit(typed, axis) and not minutes_fit(typed, axis) { fails :minutes }
  claim if degrees_fit(typed, axis)
      and minutes_fit(typed, axis)
      and not hemisphere_fits(typed, axis) {
    fails :hemisphere
  }

  // What's accepted is on the Earth, on the side that was typed, and within half a microdegree of
  // the place that was typed.
  claim if succeeds { result.abs() <= limit(axis) * 1_000_000 }
  claim if succeeds {
    if is_south_or_west(typed) { result <= 0 } else { result >= 0 }
  }

  claim if succeeds { -30 < result.abs() * 60 - microminutes(typed) <= 30 }

  fields = split(text)
  degrees = fields.degrees.bytes.parse_digits(10) else fail Fault.degrees
  if degrees > axis.max_degrees { fail Fault.degrees }

  minutes = fields.minutes.bytes.parse_digits(10) else fail Fault.minutes
  decimals = fields.decimals.bytes
  if minutes >= 60 or decimals.is_empty() or not decimals.all(c => c.is_digit()) {
    fail Fault.minutes
  }

  if degrees == axis.max_degrees and (minutes > 0 or decimals.any(c => c != '0')) {
    fail Fault.minutes
  }

  // Half a microdegree is a whole number of microminutes, so later decimals can't change the
  // rounding.
  angle = degrees * degree + (minutes * 1_000_000 + millionths(decimals) + 30) / 60
  if fields.hemisphere == axis.positive { return angle }
  if fields.hemisphere == axis.negative { return -angle }
  fail Fault.hemisphere
}

// Reads the first six digits after a decimal point.
fn millionths(decimals: [u8]) -> Int {
  require decimals.all(c => c.is_digit())
  claim result == first_six(decimals)

  var total = 0
  for place in 0..6 {
    total = total * 10 + Int((decimals.get(place) else '0') - '0')
  }

  total
}

// A coordinate's text, cut into its fields. Any of them may be empty, or nonsense.
data Fields { degrees: Text, minutes: Text, decimals: Text, hemisphere: Text }

const end_of_minutes = ascii_set("0123456789.' ")

fn split(text: Str) -> Fields {
  // A tablet's keyboard offers look-alikes of both signs, and curls an apostrophe by itself.
  plain = text.trim().replace("º", "°").replace("′", "'").replace("’", "'")

  (degrees, after_degrees) = plain.cut_text(if plain.contains("°") { "°" } else { " " })
  rest = after_degrees else ""
  hemisphere_at = rest.bytes.find_last_where(c => end_of_minutes.has(c)).map(at => at + 1) else 0
  (minutes, decimals) = rest[..hemisphere_at].trim().trim_suffix("'").trim_end().cut('.')
  Fields {
    degrees: degrees.trim(),
    minutes,
    decimals: decimals else "0",
    hemisphere: rest[hemisphere_at..].upper_ascii(),
  }
}

// ## What the claims mean by a valid coordinate

spec fn limit(axis: Axis) -> Int {
  if axis is :latitude { 90 } else { 180 }
}

spec fn is_number(text: [u8]) -> Bool {
  text.size > 0 and every c in text { '0' <= c <= '9' }
}

spec fn number(digits: [u8]) -> Int { value_of_digits(digits, 10) }

spec fn degrees_fit(typed: Fields, axis: Axis) -> Bool {
  is_number(typed.degrees) and number(typed.degrees) <= limit(axis)
}

spec fn minutes_fit(typed: Fields, axis: Axis) -> Bool {
  is_zero = number(typed.minutes) == 0 and every c in typed.decimals.bytes { c == '0' }
  is_number(typed.minutes)
    and is_number(typed.decimals)
    and number(typed.minutes) < 60
    and (number(typed.degrees) < limit(axis) or is_zero)
}

spec fn hemisphere_fits(typed: Fields, axis: Axis) -> Bool {
  match axis {
    :latitude => typed.hemisphere == "N" or typed.hemisphere == "S"
    :longitude => typed.hemisphere == "E" or typed.hemisphere == "W"
  }
}

spec fn is_south_or_west(typed: Fields) -> Bool {
  typed.hemisphere == "S" or typed.hemisphere == "W"
}

spec fn digit(decimals: [u8], place: Int) -> Int {
  if 0 <= place < decimals.size { Int(decimals[place]) - 48 } else { 0 }
}

spec fn first_six(decimals: [u8]) -> Int {
  digit(decimals, 0) * 100_000
    + digit(decimals, 1) * 10_000
    + digit(decimals, 2) * 1_000
    + digit(decimals, 3) * 100
    + digit(decimals, 4) * 10
    + digit(decimals, 5)
}

spec fn microminutes(typed: Fields) -> Int {
  (number(typed.degrees) * 60 + number(typed.minutes)) * 1_000_000 + first_six(typed.decimals)
}
