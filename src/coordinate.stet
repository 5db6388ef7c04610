// Latitudes and longitudes as sailors write them, in degrees and decimal minutes: 50°21.5'N, or
// 50 21.5 N on a keyboard that has no degree sign.
part proofs/coordinate

import ./position { Latitude, Longitude, degree }

pub table Axis | max_degrees: Int | degree_digits: Int | positive: Str | negative: Str {
  latitude     | 90               | 2                  | "N"           | "S"
  longitude    | 180              | 3                  | "E"           | "W"
}

pub fn format_latitude(latitude: Latitude) -> Text { format(latitude, :latitude) }
pub fn format_longitude(longitude: Longitude) -> Text { format(longitude, :longitude) }

// A microdegree is 0.00006', so minutes that were typed with up to four decimals come back as they
// were typed. The last microdegree of a degree is 59.99994', which doesn't round up to 60.
fn format(angle: Longitude, axis: Axis) -> Text {
  degrees = (angle.abs() / degree).zero_pad(axis.degree_digits)
  ten_thousandths = (angle.abs() % degree * 6 + 5) / 10
  minutes = "{(ten_thousandths / 10_000).zero_pad(2)}.{(ten_thousandths % 10_000).zero_pad(4)}"
  "{degrees}°{minutes}'{if angle < 0 { axis.negative } else { axis.positive }}"
}

// The first field that's wrong.
pub type Fault = degrees | minutes | hemisphere

pub fn parse_latitude(text: Str) -> Latitude {
  claim if parse(with_plain_spaces(text), :latitude) returns angle { succeeds and result == angle }
  claim if parse(with_plain_spaces(text), :latitude) fails fault { fails fault }

  parse(with_plain_spaces(text), :latitude)
}

pub fn parse_longitude(text: Str) -> Longitude {
  claim if parse(with_plain_spaces(text), :longitude) returns angle { succeeds and result == angle }
  claim if parse(with_plain_spaces(text), :longitude) fails fault { fails fault }

  parse(with_plain_spaces(text), :longitude)
}

// Web pages put no-break and thin spaces in positions.
fn with_plain_spaces(text: Str) -> Text {
  claim result.char_list() == text.char_list().map(c => if is_space_separator(c) { ' ' } else { c })

  var plain = ""
  for c in text.char_list() {
    plain.push_char(if is_space_separator(c) { ' ' } else { c })
  }

  plain
}

// Unicode's category Zs.
fn is_space_separator(c: Char) -> Bool {
  c is ' ' | '\u{a0}' | '\u{1680}' | '\u{2000}'..='\u{200a}' | '\u{202f}' | '\u{205f}' | '\u{3000}'
}

// Returns the nearest microdegree. The claims are about every way in which the text could be cut
// into fields, and not about the way that `split` cuts it.
fn parse(text: [u8], axis: Axis) -> Int {
  claim never panics
  claim succeeds == any cut: Fields { is_coordinate(text, cut, axis) }

  // A field is blamed just when those before it can be read, and it can't.
  spec has_degrees = any cut: Fields { reads_degrees(text, cut, axis) }
  spec has_minutes = any cut: Fields { reads_minutes(text, cut, axis) }
  claim (fails :degrees) == not has_degrees
  claim (fails :minutes) == (has_degrees and not has_minutes)

  // What's accepted is on the Earth, on the side that was typed, and within half a microdegree of
  // the place that was typed.
  claim if succeeds { result.abs() <= limit(axis) * 1_000_000 }
  claim every cut: Fields {
    if succeeds and is_coordinate(text, cut, axis) { is_nearest(result, text, cut) }
  }

  fields = split(text)
  proof no_cut_is_better(text, fields, axis)
  degrees = read_degrees(text, fields, axis) else fail Fault.degrees
  minutes = read_minutes(text, fields, axis, degrees) else fail Fault.minutes
  sign = read_hemisphere(text, fields, axis) else fail Fault.hemisphere

  // Half a microdegree is a whole number of microminutes, so later decimals can't change the
  // rounding.
  sign * (degrees * degree + (minutes + 30) / 60)
}

fn read_degrees(text: [u8], fields: Fields, axis: Axis) -> Int? {
  proved require is_greedy(text, fields)
  claim (result is not none) == reads_degrees(text, fields, axis)
  claim if result is some(degrees) { degrees == number(text, fields.degrees) }

  degrees = try fields.degrees.of(text).parse_digits(10)
  if degrees > axis.max_degrees or degrees_run_on(text, fields) { return none }
  degrees
}

// Returns millionths of a minute.
fn read_minutes(text: [u8], fields: Fields, axis: Axis, degrees: Int) -> Int? {
  proved require is_greedy(text, fields) and reads_degrees(text, fields, axis)
  proved require degrees == number(text, fields.degrees)
  claim (result is not none) == reads_minutes(text, fields, axis)
  claim if result is some(read) {
    read == number(text, fields.minutes) * 1_000_000 + first_six(part(text, fields.decimals))
      and 0 <= read < 60_000_000
      and (degrees < limit(axis) or read == 0)
  }

  minutes = try fields.minutes.of(text).parse_digits(10)
  decimals = fields.decimals.of(text)
  if minutes >= 60 or minutes_run_on(text, fields) { return none }
  if degrees == axis.max_degrees and (minutes > 0 or decimals.any(c => c != '0')) { return none }
  minutes * 1_000_000 + millionths(decimals)
}

// Returns 1 for north or east, and -1 for south or west.
fn read_hemisphere(text: [u8], fields: Fields, axis: Axis) -> Int? {
  claim (result is not none) == hemisphere_fits(text, fields, axis)
  claim if result is some(sign) {
    sign == if is_south_or_west(text, fields) { -1 } else { 1 }
  }

  letter = (try text.get(fields.hemisphere_at)).upper_ascii()
  if text.skip(fields.hemisphere_at + 1, blanks) < text.size { return none }
  if letter == axis.positive[0] { 1 } else if letter == axis.negative[0] { -1 } else { none }
}

// Reads the first six digits after a decimal point.
fn millionths(decimals: [u8]) -> Int {
  require decimals.all(c => c.is_digit())
  claim result == first_six(decimals)

  var total = 0
  for place in 0..6 {
    total = total * 10 + Int((decimals.get(place) else '0') - '0')
  }

  total
}

// ## Cutting the text

data Span { start: Int, end: Int }

fn Span.of(self, text: [u8]) -> [u8] { text[@start..@end] }
fn Span.is_empty(self) -> Bool { @start == @end }

// Where a coordinate's parts are in its text. Any of them may be empty.
data Fields {
  degrees: Span,
  degree_sign: Span,
  minutes: Span,
  decimals: Span,
  minute_sign: Span,
  hemisphere_at: Int,
}

const blanks = ascii_set(" \t\n\r\u{c}")
const digits = ascii_set("0123456789")
const number_parts = ascii_set(`0123456789.,"`)
const compass_points = ascii_set("NSEWnsew")

// This reads from the left, so a mistake can't move the fields that come before it.
fn split(text: [u8]) -> Fields {
  claim is_greedy(text, result)

  degrees = digits_at(text, text.skip(0, blanks))
  degree_sign = degree_sign_at(text, text.skip(degrees.end, blanks))
  minutes = digits_at(text, text.skip(degree_sign.end, blanks))
  decimals = digits_at(text, minutes.end + if text.get(minutes.end) == '.' { 1 } else { 0 })
  minute_sign = minute_sign_at(text, text.skip(decimals.end, blanks))
  hemisphere_at = text.skip(minute_sign.end, blanks)
  Fields { degrees, degree_sign, minutes, decimals, minute_sign, hemisphere_at }
}

fn digits_at(text: [u8], start: Int) -> Span { Span { start, end: text.skip(start, digits) } }

// A tablet's keyboard offers look-alikes of both signs, and curls an apostrophe by itself.
fn degree_sign_at(text: [u8], start: Int) -> Span {
  rest = text[start..]
  Span {
    start,
    end: if rest.starts_with("°") or rest.starts_with("º") { start + 2 } else { start },
  }
}

fn minute_sign_at(text: [u8], start: Int) -> Span {
  rest = text[start..]
  if rest.starts_with("'") { return Span { start, end: start + 1 } }
  Span {
    start,
    end: if rest.starts_with("′") or rest.starts_with("’") { start + 3 } else { start },
  }
}

// Whether what follows the degrees' digits is more of the degrees, as in 5O 21 N or 5 0°21'N.
fn degrees_run_on(text: [u8], fields: Fields) -> Bool {
  proved require is_greedy(text, fields)
  claim result == not ends_degrees(text, fields.degrees.end)

  if fields.degrees.end == text.size or not fields.degree_sign.is_empty() { return false }
  fields.minutes.start == fields.degrees.end
    or not degree_sign_at(text, fields.minutes.end).is_empty()
}

// Whether what follows the minutes' digits is more of the minutes, as in 21. N, 21 30 N or 2ON.
fn minutes_run_on(text: [u8], fields: Fields) -> Bool {
  proved require is_greedy(text, fields) and is_number(text, fields.minutes)
  proved require fields.degrees.end < fields.minutes.start
  claim result == not (is_written_out(text, fields) and ends_minutes(text, fields))

  if fields.decimals.is_empty() and fields.decimals.start > fields.minutes.end { return true }

  at = fields.hemisphere_at
  if at == text.size { return false }
  if number_parts.has(text[at]) or not minute_sign_at(text, at).is_empty() { return true }
  if at > fields.decimals.end { return false }

  // What touches the digits is the hemisphere, unless something later is more like one, or the
  // number goes on.
  for later in at + 1..text.size {
    c = text[later]
    if c.is_digit() or (c.is_letter() and not text[later - 1].is_letter()) { return true }
    if compass_points.has(c) and not compass_points.has(text[at]) { return true }
  }

  false
}

// ## What the claims mean by a valid coordinate
// None of this calls the code above. It says what a coordinate looks like, and not how to cut one.

spec fn is_coordinate(text: [u8], cut: Fields, axis: Axis) -> Bool {
  degrees_fit(text, cut, axis) and minutes_fit(text, cut, axis) and hemisphere_fits(text, cut, axis)
}

spec fn limit(axis: Axis) -> Int {
  if axis is :latitude { 90 } else { 180 }
}

spec fn degrees_fit(text: [u8], cut: Fields, axis: Axis) -> Bool {
  is_blank(text, 0, cut.degrees.start)
    and is_number(text, cut.degrees)
    and number(text, cut.degrees) <= limit(axis)
}

spec fn minutes_fit(text: [u8], cut: Fields, axis: Axis) -> Bool {
  is_written_out(text, cut)
    and number(text, cut.minutes) < 60
    and (number(text, cut.degrees) < limit(axis)
      or (number(text, cut.minutes) == 0 and every c in part(text, cut.decimals) { c == '0' }))
}

// From the degrees to the hemisphere there's a degree sign or a blank, a number that may have
// decimals, and perhaps a minute sign. Blanks may go around either sign.
spec fn is_written_out(text: [u8], cut: Fields) -> Bool {
  Fields { degrees, degree_sign, minutes, decimals, minute_sign, hemisphere_at } = cut
  is_blank(text, degrees.end, degree_sign.start)
    and (degree_sign.start == degree_sign.end or is_degree_sign(text, degree_sign))
    and is_blank(text, degree_sign.end, minutes.start)
    and degrees.end < minutes.start
    and is_number(text, minutes)
    and (minutes.end == decimals.start == decimals.end
      or (spells(text, minutes.end, decimals.start, ".") and is_number(text, decimals)))
    and is_blank(text, decimals.end, minute_sign.start)
    and (minute_sign.start == minute_sign.end or is_minute_sign(text, minute_sign))
    and is_blank(text, minute_sign.end, hemisphere_at)
}

spec fn hemisphere_fits(text: [u8], cut: Fields, axis: Axis) -> Bool {
  letter = byte(text, cut.hemisphere_at)
  is_blank(text, cut.hemisphere_at + 1, text.size) and match axis {
    :latitude => letter is 'N' | 'n' | 'S' | 's'
    :longitude => letter is 'E' | 'e' | 'W' | 'w'
  }
}

spec fn is_south_or_west(text: [u8], cut: Fields) -> Bool {
  byte(text, cut.hemisphere_at) is 'S' | 's' | 'W' | 'w'
}

spec fn is_nearest(angle: Int, text: [u8], cut: Fields) -> Bool {
  microminutes = (number(text, cut.degrees) * 60 + number(text, cut.minutes)) * 1_000_000
    + first_six(part(text, cut.decimals))
  -30 < (if is_south_or_west(text, cut) { -angle } else { angle }) * 60 - microminutes <= 30
}

// ## What the claims mean by a field that can be read, in a text that may be wrong further on

// The degrees are followed by their sign, by nothing, or by a blank that doesn't break them in two.
spec fn reads_degrees(text: [u8], cut: Fields, axis: Axis) -> Bool {
  degrees_fit(text, cut, axis) and ends_degrees(text, cut.degrees.end)
}

spec fn ends_degrees(text: [u8], end: Int) -> Bool {
  is_broken = any more: Span {
    is_blank(text, end, more.start) and is_number(text, more) and has_degree_sign(text, more.end)
  }

  end == text.size or has_degree_sign(text, end) or (byte(text, end).is_space() and not is_broken)
}

// The minutes are followed by nothing, or by something that isn't more of a number. If that touches
// their digits, then no number or word comes after it, and no compass point unless it is one.
spec fn reads_minutes(text: [u8], cut: Fields, axis: Axis) -> Bool {
  reads_degrees(text, cut, axis) and minutes_fit(text, cut, axis) and ends_minutes(text, cut)
}

spec fn ends_minutes(text: [u8], cut: Fields) -> Bool {
  at = cut.hemisphere_at
  is_last = every later in at + 1..text.size {
    c = byte(text, later)
    not is_digit(c)
      and (if is_letter(c) { is_letter(byte(text, later - 1)) })
      and (if is_compass_point(c) { is_compass_point(byte(text, at)) })
  }

  not byte(text, at).is_space()
    and byte(text, at) is not '0'..='9' | '.' | ',' | '"'
    and not has_minute_sign(text, at)
    and (at > cut.decimals.end or is_last)
}

// ## Their smaller terms

spec fn byte(text: [u8], at: Int) -> u8 {
  if 0 <= at < text.size { text[at] } else { 0 }
}

spec fn part(text: [u8], span: Span) -> [u8] {
  if 0 <= span.start <= span.end <= text.size { text[span.start..span.end] } else { [] }
}

spec fn is_digit(c: u8) -> Bool { c is '0'..='9' }
spec fn is_letter(c: u8) -> Bool { c is 'A'..='Z' | 'a'..='z' }
spec fn is_compass_point(c: u8) -> Bool { c is 'N' | 'n' | 'S' | 's' | 'E' | 'e' | 'W' | 'w' }

spec fn is_blank(text: [u8], start: Int, end: Int) -> Bool {
  0 <= start <= end <= text.size and every at in start..end { text[at].is_space() }
}

spec fn is_number(text: [u8], span: Span) -> Bool {
  0 <= span.start < span.end <= text.size
    and every at in span.start..span.end { is_digit(text[at]) }
}

spec fn number(text: [u8], span: Span) -> Int { value_of_digits(part(text, span), 10) }

spec fn spells(text: [u8], start: Int, end: Int, word: [u8]) -> Bool {
  end == start + word.size and appears_at(text, word, start)
}

spec fn has_degree_sign(text: [u8], at: Int) -> Bool {
  appears_at(text, "°", at) or appears_at(text, "º", at)
}

spec fn has_minute_sign(text: [u8], at: Int) -> Bool {
  appears_at(text, "'", at) or appears_at(text, "′", at) or appears_at(text, "’", at)
}

spec fn is_degree_sign(text: [u8], span: Span) -> Bool {
  spells(text, span.start, span.end, "°") or spells(text, span.start, span.end, "º")
}

spec fn is_minute_sign(text: [u8], span: Span) -> Bool {
  spells(text, span.start, span.end, "'")
    or spells(text, span.start, span.end, "′")
    or spells(text, span.start, span.end, "’")
}

spec fn digit(decimals: [u8], place: Int) -> Int {
  if 0 <= place < decimals.size { Int(decimals[place]) - 48 } else { 0 }
}

spec fn first_six(decimals: [u8]) -> Int {
  digit(decimals, 0) * 100_000
    + digit(decimals, 1) * 10_000
    + digit(decimals, 2) * 1_000
    + digit(decimals, 3) * 100
    + digit(decimals, 4) * 10
    + digit(decimals, 5)
}
