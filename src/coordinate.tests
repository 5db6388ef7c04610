import unicode

test "a coordinate may be typed with signs or with spaces" {
  text = each(
    "50°21.5'N",
    "50 21.5 N",
    "50° 21.500′ N",
    "50º21.5’n",
    "  050   21.5N ",
    "50 ° 21.5 ' N",
    "50\t21.5\tN",
  )
  expect parse_latitude(text) == 50_358_333
}

test "south and west are negative" {
  expect parse_latitude("33 51 S") == -33_850_000
  expect parse_latitude("0 30 S") == -500_000
  expect parse_longitude("004°09.0'W") == -4_150_000
  expect parse_longitude("151 12.6 E") == 151_210_000
}

test "the poles and the antimeridian are in range, and nothing past them is" {
  expect parse_latitude("90 00.000 S") == -90_000_000
  expect parse_longitude("180 0 E") == 180_000_000
  expect parse_latitude(each("90 01 N", "90 00.1 N", "90 00.00000001 S")) fails :minutes
  expect parse_longitude("180 00.001 W") fails :minutes
  expect parse_latitude("91 00 N") fails :degrees
  expect parse_longitude("181 00 E") fails :degrees
}

test "minutes are rounded to the nearest microdegree, however many decimals they have" {
  expect parse_latitude("0 0.0000299999999999999999999999 N") == 0
  expect parse_latitude("0 0.00003 N") == 1
  expect parse_latitude("89 59.99999999 N") == 90_000_000
}

test "bad degrees are named" {
  text = each(
    "",
    "north",
    "-50 21.5 N",
    "+50 21.5 N",
    "50.5 N",
    "5O 21.5 N",
    "°21.5'N",
    "N 50 21.5",
    "5 0°21.5'N",
    "99999999999999999999 0 N",
    "91 60 X",
  )
  expect parse_latitude(text) fails :degrees
}

test "bad minutes are named" {
  text = each(
    "50 60 N",
    "50 60.0 N",
    "50",
    "50 N",
    "50°N",
    "50 -1 N",
    "50 21. N",
    "50 .5 N",
    "50 21,5 N",
    "50 21.5.5 N",
    "50 2O N",
    "50 2ON",
    "50°2O'N",
    "50 2S N",
    "50 2O X",
    "50 21.5°N",
    "50 21.5''N",
    "50 1e1 N",
    "50 21 30 N",
    `50°21'30"N`,
    "50 21 .5 N",
    "50 60 X",
  )
  expect parse_latitude(text) fails :minutes
}

test "a bad hemisphere is named" {
  expect parse_latitude(
    each("50 21.5", "50°21.5'", "50 21.5 E", "50 21.5 NS", "50 21.5 North")
  ) fails :hemisphere
  expect parse_latitude(
    each("50 21.5 N.", "50 21.5N.", "50 21.5 N°", "50 21.5North", "50 21.5M", "50 21.5 N 4 09 W")
  ) fails :hemisphere
  expect parse_longitude(each("4 09 N", "4 09 Ø")) fails :hemisphere
}

test "a stray character is blamed on the field that it's in" {
  stray = each("O", "l", "x", "-", "+", ",", "?", "/", "Ø")
  (sign, mark) = each((" ", " "), (" ", ""), ("°", "'"), ("º ", "′ "))
  for degrees in ["{stray}50", "5{stray}0", "50{stray}"] {
    expect parse_latitude("{degrees}{sign}21.5{mark}N") fails :degrees
  }

  for minutes in ["{stray}21.5", "2{stray}1.5", "21{stray}.5", "21.{stray}5", "21.5{stray}"] {
    expect parse_latitude("50{sign}{minutes}{mark}N") fails :minutes
  }

  expect parse_latitude("50{sign}21.5{mark}N{stray}") fails :hemisphere
}

type Degrees = Int where 0 <= it <= 200
type Thousandths = Int where 0 <= it <= 70_000

test "whole texts are accepted just when they're in range" (
  degrees: Degrees,
  thousandths: Thousandths,
  has_signs: Bool,
) {
  minutes = "{thousandths / 1000}.{(thousandths % 1000).zero_pad(3)}"
  text = if has_signs { "{degrees}°{minutes}'W" } else { "{degrees} {minutes} W" }
  exact = F64(degrees) + F64(thousandths) / 60_000.0
  if degrees > 180 {
    expect parse_longitude(text) fails :degrees
  } else if thousandths >= 60_000 or exact > 180.0 {
    expect parse_longitude(text) fails :minutes
  } else {
    expect (F64(parse_longitude(text)) + exact * 1e6).abs() <= 0.5
  }
}

type Piece = Int where 0 <= it < 12

test "splitting never loses, adds or reorders a digit of a text that's accepted" (
  picks: List<Piece>,
) {
  pieces = ["0", "5", "9", " ", "°", "º", "'", "′", ".", "N", "-", "Ø"]
  text = "1{picks.first_items(5).map(pick => Text(pieces[pick])).join("")} 2N"
  _ = parse_latitude(text) catch _ { return }
  Fields { degrees, minutes, decimals, .. } = split(text)
  expect text.bytes.filter(c => c.is_digit())
    == concat([degrees.of(text), minutes.of(text), decimals.of(text)])
}

// Unicode's category Zs.
const spaces = " \u{a0}\u{1680}\u{2000}\u{2001}\u{2002}\u{2003}\u{2004}\u{2005}\u{2006}\u{2007}\u{2008}\u{2009}\u{200a}\u{202f}\u{205f}\u{3000}"

fn readings(text: Str) -> (Text, Text) {
  (
    ("{parse_latitude(text)}") catch fault { "{fault}" },
    ("{parse_longitude(text)}") catch fault { "{fault}" },
  )
}

test "each kind of space counts as an ordinary one, wherever it's put" {
  text = each("50 21.5 N", "50°21.5′S", "4 º 09 ’ W", "15112.6E", "50 60 N", "50 2ON", "91 00 N")
  chars = text.char_list().map(c => "{c}")
  for at in 0..=chars.size {
    plain = "{chars[..at].join("")} {chars[at..].join("")}"
    for space in spaces.chars {
      expect readings(plain.replace(" ", "{space}")) == readings(plain)
    }
  }
}

test "the spaces are just those in Unicode's own table" {
  for code in 0..=0x10ffff {
    c = Char.of(u32(code)) else continue
    expect is_space_separator(c) == (unicode.category(c) is :space_separator)
  }
}

test "nothing else that can't be seen is taken for a space" {
  other = each("\u{85}", "\u{180e}", "\u{200b}", "\u{2028}", "\u{2029}", "\u{2060}", "\u{feff}")
  expect parse_latitude("50{other}21.5 N") fails :degrees
}

test "no text panics" (text: Str, axis: Axis) {
  _ = parse(text, axis) catch _ { return }
}

test "a coordinate is written as on a chart" {
  expect format_latitude(50_358_333) == "50°21.5000'N"
  expect format_latitude(-500_000) == "00°30.0000'S"
  expect format_latitude(89_999_999) == "89°59.9999'N"
  expect format_longitude(-4_150_000) == "004°09.0000'W"
  expect format_longitude(0) == "000°00.0000'E"
}

test "what's written reads back to within a microdegree" (
  latitude: Latitude,
  longitude: Longitude,
) {
  expect (parse_latitude(format_latitude(latitude)) - latitude).abs() <= 1
  expect (parse_longitude(format_longitude(longitude)) - longitude).abs() <= 1
}

type Minutes = Decimal(4) where 0 <= it < 60

test "minutes with four decimals come back as they were typed" (minutes: Minutes) {
  text = "179°{minutes.text().pad_start(7, '0')}'W"
  expect format_longitude(parse_longitude(text)) == text
}
