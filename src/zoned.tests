fn later(text: Str, seconds: Size = 0) -> Text? { (try (try Time.read(text)).plus(seconds)).text() }

test "a time keeps its offset, with Z for zero" {
  for text in ["2027-06-12T06:00:00+01:00", "1969-12-31T23:59:59-00:30", "2027-06-12T06:00:00Z"] {
    expect later(text) == text
  }

  for zero in ["+00:00", "-00:00", "z"] {
    expect later("2027-06-12t06:00:00{zero}") == "2027-06-12T06:00:00Z"
  }

  expect later("2027-12-31 23:00:00-09:30", 3_600) == "2028-01-01T00:00:00-09:30"
}

test "a fraction of a second is dropped, before 1970 too" {
  expect later("2027-12-31T22:00:00.750Z") == "2027-12-31T22:00:00Z"
  expect later("1969-12-31T23:59:59.9999999999999+05:45") == "1969-12-31T23:59:59+05:45"
}

test "a leap second counts as the next one" {
  expect later("2017-01-01T00:59:60+01:00") == "2017-01-01T01:00:00+01:00"
}

test "what isn't an RFC 3339 time is refused" {
  for text in [
    "",
    "2027-06-12",
    "2027-06-12T06:00:00",
    "2027-06-12T06:00Z",
    "2027-02-29T06:00:00Z",
    "2027-06-12T24:00:00Z",
    "2027-06-12T06:00:60Z",
    "2027-06-12T06:00:00+01",
    "2027-06-12T06:00:00+0100",
    "2027-06-12T06:00:00+24:00",
    "2027-06-12T06:00:00Z ",
    "2027-06-12T06:00:0°Z",
    "+010000-01-01T00:00:00Z",
    "9999-12-31T23:59:60Z",
  ] {
    expect Time.read(text) is none
  }
}

test "the years run from 0 to 9999 on the time's own clock, whatever year UTC is in" {
  offset = each("Z", "+23:59", "-23:59")
  expect later("0000-01-01T00:00:00{offset}") == "0000-01-01T00:00:00{offset}"
  expect later("9999-12-31T23:59:58{offset}", 1) == "9999-12-31T23:59:59{offset}"
  expect later("9999-12-31T23:59:58{offset}", 2) is none
}

test "any time reads back" (at: Time) { expect Time.read(at.text()) == at }

test "a time is written as the library writes it" (seconds: u32, offset: Offset) {
  text = Timestamp.of(Moment.from_seconds(seconds)).format_with_offset(offset)
  expect Time.read(text) == Time { reading: seconds + offset * 60, offset }
  expect later(text) == text
}

test "a time with a character changed is refused, or means what the library takes it to" (
  at: u8,
  typo: Char,
) {
  var typed = "2027-06-12T06:00:00.5+01:00".char_list()
  typed[Int(at) % typed.size] = typo
  text = typed.map(c => "{c}").join("")
  if Time.read(text) is some(found) {
    expect time.parse(text)?.seconds() == found.reading - found.offset * 60
  }
}
