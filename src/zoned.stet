// Times to the second, on a clock that keeps one offset from UTC.
import time { Offset, Timestamp }

// Seconds since 1970 on that clock, in the years 0 to 9999. Near either end, UTC may be in a year
// that a Timestamp can't hold.
type Reading = Int where time.min_millis / 1_000 <= it <= time.max_millis / 1_000

pub data Time { reading: Reading, offset: Offset }

pub Time is Shown, FromText {
  misfit = "must be an RFC 3339 time with an offset, such as 2027-06-12T06:00:00+01:00"

  fn text(self) -> Text {
    in_utc = Timestamp.of(Moment.from_seconds(@reading)).format_fixed(0)
    in_utc.trim_suffix("Z") + offset_text(@offset)
  }

  // Fractions of a second are dropped.
  fn read(text: Str) -> Time? {
    _ = Timestamp.parse(text) catch fault {
      if fault is :malformed { return none }
    }

    minute = try time.parse("{text[..16]}:00Z")
    second = try text[17..19].to_int()
    Time { reading: try Reading.of(minute.seconds() + second), offset: try offset_of(text) }
  }
}

// Returns none past the year 9999.
pub fn Time.plus(self, seconds: Size) -> Time? {
  Time { reading: try Reading.of(@reading + seconds), offset: @offset }
}

fn offset_text(offset: Offset) -> Text {
  if offset == 0 { return "Z" }
  (hours, minutes) = (offset.abs() / 60, offset.abs() % 60)
  "{if offset < 0 { "-" } else { "+" }}{hours.zero_pad(2)}:{minutes.zero_pad(2)}"
}

// A Timestamp may also end in +01 or +0100, which RFC 3339 doesn't allow.
fn offset_of(timestamp: Str) -> Offset? {
  if timestamp.ends_with("Z") or timestamp.ends_with("z") { return 0 }
  ending = timestamp.last_bytes(6)
  if ending[0] is not '+' | '-' { return none }
  minutes = (try ending[1..3].to_int()) * 60 + (try ending[4..].to_int())
  Offset.of(if ending[0] == '-' { -minutes } else { minutes })
}
