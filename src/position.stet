// Places on the Earth, in whole microdegrees. North and east are positive.

pub const degree = 1_000_000

pub type Latitude = Int where -90 * degree <= it <= 90 * degree
pub type Longitude = Int where -180 * degree <= it <= 180 * degree

pub data Position { latitude: Latitude, longitude: Longitude }

pub fn Position.is_pole(self) -> Bool { @latitude.abs() == 90 * degree }

// Returns how far east `to` is of `from`, the short way round. Opposite meridians are 180° east of
// each other.
pub fn longitude_difference(from: Longitude, to: Longitude) -> Longitude {
  claim -180_000_000 < result <= 180_000_000
  claim (result - (to - from)) % 360_000_000 == 0

  // No other way round the Earth is shorter.
  claim every turns: Int { result.abs() <= (to - from + turns * 360_000_000).abs() }

  raw = to - from
  if raw > 180 * degree { return raw - 360 * degree }
  if raw <= -180 * degree { return raw + 360 * degree }
  raw
}
