// Places on the Earth, and how far apart its degrees are.

pub type Degrees = Decimal(9)
pub type Latitude = Degrees where -90 <= it <= 90
pub type Longitude = Degrees where -180 <= it <= 180

pub data Position { latitude: Latitude, longitude: Longitude }

// In meters a second, toward true east and true north.
pub data Velocity { east: F64, north: F64 }

// How many meters a degree of longitude and a degree of latitude span.
pub data Scale { east: F64, north: F64 }

// The Earth's shape in WGS 84, which is what GPS uses.
const equator_radius = 6_378_137.0
const eccentricity_squared = 0.00669437999014

pub fn scale_at(latitude: F64) -> Scale {
  cosine = latitude.to_radians().cos()
  squash = 1.0 - eccentricity_squared * (1.0 - cosine * cosine)
  across = equator_radius.to_radians() / squash.sqrt()
  Scale { east: across * cosine, north: across * (1.0 - eccentricity_squared) / squash }
}

test "the lengths of a degree match the published ones" {
  (latitude, east, north) =
    each((0.0, 111_320.0, 110_574.0), (45.0, 78_847.0, 111_132.0), (-75.0, 28_902.0, 111_618.0))
  scale = scale_at(latitude)
  expect (scale.east - east).abs() < 1.0 and (scale.north - north).abs() < 1.0
}
