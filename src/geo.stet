// Places on the Earth.

pub type Degrees = Decimal(9)
pub type Latitude = Degrees where -90 <= it <= 90
pub type Longitude = Degrees where -180 <= it <= 180

pub data Position { latitude: Latitude, longitude: Longitude }
