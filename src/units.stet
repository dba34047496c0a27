// The quantities that callers pass in. Their ranges are far wider than any real night needs, and
// keep out NaN, infinity and numbers whose arithmetic would overflow.

// A time, in whole seconds since the night began.
pub type Second = Int where it >= 0

// An A-weighted sound level.
pub type Decibels = F64 where 0.0 <= it <= 200.0

// Whole degrees clockwise from the map's north. Both 0 and 360 are north.
pub type Bearing = Int where 0 <= it <= 360

pub type Knots = F64 where 0.0 <= it <= 1000.0

// A length of time in whole seconds, of up to a day.
pub type Period = Int where 1 <= it <= 86_400

// A time in the night or a length of time, in whole seconds, from none to a day.
pub type UpToADay = Int where 0 <= it <= 86_400

pub type Meters = F64 where 1.0 <= it <= 1e7
pub type MetersPerSecond = F64 where 1.0 <= it <= 1000.0

// Meters from the map's origin. The range has room for a national grid.
pub type Coordinate = F64 where -1e8 <= it <= 1e8

// A place on a flat map.
pub data Point { east: Coordinate, north: Coordinate }

// Meters above the runways, or below them.
pub type Height = F64 where -1e4 <= it <= 1e4

// The number of people in one home.
pub type Residents = Int where 1 <= it <= 1_000_000
