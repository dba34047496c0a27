// The quantities that callers pass in. Their ranges are far wider than any real night needs, and
// keep out NaN, infinity and numbers whose arithmetic would overflow.

// A time, in whole seconds since the night began.
pub type Second = Int where it >= 0

// An A-weighted sound level.
pub type Decibels = F64 where 0.0 <= it <= 200.0

// Whole degrees clockwise from the map's north. Both 0 and 360 are north.
pub type Bearing = Int where 0 <= it <= 360

pub type Knots = F64 where 0.0 <= it <= 1000.0
