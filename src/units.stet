// Times are whole nanoseconds throughout, so that no figure depends on floating-point rounding.

// A reading of a worker's clock, or the time between two readings.
pub type Nanos = Int where it >= 0

// A number of requests that are declared and not listed. Each schedule may declare as many as an
// Int holds, so their total needs more room.
pub type Count = i128 where it >= 0
