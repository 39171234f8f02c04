// Powers and gains are worked out in decibels, since the loss of a long span can overflow a float
// as a plain ratio.

pub fn from_ratio(ratio: F64) -> F64 { 10.0 * ratio.log10() }

pub fn to_ratio(db: F64) -> F64 { (db * nepers_per_db).exp() }

const nepers_per_db = F64(10).ln() / 10.0

// Returns the sum of two powers. One of them may be minus infinity, which is no power.
pub fn add(a: F64, b: F64) -> F64 { max(a, b) + from_ratio(1.0 + to_ratio(-(a - b).abs())) }

expect to_ratio(30.0).is_near(1000.0, 1e-9)
expect add(from_ratio(3.0), from_ratio(7.0)).is_near(10.0, 1e-12)
expect add(9000.0, 9000.0).is_near(9003.0103, 1e-4)
expect add(from_ratio(0.0), -5.0) == -5.0
