// Powers and gains are worked out in decibels, since the loss of a long span can overflow a float
// as a plain ratio.

pub fn from_ratio(ratio: F64) -> F64 { 10.0 * ratio.log10() }

pub fn to_ratio(db: F64) -> F64 { (db * nepers_per_db).exp() }

// A quick lower bound for `to_ratio`, which is close near 0 dB. The series for e^x is never too
// high when it's cut off after an odd power.
pub fn to_ratio_or_less(db: F64) -> F64 {
  x = db * nepers_per_db
  1.0 + x + x * x * (0.5 + x * (1.0 / 6.0))
}

const nepers_per_db = F64(10).ln() / 10.0

// Returns the sum of two powers. One of them may be minus infinity, which is no power.
pub fn add(a: F64, b: F64) -> F64 { max(a, b) + from_ratio(1.0 + to_ratio(-(a - b).abs())) }

expect to_ratio(30.0).is_near(1000.0, 1e-9)
expect add(from_ratio(3.0), from_ratio(7.0)).is_near(10.0, 1e-12)
expect add(9000.0, 9000.0).is_near(9003.0103, 1e-4)
expect add(from_ratio(0.0), -5.0) == -5.0
expect to_ratio_or_less(0.1).is_near(to_ratio(0.1), 1e-7)

test "the quick bound is never too high" (hundredths: i16) {
  db = F64(hundredths) / 100.0
  expect to_ratio_or_less(db) <= to_ratio(db)
}
