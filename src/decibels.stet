// Powers and gains are worked out in decibels, since the loss of a long span can overflow a float
// as a plain ratio.

pub fn from_ratio(ratio: F64) -> F64 { 10.0 * ratio.log10() }

pub fn to_ratio(db: F64) -> F64 { (db * nepers_per_db).exp() }

pub const nepers_per_db = F64(10).ln() / 10.0

// Returns the sum of two powers. One of them may be minus infinity, which is no power.
pub fn add(a: F64, b: F64) -> F64 { max(a, b) + from_ratio(1.0 + to_ratio(-(a - b).abs())) }

// A quick lower bound for `add`, where the second power is `ratio` times the first, to within a
// billionth. For a small ratio, it's right to about the last bit. It relies on ln(1 + x) being at
// least x - x²/2, and allows for `add` rounding 1 + x down.
pub fn add_or_less(db: F64, ratio: F64) -> F64 {
  db + (ratio * (1.0 - 1e-9 - 0.5 * ratio) - F64.epsilon()) * (1.0 / nepers_per_db)
}

expect to_ratio(30.0).is_near(1000.0, 1e-9)
expect add(from_ratio(3.0), from_ratio(7.0)).is_near(10.0, 1e-12)
expect add(9000.0, 9000.0).is_near(9003.0103, 1e-4)
expect add(from_ratio(0.0), -5.0) == -5.0
expect add_or_less(140.0, 1e-12) == add(140.0, 20.0)

test "the quick bound is never too high" (hundredths: u16, thousandths_apart: i32) {
  db = F64(hundredths) / 100.0
  other_db = db - F64(thousandths_apart % 200_000) / 1000.0
  expect add_or_less(db, to_ratio(other_db - db)) <= add(db, other_db)
}
