// Small curves and repeatable noise, which the physics and the pictures share.

pub fn mix(from: F64, to: F64, share: F64) -> F64 { from + (to - from) * share }

// Rises smoothly from 0 to 1 as `value` goes from `low` to `high`.
pub fn ramp(value: F64, low: F64, high: F64) -> F64 {
  share = ((value - low) / (high - low)).clamp(0.0, 1.0)
  share * share * (3.0 - 2.0 * share)
}

// A number from 0 up to 1 that looks random, and is always the same for the same arguments.
pub fn scatter(index: Int, salt: Int) -> F64 {
  var bits = (u32.wrap(index) *% 0x9e3779b1) ^ (u32.wrap(salt) *% 0x85ebca6b)
  bits = (bits ^ (bits >> 16)) *% 0x7feb352d
  bits = (bits ^ (bits >> 15)) *% 0x846ca68b
  F64(bits ^ (bits >> 16)) / 4294967296.0
}

// Like `scatter`, but from `low` up to `high`.
pub fn between(low: F64, high: F64, index: Int, salt: Int) -> F64 {
  mix(low, high, scatter(index, salt))
}

// A rolling line between 0 and 1, which turns about once for each whole number.
pub fn rolling(at: F64, salt: Int) -> F64 {
  index = at.floor().to_int_clamped()
  mix(scatter(index, salt), scatter(index + 1, salt), ramp(at - at.floor(), 0.0, 1.0))
}

expect ramp(-3.0, 0.0, 4.0) == 0.0 and ramp(2.0, 0.0, 4.0) == 0.5 and ramp(9.0, 0.0, 4.0) == 1.0

test "scattered numbers stay from 0 up to 1" (index: Int, salt: Int) {
  expect 0.0 <= scatter(index, salt) < 1.0
}
