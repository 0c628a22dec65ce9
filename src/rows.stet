// Arithmetic on rows of numbers, which is where a run spends its time.

import math

// The sum of a[k] * weights[k] * b[k].
pub simd fn weighted_dot(a: [F64], b: [F64], weights: [F64]) -> F64 {
  require a.size == weights.size, b.size == weights.size

  // Eight running sums let the processor add side by side.
  var sums = [0.0; 8], at = 0
  while at + 8 <= a.size {
    for k in 0..8 { sums[k] += a[at + k] * weights[at + k] * b[at + k] }
    at += 8
  }

  for k in at..a.size { sums[0] += a[k] * weights[k] * b[k] }
  math.sum(sums)
}

pub simd fn add_scaled(edit totals: [F64], values: [F64], scale: F64) {
  require totals.size == values.size

  for k in 0..totals.size { totals[k] += scale * values[k] }
}

pub fn are_finite(values: [F64]) -> Bool { values.all(value => value.is_finite()) }
