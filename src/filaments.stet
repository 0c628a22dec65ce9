// The inductances of thin circular loops that share one vertical axis.

import math { pi }
import ./points { Point }

// The permeability of free space, in henries per meter.
pub const mu0 = 4e-7 * pi

// A thin loop that stands for a patch of a conductor's cross-section. `spread` is the patch's
// geometric mean distance from itself, which is what keeps its own inductance finite.
pub data Filament { at: Point, turns: F64, spread: F64 = 0.0 }

pub fn filament_inductance(first: [Filament], second: [Filament]) -> F64 {
  var total = 0.0
  for a in first {
    for b in second {
      total += a.turns * b.turns * loop_inductance(a.at, b.at, max(a.spread, b.spread))
    }
  }

  total
}

// Maxwell's formula for two loops. Its elliptic integrals are worked out together, by the
// arithmetic-geometric mean of the least and the greatest distance between the loops, which leaves
// a sum of positive terms that loses no digits when the loops are far apart. `spread` is that of
// the larger of the patches that they stand for.
pub fn loop_inductance(a: Point, b: Point, spread: F64) -> F64 {
  (dr, dz) = (a.r - b.r, a.z - b.z)
  apart = (dr * dr + dz * dz).sqrt()

  // Patches that are very close act as if they were further apart. That still grows with their
  // distance, or two sheets that lay side by side couldn't be told from one.
  least = max(apart, spread + apart / 2.0)

  var gap_squared = 4.0 * a.r * b.r
  var low = least, high = (least * least + gap_squared).sqrt()
  var sum = 0.0, weight = 1.0

  // The digits double in each round, so 16 are enough for any two floats.
  for _ in 0..16 {
    (low, high) = ((low * high).sqrt(), (low + high) / 2.0)
    gap = gap_squared / (4.0 * high)
    gap_squared = gap * gap
    sum += weight * gap_squared
    weight *= 2.0
    if gap <= 1e-8 * high { break }
  }

  mu0 * pi * sum / (2.0 * high)
}
