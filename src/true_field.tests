// The field of a coil whose turns fill its rectangle evenly, from the law of Biot and Savart.
// That's integrated over the rectangle in closed form, and then around the axis, so it shares
// nothing with the library's loops.

import math { pi }
import ./coil { Coil }
import ./points { Point }

// For one ampere. `flux` is through the loop that passes through the point.
pub data Field { outward: F64, upward: F64, flux: F64 }

pub fn true_field(coil: Coil, at: Point, steps: Size = 1000) -> Field {
  var total = Field { outward: 0.0, upward: 0.0, flux: 0.0 }
  density = coil.turns / (coil.width * coil.height)
  for step in 0..steps {
    // The angles crowd toward 0, where the coil passes closest.
    even = pi * (F64(step) + 0.5) / F64(steps)
    (angle, weight) = (even - even.sin(), 2e-7 * density * (1.0 - even.cos()) * pi / F64(steps))
    (along, aside) = (at.r * angle.cos(), at.r * angle.sin())
    for (across, up) in [(1.0, 1.0), (1.0, -1.0), (-1.0, 1.0), (-1.0, -1.0)] {
      x = coil.center.r + across * coil.width / 2.0 - along
      z = at.z - coil.center.z + up * coil.height / 2.0
      (flat, share) = (x.hypot(aside), weight * across * up)
      reach = flat.hypot(z)
      (log_x, log_z) = ((x / z.hypot(aside)).asinh(), (z / flat).asinh())
      turn = aside * (x * z / (aside * reach)).atan()
      potential = (z * reach + flat * flat * log_z) / 2.0 + along * (z * log_x + x * log_z - turn)
      total.outward -= share * angle.cos() * (reach + along * log_x)
      total.upward += share * (z * log_x - turn - along * log_z)
      total.flux += share * angle.cos() * potential * 2.0 * pi * at.r
    }
  }

  total
}

// The mean of its own flux over its turns, at points that crowd toward its edges.
pub fn true_inductance(coil: Coil) -> F64 {
  var total = 0.0
  for (across, first_share) in crowded(8) {
    for (up, second_share) in crowded(16) {
      at = Point { r: coil.center.r + across * coil.width, z: coil.center.z + up * coil.height }
      total += first_share * second_share * coil.turns * true_field(coil, at, 60).flux
    }
  }

  total
}

// Places from -0.5 to 0.5, each with the share of that range that it stands for.
fn crowded(count: Size) -> List<(F64, F64)> {
  List.filled_by(count, k => {
    angle = 2.0 * pi * (F64(k) + 0.5) / F64(count)
    ((angle - angle.sin()) / (2.0 * pi) - 0.5, (1.0 - angle.cos()) / F64(count))
  })
}
