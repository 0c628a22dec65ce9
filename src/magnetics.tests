import math { pi }
import ./closeness { is_within }
import ./filaments { mu0 }

fn thin_loop(r: F64, z: F64) -> Winding {
  Winding { filaments: [Filament { at: Point { r, z }, turns: 1.0 }] }
}

// Neumann's integral, added up around the loop.
fn neumann(r1: F64, r2: F64, dz: F64) -> F64 {
  var sum = 0.0
  for step in 0..2000 {
    cosine = (2.0 * pi * (F64(step) + 0.5) / 2000.0).cos()
    sum += cosine / (r1 * r1 + r2 * r2 + dz * dz - 2.0 * r1 * r2 * cosine).sqrt()
  }

  mu0 * r1 * r2 * pi * sum / 2000.0
}

test "two loops have the inductance of Neumann's integral" {
  (r, dz) = (each(0.2, 1.0, 1.7), each(0.03, -0.5, 4.0))
  found = inductance(thin_loop(1.0, 0.0), thin_loop(r, dz))
  expect is_within(found, neumann(1.0, r, dz), 1e-11)
}

test "loops that are far apart act as dipoles" {
  found = inductance(thin_loop(1.0, 0.0), thin_loop(2.0, 1e6))
  expect is_within(found, mu0 * pi * 4.0 / 2e18, 1e-10)
}

test "a square coil has the self-inductance in Grover's tables" {
  // Brooks's coil has a square cross-section, whose side is two thirds of its mean radius.
  coil = Winding.block(Point { r: 0.3, z: 1.0 }, 0.2, 0.2, 50.0)
  expect is_within(inductance(coil, coil), 1.6994e-6 * 0.3 * 2500.0, 0.01)
}

test "a short band has the self-inductance of Rayleigh's formula" {
  band = Winding.strip(Point { r: 2.0, z: 0.0 }, Point { r: 2.0, z: 0.1 })
  expect is_within(inductance(band, band), mu0 * 2.0 * (F64(160.0).ln() - 0.5), 0.015)
}

test "a long, thin coil has the self-inductance of Nagaoka's table" {
  // His coefficient is 0.8181 for a coil that's twice as long as its diameter.
  coil = Winding.block(Point { r: 0.5, z: 0.0 }, 1e-3, 2.0, 100.0)
  expect is_within(inductance(coil, coil), 0.8181 * mu0 * pi * 0.25 * 1e4 / 2.0, 0.015)
}
