import ./closeness { is_within }
import ./magnetics { inductance }

const tall = Ring {
  center: Point { r: 2.0, z: 0.0 },
  half_width: 0.5,
  half_height: 1.0,
  current: 1e6,
}

test "the filaments stand in for an evenly filled ellipse" {
  coil = Winding.block(Point { r: each(1.2, 2.0, 2.9), z: each(1.2, -1.6) }, 0.01, 0.01, 1.0)
  var total = 0.0, count = 0.0
  for i in -20..20 {
    for j in -20..20 {
      (x, y) = ((F64(i) + 0.5) / 20.0, (F64(j) + 0.5) / 20.0)
      if x.hypot(y) > 1.0 { continue }
      patch = Filament { at: Point { r: 2.0 + 0.5 * x, z: y }, turns: 1.0 }
      total += inductance(Winding { filaments: [patch] }, coil)
      count += 1.0
    }
  }

  expect is_within(inductance(tall.winding(0.0), coil), total / count, 0.02)
}

// How an inductance with a loop at `at` changes as the ring rises, which is what sets the force.
fn pull(at: Point, winding_at: fn(F64) -> Winding) -> F64 {
  coil = Winding { filaments: [Filament { at, turns: 1.0 }] }
  inductance(winding_at(1e-3), coil) - inductance(winding_at(-1e-3), coil)
}

test "a wide, a round and a tall ring are each pulled as their own ellipse would be" {
  (half_width, half_height) = each((1.0, 0.4), (0.7, 0.7), (0.4, 1.0))

  // It's far from the axis, where the filaments should be all but exact.
  ring = Ring { ..tall, center: Point { r: 100.0, z: 0.0 }, half_width, half_height }
  at = each(Point { r: 100.0, z: 1.4 }, Point { r: 101.3, z: -0.6 }, Point { r: 99.0, z: 1.0 })
  expected = pull(at, height => finely_filled(ring, height))
  expect is_within(pull(at, height => ring.winding(height)), expected, 2e-3)
}

// The ring's ellipse, cut into 1,920 patches, or more if it's slender.
fn finely_filled(ring: Ring, height: F64) -> Winding {
  elongation = max(ring.half_height / ring.half_width, ring.half_width / ring.half_height)
  fineness = (elongation / 5.0).ceil().to_int() else panic("it's finite")
  (bands, spokes) = (20 * fineness, 96 * fineness)
  var filaments = List<Filament>()
  for band in 0..bands {
    for spoke in 0..spokes {
      (share, angle) = ((F64(band) + 0.5) / F64(bands), 2.0 * pi * F64(spoke) / F64(spokes))
      r = ring.center.r + share * ring.half_width * angle.cos()
      z = height + share * ring.half_height * angle.sin()
      filaments.push(Filament { at: Point { r, z }, turns: 2.0 * share / F64(bands * spokes) })
    }
  }

  Winding { filaments }
}

test "a fat ring near the axis, and a slender one, are pulled as their ellipses would be" {
  (r, half_width, half_height, at) =
    each((0.85, 0.6, 1.2, Point { r: 1.5, z: 0.8 }), (1.0, 0.1, 0.5, Point { r: 1.12, z: 0.18 }))

  ring = Ring { ..tall, center: Point { r, z: 0.0 }, half_width, half_height }
  expected = pull(at, height => finely_filled(ring, height))
  expect is_within(pull(at, height => ring.winding(height)), expected, 0.02)
}

// A half axis in centimeters, for a ring whose center is a meter from the axis.
type HalfWidth = Int where 7 <= it <= 70
type HalfHeight = Int where 7 <= it <= 140

test "a ring of any shape has its ellipse's field, all around it and close by" (
  wide: HalfWidth,
  high: HalfHeight,
  bearing: u8,
) {
  (half_width, half_height) = (F64(wide) / 100.0, F64(high) / 100.0)
  ring = Ring { ..tall, center: Point { r: 1.0, z: 0.0 }, half_width, half_height }
  (angle, gap) = (pi * F64(bearing) / 128.0, 0.3 * min(half_width, half_height))
  at = Point { r: 1.0 + (half_width + gap) * angle.cos(), z: (half_height + gap) * angle.sin() }
  (found, expected) =
    (flux_slopes(ring.winding(0.0), at), flux_slopes(finely_filled(ring, 0.0), at))
  expect (found.0 - expected.0).hypot(found.1 - expected.1) <= 0.02 * expected.0.hypot(expected.1)
}

// How a winding's flux through a loop changes as the loop grows, and as it rises.
fn flux_slopes(winding: Winding, at: Point) -> (F64, F64) {
  fluxes = [(0.0, 0.0), (1e-6, 0.0), (0.0, 1e-6)].map(((dr, dz)) => {
    moved = Filament { at: Point { r: at.r + dr, z: at.z + dz }, turns: 1.0 }
    inductance(winding, Winding { filaments: [moved] })
  })

  (fluxes[1] - fluxes[0], fluxes[2] - fluxes[0])
}

test "a level line is touched by the ring's tips" {
  span = tall.heights_touching(Point { r: 1.0, z: 3.0 }, Point { r: 3.0, z: 3.0 })
  expect span == Span { low: 2.0, high: 4.0 }
}

type Tenths = Int where 10 <= it <= 30

test "the ring touches a line where it touches some point of it" (ends: [Tenths; 4]) {
  ring = Ring { ..tall, half_height: each(1.0, 0.3, 1.6) }
  from = Point { r: F64(ends[0]) / 10.0, z: F64(ends[1]) / 10.0 }
  to = Point { r: F64(ends[2]) / 10.0, z: F64(ends[3]) / 10.0 }
  var heights = List<F64>()
  for step in 0..=2000 {
    point = between(from, to, F64(step) / 2000.0)
    x = (point.r - 2.0) / 0.5
    if x.abs() > 1.0 + 1e-12 { continue }
    reach = ring.half_height * (1.0 - x * x).abs().sqrt()
    heights.extend([point.z - reach, point.z + reach])
  }

  span = ring.heights_touching(from, to)
  expect (span is none) == heights.is_empty()
  if span is some(found) {
    expect found.low.is_near(heights.min() else F64.nan(), 1e-3)
    expect found.high.is_near(heights.max() else F64.nan(), 1e-3)
  }
}
