// A table of several smooth functions of the ring's height, which stands in for the elliptic
// integrals during a run.

import ./magnetics { Winding, clearance }
import ./ring { Ring }
import ./wall { Travel }

// Cell k reaches from edge k up to edge k + 1.
pub type Profile { edges: List<F64>, cells: List<Cubics> }

// Each function's cubic across one cell, as c0 + c1 s + c2 s^2 + c3 s^3, for s from 0 to 1.
type Cubics { c0: List<F64>, c1: List<F64>, c2: List<F64>, c3: List<F64> }

// The functions at one height, and their slopes.
pub data Tangents { values: List<F64>, slopes: List<F64> }

// Tabulates `functions` from `low` to `high`, and a little beyond. It gives the same number of
// values at every height, which it's handed as an edge and a small offset, and has to be smooth in
// that offset. `clearance_at` gives the ring's distance from the nearest part, which is the scale
// on which they bend.
//
// The cells are laid outward from `start`, so the ends only decide how many there are. That's what
// keeps a limiter from changing the ring's motion.
pub fn Profile.new(
  start: F64,
  low: F64,
  high: F64,
  clearance_at: fn(F64) -> F64,
  functions: fn(F64, F64) -> List<F64>,
) -> Profile {
  knots = lay_knots(start, low, -1.0, clearance_at).reversed()
    + lay_knots(start, high, 1.0, clearance_at)[1..]
  edges = knots.map(knot => knot.height)
  cell_heights = List.filled_by(edges.size - 1, k => edges[k + 1] - edges[k])

  // The samples are near enough to each other to miss the curvature, and far enough apart for
  // rounding not to matter.
  tangents = knots.map(knot => {
    offset = 1e-3 * knot.spacing
    (below, above) = (functions(knot.height, -offset), functions(knot.height, offset))
    Tangents {
      values: List.filled_by(below.size, k => (above[k] + below[k]) / 2.0),
      slopes: List.filled_by(below.size, k => (above[k] - below[k]) / (2.0 * offset)),
    }
  })

  cells = List.filled_by(cell_heights.size, k => {
    Cubics.joining(tangents[k], tangents[k + 1], cell_heights[k])
  })

  Profile { edges, cells }
}

// Tabulates a ring's inductances with some parts, along its travel. `inductances` is handed an
// edge's height, and the ring's winding a small offset from there.
pub fn Profile.along_travel(
  ring: Ring,
  travel: Travel,
  parts: [Winding],
  inductances: fn(F64, Winding) -> List<F64>,
) -> Profile {
  Profile(
    ring.center.z,
    travel.floor.height,
    travel.ceiling.height,
    height => clearance(ring.winding(height), parts),
    (edge, offset) => inductances(edge, ring.winding(edge + offset)),
  )
}

// An edge, and its distance from the next one out.
data Knot { height: F64, spacing: F64 }

const cells_per_clearance = 64.0

// A stride from just inside an end can reach into the second whole cell beyond it.
const knots_beyond_end = 3

// Makes each cell small beside its clearance. A limiter may be any distance away, so no one size
// would suit them all.
fn lay_knots(start: F64, end: F64, direction: F64, clearance_at: fn(F64) -> F64) -> List<Knot> {
  var knots = List<Knot>(), height = start, beyond = 0
  while beyond < knots_beyond_end {
    // With no parts, the functions don't bend at all.
    clearance = clearance_at(height)
    wanted = if clearance.is_finite() {
      clearance / cells_per_clearance
    } else {
      (end - start).abs()
    }

    // Rounding would swamp the slopes of a cell that was any smaller.
    spacing = max(wanted, max(1e-9 * height.abs(), F64.smallest_normal()))
    knots.push(Knot { height, spacing })
    if not ((end - height) * direction > 0.0) { beyond += 1 }
    height += direction * spacing
  }

  knots
}

// Hermite's cubics. They match the slopes too, so the force on the ring has no jumps.
fn Cubics.joining(start: Tangents, end: Tangents, cell_height: F64) -> Cubics {
  first = start.slopes.map(slope => slope * cell_height)
  last = end.slopes.map(slope => slope * cell_height)
  rises = List.filled_by(start.values.size, k => end.values[k] - start.values[k])
  Cubics {
    c0: start.values,
    c1: first,
    c2: List.filled_by(rises.size, k => 3.0 * rises[k] - 2.0 * first[k] - last[k]),
    c3: List.filled_by(rises.size, k => first[k] + last[k] - 2.0 * rises[k]),
  }
}

pub fn Profile.at(self, height: F64) -> Tangents {
  count = @cells[0].c0.size
  var tangents = Tangents { values: List.filled(count, 0.0), slopes: List.filled(count, 0.0) }
  @read(height, edit tangents)
  tangents
}

// Does what `at` does, without allocating.
pub fn Profile.read(self, height: F64, edit tangents: Tangents) {
  cell = @find_cell(height)
  per_meter = 1.0 / (@edges[cell + 1] - @edges[cell])
  s = (height - @edges[cell]) * per_meter
  @cells[cell].evaluate(s, per_meter, edit tangents.values, edit tangents.slopes)
}

// The size of the cell at a height. The functions are nearly straight over that distance.
pub fn Profile.cell_height(self, height: F64) -> F64 {
  cell = @find_cell(height)
  @edges[cell + 1] - @edges[cell]
}

// The top edge belongs to the last cell.
fn Profile.find_cell(self, height: F64) -> Size {
  @edges[1..@cells.size].partition_point(edge => edge <= height)
}

simd fn Cubics.evaluate(self, s: F64, per_meter: F64, edit values: [F64], edit slopes: [F64]) {
  require values.size == slopes.size == @c0.size == @c1.size == @c2.size == @c3.size

  for k in 0..values.size {
    values[k] = @c0[k] + s * (@c1[k] + s * (@c2[k] + s * @c3[k]))
    slopes[k] = per_meter * (@c1[k] + 2.0 * s * (@c2[k] + 1.5 * s * @c3[k]))
  }
}
