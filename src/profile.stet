// A table of several smooth functions of the ring's height, which stands in for the elliptic
// integrals during a run.

// Cell k reaches from edge k up to edge k + 1.
pub type Profile { edges: List<F64>, cells: List<Cubics> }

// Each function's cubic across one cell, as c0 + c1 s + c2 s^2 + c3 s^3, for s from 0 to 1.
type Cubics { c0: List<F64>, c1: List<F64>, c2: List<F64>, c3: List<F64> }

// The functions at one height, and their slopes.
pub data Tangents { values: List<F64>, slopes: List<F64> }

// Tabulates `functions`, which gives the same number of values at every height. It's given that as
// an edge and a small offset from it, and has to be smooth in the offset. `clearance_at` gives the
// ring's distance from the nearest part, which is the scale on which they bend.
pub fn Profile.new(
  low: F64,
  high: F64,
  clearance_at: fn(F64) -> F64,
  functions: fn(F64, F64) -> List<F64>,
) -> Profile {
  edges = cut_into_cells(low, high, clearance_at)
  cell_heights = List.filled_by(edges.size - 1, k => edges[k + 1] - edges[k])

  // The samples are near enough to each other to miss the curvature, and far enough apart for
  // rounding not to matter.
  tangents = List.filled_by(edges.size, edge => {
    offset = 1e-3 * cell_heights[max(edge - 1, 0)]
    (below, above) = (functions(edges[edge], -offset), functions(edges[edge], offset))
    Tangents {
      values: List.filled_by(below.size, k => (above[k] + below[k]) / 2.0),
      slopes: List.filled_by(below.size, k => (above[k] - below[k]) / (2.0 * offset)),
    }
  })

  cells = List.filled_by(cell_heights.size, k => {
    Cubics.joining(tangents[k], tangents[k + 1], cell_heights[k])
  })

  Profile { edges, cells }
}

const fewest_cells = 256
const cells_per_clearance = 32.0

// Starts from equal cells, and halves each until it's small beside its clearance. A limiter may be
// any distance away, so no one size would suit them all.
fn cut_into_cells(low: F64, high: F64, clearance_at: fn(F64) -> F64) -> List<F64> {
  var edges: List<F64> = [low]
  var tops = List.filled_by(fewest_cells, k => high - (high - low) * (F64(k) / F64(fewest_cells)))
  while tops.pop() is some(top) {
    bottom = edges[edges.size - 1]
    middle = (bottom + top) / 2.0

    // Rounding would swamp the slopes of a cell that was any smaller.
    can_halve = top - bottom > 1e-9 * middle.abs() and bottom < middle < top
    if can_halve and top - bottom > clearance_at(middle) / cells_per_clearance {
      tops.extend([top, middle])
    } else {
      edges.push(top)
    }
  }

  edges
}

// Hermite's cubics. They match the slopes too, so the force on the ring has no jumps.
fn Cubics.joining(start: Tangents, end: Tangents, cell_height: F64) -> Cubics {
  first = start.slopes.map(slope => slope * cell_height)
  last = end.slopes.map(slope => slope * cell_height)
  rises = List.filled_by(start.values.size, k => end.values[k] - start.values[k])
  Cubics {
    c0: start.values,
    c1: first,
    c2: List.filled_by(rises.size, k => 3.0 * rises[k] - 2.0 * first[k] - last[k]),
    c3: List.filled_by(rises.size, k => first[k] + last[k] - 2.0 * rises[k]),
  }
}

pub fn Profile.at(self, height: F64) -> Tangents {
  count = @cells[0].c0.size
  var tangents = Tangents { values: List.filled(count, 0.0), slopes: List.filled(count, 0.0) }
  @read(height, edit tangents)
  tangents
}

// Does what `at` does, without allocating.
pub fn Profile.read(self, height: F64, edit tangents: Tangents) {
  cell = @find_cell(height)
  per_meter = 1.0 / (@edges[cell + 1] - @edges[cell])
  s = (height - @edges[cell]) * per_meter
  @cells[cell].evaluate(s, per_meter, edit tangents.values, edit tangents.slopes)
}

// The size of the cell at a height. The functions are nearly straight over that distance.
pub fn Profile.cell_height(self, height: F64) -> F64 {
  cell = @find_cell(height)
  @edges[cell + 1] - @edges[cell]
}

// The top edge belongs to the last cell.
fn Profile.find_cell(self, height: F64) -> Size {
  @edges[1..@cells.size].partition_point(edge => edge <= height)
}

simd fn Cubics.evaluate(self, s: F64, per_meter: F64, edit values: [F64], edit slopes: [F64]) {
  require values.size == slopes.size == @c0.size == @c1.size == @c2.size == @c3.size

  for k in 0..values.size {
    values[k] = @c0[k] + s * (@c1[k] + s * (@c2[k] + s * @c3[k]))
    slopes[k] = per_meter * (@c1[k] + 2.0 * s * (@c2[k] + 1.5 * s * @c3[k]))
  }
}
