// A table of several smooth functions of the ring's height, which stands in for the elliptic
// integrals during a run.

// The ring's travel is cut into this many cells.
pub const cell_count = 256

pub type Profile { low: F64, cell_height: F64, cells: List<Cubics> }

// Each function's cubic across one cell, as c0 + c1 s + c2 s^2 + c3 s^3, for s from 0 to 1.
type Cubics { c0: List<F64>, c1: List<F64>, c2: List<F64>, c3: List<F64> }

// The functions at one height, and their slopes.
pub data Tangents { values: List<F64>, slopes: List<F64> }

// Tabulates `functions`, which gives the same number of values at every height.
pub fn Profile.new(low: F64, high: F64, functions: fn(F64) -> List<F64>) -> Profile {
  cell_height = (high - low) / F64(cell_count)

  // These slopes are per cell. The samples are near enough to each other to miss the curvature,
  // and far enough apart for rounding not to matter.
  edges = List.filled_by(cell_count + 1, edge => {
    below = functions(low + (F64(edge) - 1e-3) * cell_height)
    above = functions(low + (F64(edge) + 1e-3) * cell_height)
    Tangents {
      values: List.filled_by(below.size, k => (above[k] + below[k]) / 2.0),
      slopes: List.filled_by(below.size, k => (above[k] - below[k]) / 2e-3),
    }
  })

  cells = List.filled_by(cell_count, cell => Cubics.joining(edges[cell], edges[cell + 1]))
  Profile { low, cell_height, cells }
}

// Hermite's cubics. They match the slopes too, so the force on the ring has no jumps.
fn Cubics.joining(start: Tangents, end: Tangents) -> Cubics {
  rises = List.filled_by(start.values.size, k => end.values[k] - start.values[k])
  Cubics {
    c0: start.values,
    c1: start.slopes,
    c2: List.filled_by(rises.size, k => 3.0 * rises[k] - 2.0 * start.slopes[k] - end.slopes[k]),
    c3: List.filled_by(rises.size, k => start.slopes[k] + end.slopes[k] - 2.0 * rises[k]),
  }
}

pub fn Profile.at(self, height: F64) -> Tangents {
  count = @cells[0].c0.size
  var tangents = Tangents { values: List.filled(count, 0.0), slopes: List.filled(count, 0.0) }
  @read(height, edit tangents)
  tangents
}

// Does what `at` does, without allocating.
pub fn Profile.read(self, height: F64, edit tangents: Tangents) {
  position = (height - @low) / @cell_height
  cell = position.to_int_clamped(0, cell_count - 1)  // The top edge belongs to the last cell.
  (s, per_meter) = (position - F64(cell), 1.0 / @cell_height)
  @cells[cell].evaluate(s, per_meter, edit tangents.values, edit tangents.slopes)
}

simd fn Cubics.evaluate(self, s: F64, per_meter: F64, edit values: [F64], edit slopes: [F64]) {
  require values.size == slopes.size == @c0.size == @c1.size == @c2.size == @c3.size

  for k in 0..values.size {
    values[k] = @c0[k] + s * (@c1[k] + s * (@c2[k] + s * @c3[k]))
    slopes[k] = per_meter * (@c1[k] + 2.0 * s * (@c2[k] + 1.5 * s * @c3[k]))
  }
}
