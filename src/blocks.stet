// A coil's cross-section, as its neighbors feel it.

import ./filaments { Filament, loop_inductance }
import ./patches { Patch, gauss_rule }
import ./points { Point }

// A rectangle that's evenly filled with turns.
pub data Block { center: Point, width: F64, height: F64, turns: F64 }

fn Block.corner(self, across: F64, up: F64) -> Point {
  Point { r: @center.r + across * @width / 2.0, z: @center.z + up * @height / 2.0 }
}

// Outside it, its field only bends sharply near these.
pub fn Block.corners(self) -> [Point; 4] {
  [@corner(-1.0, -1.0), @corner(-1.0, 1.0), @corner(1.0, -1.0), @corner(1.0, 1.0)]
}

// Filaments that some loops can't tell from the block. Each patch is at most a third of its
// distance from the nearest loop, which is far finer than a reading usually needs. But the turns of
// a long solenoid all but cancel each other's field beside it, and a moving ring would feel any
// step between one cut and the next as a force.
pub fn Block.filaments_for(self, loops: [Filament]) -> List<Filament> {
  var filaments = List<Filament>()
  whole = Patch { low: @corner(-1.0, -1.0), high: @corner(1.0, 1.0), share: @turns }
  whole.visit_nodes(
    patch => loops.all(other => {
      // A loop may be on the block or inside it, so the cutting has to stop somewhere.
      3.0 * patch.longer_side() <= max(patch.gap(other.at), max(other.spread, 1e-6 * @center.r))
    }),
    node => filaments.push(Filament { at: node.at, turns: node.share, spread: node.spread }),
  )

  filaments
}

// A patch of offsets at which turns meet is never smaller than its gap, so the cutting has to stop
// somewhere. One with this share holds at most a ten-millionth of the pairs of turns, and their
// inductance only grows as a logarithm when they near each other, so its error is far under 0.02%.
const negligible_share = 1e-7

// The inductance of two blocks, even if they touch, overlap or are the same. It's within about
// 0.02%, and far better for compact ones. It's an integral over the offsets from a turn of one to a
// turn of the other, since turns only meet at one offset, so only one place needs small patches.
pub fn block_inductance(a: Block, b: Block) -> F64 {
  meeting = Point { r: b.center.r - a.center.r, z: b.center.z - a.center.z }
  var total = 0.0
  for across in offset_bands(a.width, b.width) {
    for up in offset_bands(a.height, b.height) {
      band = Patch {
        low: Point { r: across.low, z: up.low },
        high: Point { r: across.high, z: up.high },
        share: across.share * up.share,
      }

      band.visit_nodes(
        patch => patch.longer_side() <= patch.gap(meeting) or patch.share < negligible_share,
        node => {
          pairs =
            paired_share(a.width, b.width, node.at.r) * paired_share(a.height, b.height, node.at.z)
          total += node.share * pairs * mean_at_offset(a, b, node.at, node.spread)
        },
      )
    }
  }

  a.turns * b.turns * total
}

// A range of offsets. `share` is its length over that of the longer of the two sides.
data Band { low: F64, high: F64, share: F64 }

// The offsets between two sides' points, apart from that of their middles. `paired_share` is
// straight across each band.
fn offset_bands(first: F64, second: F64) -> List<Band> {
  (inner, outer) = ((first - second).abs() / 2.0, (first + second) / 2.0)
  [(-outer, -inner), (-inner, inner), (inner, outer)]
    .filter(((low, high)) => low < high)
    .map(((low, high)) => Band { low, high, share: (high - low) / max(first, second) })
}

// The share of the shorter side whose points have a partner at this offset.
fn paired_share(first: F64, second: F64, offset: F64) -> F64 {
  min(((first + second) / 2.0 - offset.abs()) / min(first, second), 1.0)
}

// The mean inductance of the pairs of turns that have this offset. It depends on their radius, but
// not on their height.
fn mean_at_offset(a: Block, b: Block, offset: Point, spread: F64) -> F64 {
  inner = max(-a.width / 2.0, offset.r - b.width / 2.0)
  outer = min(a.width / 2.0, offset.r + b.width / 2.0)
  var mean = 0.0
  for (place, weight) in gauss_rule {
    across = inner + place * (outer - inner)
    first = Point { r: a.center.r + across, z: a.center.z - b.center.z + offset.z }
    second = Point { r: b.center.r + across - offset.r, z: 0.0 }
    mean += weight * loop_inductance(first, second, spread)
  }

  mean
}
