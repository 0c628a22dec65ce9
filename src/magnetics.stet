// The inductances of circular loops that share one vertical axis.

import math { pi }
import ./blocks { Block, block_inductance }

// The permeability of free space, in henries per meter.
pub const mu0 = 4e-7 * pi

// A place in the machine's cross-section, in meters: `r` from the axis, and `z` upward.
pub data Point { r: F64, z: F64 }

pub fn Point.is_valid(self) -> Bool { @r.is_finite() and @r > 0.0 and @z.is_finite() }

// A thin loop that stands for a patch of a conductor's cross-section. `spread` is the patch's
// geometric mean distance from itself, which is what keeps its own inductance finite.
pub data Filament { at: Point, turns: F64, spread: F64 = 0.0 }

// Filaments and blocks that are wired in series.
pub data Winding { filaments: List<Filament> = [], blocks: List<Block> = [] }

// Maxwell's figure for a rectangle's geometric mean distance from itself, over its width plus its
// height. It's within 0.3% for any shape.
pub const spread_ratio = 0.2235

// A rectangular cross-section that's evenly filled with turns.
pub fn Winding.block(center: Point, width: F64, height: F64, turns: F64) -> Winding {
  Winding { blocks: [Block { center, width, height, turns }] }
}

// A rough likeness, whose field is far from the truth near a block. Each block is cut into some
// nine patches, or up to 64 if it's long and thin, so that they're about square.
pub fn Winding.sketch(self) -> Winding {
  var filaments = copy @filaments
  for Block { center, width, height, turns } in @blocks {
    aspect = (width / height).sqrt()
    columns = (3.0 * aspect).round().to_int_clamped(1, 64)
    rows = (3.0 / aspect).round().to_int_clamped(1, 64)
    spread = spread_ratio * (width / F64(columns) + height / F64(rows))
    for across in midpoints(columns) {
      for up in midpoints(rows) {
        at = Point { r: center.r + (across - 0.5) * width, z: center.z + (up - 0.5) * height }
        filaments.push(Filament { at, turns: turns / F64(columns * rows), spread })
      }
    }
  }

  Winding { filaments }
}

// The winding with its blocks cut into filaments that `viewer`'s can't tell from them. To take a
// slope, cut it once for both places, or the change of cut would be taken for part of that slope.
pub fn Winding.cut_for(self, viewer: Winding) -> Winding {
  var filaments = copy @filaments
  for block in @blocks { filaments.append(block.filaments_for(viewer.filaments)) }
  Winding { filaments }
}

// One turn of thin sheet, whose current is spread evenly from one edge to the other.
pub fn Winding.strip(from: Point, to: Point) -> Winding {
  spread = spread_ratio * distance(from, to) / 4.0
  filaments =
    midpoints(4).map(share => Filament { at: between(from, to, share), turns: 0.25, spread })
  Winding { filaments }
}

// The middles of equal parts of the range from 0 to 1.
fn midpoints(count: Size) -> List<F64> { List.filled_by(count, i => (F64(i) + 0.5) / F64(count)) }

pub fn distance(a: Point, b: Point) -> F64 { (a.r - b.r).hypot(a.z - b.z) }

pub fn between(from: Point, to: Point, share: F64) -> Point {
  Point { r: from.r + share * (to.r - from.r), z: from.z + share * (to.z - from.z) }
}

// The flux through one winding for each ampere in the other, in henries. Of a winding and itself,
// it's the self-inductance.
pub fn inductance(first: Winding, second: Winding) -> F64 {
  var total = filament_inductance(first.filaments, second.filaments)
  total += mixed_inductance(first.blocks, second.filaments)
  total += mixed_inductance(second.blocks, first.filaments)
  for a in first.blocks {
    for b in second.blocks { total += block_inductance(a, b) }
  }

  total
}

fn mixed_inductance(blocks: [Block], loops: [Filament]) -> F64 {
  if loops.is_empty() { return 0.0 }
  math.sum_of(blocks, block => filament_inductance(block.filaments_for(loops), loops))
}

fn filament_inductance(first: [Filament], second: [Filament]) -> F64 {
  var total = 0.0
  for a in first {
    for b in second { total += a.turns * b.turns * loop_inductance(a, b) }
  }

  total
}

// Roughly how near a winding's filaments come to the nearest filament or corner of some others,
// though never nearer than their patches' spread. Its inductances with them bend on no smaller a
// scale than this.
pub fn clearance(winding: Winding, others: [Winding]) -> F64 {
  var least = F64.infinity()
  for other in others {
    for a in winding.filaments {
      for b in other.filaments {
        least = min(least, max(rough_distance(a.at, b.at), max(a.spread, b.spread)))
      }

      for block in other.blocks {
        for corner in block.corners() { least = min(least, rough_distance(a.at, corner)) }
      }
    }
  }

  least
}

// A true distance would need squares, which can overflow.
fn rough_distance(a: Point, b: Point) -> F64 { max((a.r - b.r).abs(), (a.z - b.z).abs()) }

// Maxwell's formula for two loops. Its elliptic integrals are worked out together, by the
// arithmetic-geometric mean of the least and the greatest distance between the loops, which leaves
// a sum of positive terms that loses no digits when the loops are far apart.
pub fn loop_inductance(a: Filament, b: Filament) -> F64 {
  (dr, dz) = (a.at.r - b.at.r, a.at.z - b.at.z)
  apart = (dr * dr + dz * dz).sqrt()

  // Patches that are very close act as if they were further apart. That still grows with their
  // distance, or two sheets that lay side by side couldn't be told from one.
  least = max(apart, max(a.spread, b.spread) + apart / 2.0)

  var gap_squared = 4.0 * a.at.r * b.at.r
  var low = least, high = (least * least + gap_squared).sqrt()
  var sum = 0.0, weight = 1.0

  // The digits double in each round, so 16 are enough for any two floats.
  for _ in 0..16 {
    (low, high) = ((low * high).sqrt(), (low + high) / 2.0)
    gap = gap_squared / (4.0 * high)
    gap_squared = gap * gap
    sum += weight * gap_squared
    weight *= 2.0
    if gap <= 1e-8 * high { break }
  }

  mu0 * pi * sum / (2.0 * high)
}
