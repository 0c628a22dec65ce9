// The inductances of whole conductors. A coil is a block, whose turns fill its rectangle. The ring,
// the wall and the sensors are filaments.

import math
import ./blocks { Block, block_inductance }
import ./filaments { Filament, filament_inductance }
import ./patches { spread_ratio }
import ./points { Point, between, distance }

// Filaments and blocks that are wired in series.
pub data Winding { filaments: List<Filament> = [], blocks: List<Block> = [] }

// A rectangular cross-section that's evenly filled with turns.
pub fn Winding.block(center: Point, width: F64, height: F64, turns: F64) -> Winding {
  Winding { blocks: [Block { center, width, height, turns }] }
}

// The winding with its blocks cut into filaments that `viewer`'s can't tell from them. To take a
// slope, cut it once for both places, or the change of cut would be taken for part of that slope.
pub fn Winding.cut_for(self, viewer: Winding) -> Winding {
  var filaments = copy @filaments
  for block in @blocks { filaments.append(block.filaments_for(viewer.filaments)) }
  Winding { filaments }
}

// One turn of thin sheet, whose current is spread evenly from one edge to the other.
pub fn Winding.strip(from: Point, to: Point) -> Winding {
  spread = spread_ratio * distance(from, to) / 4.0
  filaments =
    midpoints(4).map(share => Filament { at: between(from, to, share), turns: 0.25, spread })
  Winding { filaments }
}

// The middles of equal parts of the range from 0 to 1.
pub fn midpoints(count: Size) -> List<F64> {
  List.filled_by(count, i => (F64(i) + 0.5) / F64(count))
}

// The flux through one winding for each ampere in the other, in henries. Of a winding and itself,
// it's the self-inductance.
pub fn inductance(first: Winding, second: Winding) -> F64 {
  var total = filament_inductance(first.filaments, second.filaments)
  total += mixed_inductance(first.blocks, second.filaments)
  total += mixed_inductance(second.blocks, first.filaments)
  for a in first.blocks {
    for b in second.blocks { total += block_inductance(a, b) }
  }

  total
}

fn mixed_inductance(blocks: [Block], loops: [Filament]) -> F64 {
  if loops.is_empty() { return 0.0 }
  math.sum_of(blocks, block => filament_inductance(block.filaments_for(loops), loops))
}

// Roughly how near a winding's filaments come to the nearest filament or corner of some others,
// though never nearer than their patches' spread. Its inductances with them bend on no smaller a
// scale than this.
pub fn clearance(winding: Winding, others: [Winding]) -> F64 {
  var least = F64.infinity()
  for other in others {
    for a in winding.filaments {
      for b in other.filaments {
        least = min(least, max(rough_distance(a.at, b.at), max(a.spread, b.spread)))
      }

      for block in other.blocks {
        for corner in block.corners() { least = min(least, rough_distance(a.at, corner)) }
      }
    }
  }

  least
}

// A true distance would need squares, which can overflow.
fn rough_distance(a: Point, b: Point) -> F64 { max((a.r - b.r).abs(), (a.z - b.z).abs()) }
