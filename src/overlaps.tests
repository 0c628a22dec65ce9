// Which segments are refused for lying along each other, in whole machines.

import ./design { Design }
import ./magnetics { Point }
import ./simulation { Machine }
import ./small_machine { small_design }
import ./wall { WallSegment }

// The index in `pieces` of the one that's refused. They're put between two limiters.
fn refused_among(pieces: [WallSegment]) -> Int? {
  design = small_design()
  limiters = [0, 5].map(i => WallSegment { ..design.wall[i], thickness: 0.0 })
  _ = Machine(Design { ..design, coils: [], wall: limiters + pieces }) catch problem {
    :wall_segment_overlaps(i) = problem else panic("{problem}")
    return i - limiters.size
  }

  none
}

type Mark = Int where 0 <= it <= 6

// A piece of one of two straight plates that are 2 mm apart, between marks that are 50 mm apart.
data Cut { from: Mark, to: Mark, is_liner: Bool, is_limiter: Bool }

fn Cut.segment(self, angle: F64) -> WallSegment {
  across = if @is_liner { 0.002 } else { 0.0 }
  ends = [@from, @to].map(mark => Point {
    r: 2.0 + 0.05 * F64(mark) * angle.cos() - across * angle.sin(),
    z: 0.05 * F64(mark) * angle.sin() + across * angle.cos(),
  })

  thickness = if @is_limiter { 0.0 } else { 0.002 }
  WallSegment { from: ends[0], to: ends[1], thickness, resistivity: 7e-7 }
}

type Cuts = List<Cut> where it.size <= 6

test "no stretch of a plate conducts twice, and a plate that's given once is accepted" (
  drawn: Cuts,
  degrees: u8,
) {
  cuts = drawn.filter(cut => cut.from != cut.to)
  var covered = Set<(Bool, Int)>(), first_repeat: Int? = none
  for i, cut in cuts {
    if cut.is_limiter { continue }
    for mark in min(cut.from, cut.to)..max(cut.from, cut.to) {
      if covered.has((cut.is_liner, mark)) { first_repeat = first_repeat else i }
      covered.add((cut.is_liner, mark))
    }
  }

  expect refused_among(cuts.map(cut => cut.segment(F64(degrees).to_radians()))) == first_repeat
}
