// Which segments are refused for lying along each other, in whole machines.

import ./design { Design }
import ./machine { Machine }
import ./points { Point }
import ./small_machine { small_design, steel }
import ./wall { WallSegment }

// The index in `pieces` of the one that's refused. They're put between two limiters.
fn refused_among(pieces: [WallSegment]) -> Int? {
  design = small_design()
  limiters = [0, 5].map(i => WallSegment { ..design.wall[i], thickness: 0.0 })
  _ = Machine(Design { ..design, coils: [], wall: limiters + pieces }) catch problem {
    :wall_segment_overlaps(i) = problem else panic("{problem}")
    return i - limiters.size
  }

  none
}

type Mark = Int where 0 <= it <= 6

// A piece of one of two straight plates that are 2 mm apart, between marks that are 50 mm apart.
data Cut { from: Mark, to: Mark, is_liner: Bool, is_limiter: Bool }

fn Cut.segment(self, angle: F64) -> WallSegment {
  across = if @is_liner { 0.002 } else { 0.0 }
  ends = [@from, @to].map(mark => Point {
    r: 2.0 + 0.05 * F64(mark) * angle.cos() - across * angle.sin(),
    z: 0.05 * F64(mark) * angle.sin() + across * angle.cos(),
  })

  steel(ends[0], ends[1], if @is_limiter { 0.0 } else { 0.002 })
}

type Cuts = List<Cut> where it.size <= 6

test "no stretch of a plate conducts twice, and a plate that's given once is accepted" (
  drawn: Cuts,
  degrees: u8,
) {
  cuts = drawn.filter(cut => cut.from != cut.to)
  var covered = Set<(Bool, Int)>(), first_repeat: Int? = none
  for i, cut in cuts {
    if cut.is_limiter { continue }
    for mark in min(cut.from, cut.to)..max(cut.from, cut.to) {
      if covered.has((cut.is_liner, mark)) { first_repeat = first_repeat else i }
      covered.add((cut.is_liner, mark))
    }
  }

  expect refused_among(cuts.map(cut => cut.segment(F64(degrees).to_radians()))) == first_repeat
}

fn piece(from: (F64, F64), to: (F64, F64), thickness: F64 = 0.01) -> WallSegment {
  ends = [from, to].map(((r, z)) => Point { r, z })
  steel(ends[0], ends[1], thickness)
}

test "the tolerances are the same in either order, and whichever way each segment goes" {
  (other, is_refused) = each(
    // Both ends are within a hundredth of the thinner one's thickness, on either side.
    (piece((0.500099, 0.15), (0.499901, 0.25)), true),
    (piece((0.500101, 0.15), (0.5, 0.25)), false),
    (piece((0.5, 0.15), (0.499899, 0.25)), false),
    (piece((0.500099, 0.15), (0.500099, 0.25), 0.1), true),
    (piece((0.500101, 0.15), (0.500101, 0.25), 0.1), false),
    (piece((0.500009, 0.15), (0.500009, 0.25), 0.001), true),
    (piece((0.500011, 0.15), (0.500011, 0.25), 0.001), false),

    // They share over a hundredth of the shorter one.
    (piece((0.5, 0.2989), (0.5, 0.3989)), true),
    (piece((0.5, 0.2991), (0.5, 0.3991)), false),
    (piece((0.5, -0.9), (0.5, 0.1021)), true),
    (piece((0.5, -0.9), (0.5, 0.1019)), false),

    // Only the shorter one's ends count. The upright one's are near the line of both of these.
    (piece((0.5, 0.2), (0.50012, 0.39)), false),
    (piece((0.5, 0.2), (0.50012, 0.41)), true),
  )

  var pair: List<WallSegment> = [piece((0.5, 0.1), (0.5, 0.3)), other]
  for edit segment in pair {
    if each(false, true) { (segment.from, segment.to) = (segment.to, segment.from) }
  }

  if each(false, true) { pair.reverse() }
  expect refused_among(pair) == if is_refused { 1 } else { none }
}

test "of two equal lengths either may be the shorter, however they're rounded" (mm: u8) {
  // The upright one's ends are both near the slanted one's line, but not the other way around.
  (z, slant) = (1e-3 * F64(mm), F64(8e-4))
  upright = piece((0.5, z), (0.5, z + 0.2))
  slanted = piece((0.5, z + 0.1), (0.5 + 0.2 * slant.sin(), z + 0.1 + 0.2 * slant.cos()))
  expect refused_among([upright, slanted]) == 1 and refused_among([slanted, upright]) == 1
}

test "long segments that share a little are accepted, though some of their pieces lie along each other" {
  (lower, upper) =
    (piece((1.35, -100.0), (1.35, 0.4)), piece((1.35, -0.4), (1.35, each(100.0, 90.0))))
  expect refused_among([lower, upper]) is none
  expect refused_among([lower, upper, piece((1.35, 50.0), (1.35, 51.0))]) == 2
}
