import math
import ./closeness { is_within }
import ./small_machine { small_design, steel }

const usual = small_design().ring

// Roughly a segment's distance from the ring's center, and never less.
fn sampled_distance(segment: WallSegment) -> F64 {
  points = List.filled_by(201, k => between(segment.from, segment.to, F64(k) / 200.0))
  points.map(point => distance(point, usual.center)).min() else F64.nan()
}

test "a short segment is left as it is, and a long one becomes short pieces from end to end" (
  ends: [(u8, i8); 2],
) {
  points = ends.map(((r, z)) => Point { r: 0.01 * F64(Int(r) + 1), z: 0.02 * F64(z) })
  whole = steel(points[0], points[1])
  apart = sampled_distance(whole)
  if whole.from == whole.to or apart < usual.half_width { return }

  pieces = conducting_pieces(usual, [whole])
  if whole.length() < 0.999 * apart { expect pieces == [whole] }
  expect pieces.all(piece => piece.length() < sampled_distance(piece))
  expect pieces.map(piece => piece.from) + [whole.to]
    == [whole.from] + pieces.map(piece => piece.to)
  expect is_within(math.sum_of(pieces, piece => piece.length()), whole.length(), 1e-12)
}

test "a side of any length has a modest number of pieces, and short ones beside the ring" {
  reach = each(10.0, 1e4, 1e150)
  side = steel(Point { r: 1.35, z: -reach }, Point { r: 1.35, z: reach })
  pieces = conducting_pieces(usual, [side])
  expect pieces.size < 400
  expect pieces.all(
    piece => piece.length() < 0.35 or min(piece.from.z.abs(), piece.to.z.abs()) > 3.0
  )
}
