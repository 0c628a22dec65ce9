// Cuts the wall into the pieces that each carry one current. Only the circuits know of these.

import ./points { Point, between, distance }
import ./ring { Ring, Span }
import ./wall { WallSegment }

// The conducting segments, in order, with each long one replaced by its pieces.
//
// Nothing here depends on the limiters, or one that the ring never touched would change its motion.
// So a segment is judged from where the ring starts, and cut for all of the path that the
// conductors leave it.
pub fn conducting_pieces(ring: Ring, wall: [WallSegment]) -> List<WallSegment> {
  conductors = wall.filter(segment => segment.conducts())
  spans = conductors.filter_map(segment => ring.heights_touching(segment.from, segment.to))
  path = Span {
    low: spans.map(it => it.high).filter(z => z < ring.center.z).max() else -F64.infinity(),
    high: spans.map(it => it.low).filter(z => z > ring.center.z).min() else F64.infinity(),
  }

  conductors.flat_map(segment => {
    // Lengths that are meant to be equal may be rounded apart.
    is_short = segment.length() * (1.0 + 1e-9) < segment.distance_from(ring.center)
    cuts = if is_short { List<Point>() } else { find_cuts(segment, ring, path) }
    ends = [segment.from] + cuts + [segment.to]
    List.filled_by(cuts.size + 1, k => WallSegment { ..segment, from: ends[k], to: ends[k + 1] })
  })
}

// Halves a segment until each piece is short enough, and returns the points between them, in order.
fn find_cuts(segment: WallSegment, ring: Ring, path: Span) -> List<Point> {
  var cuts = List<Point>(), from = segment.from, ends: List<Point> = [segment.to]
  while ends.pop() is some(to) {
    middle = between(from, to, 0.5)
    if distance(from, to) > longest_piece(middle, ring, path) and from != middle and middle != to {
      ends.extend([to, middle])
    } else {
      // What's left of an endless segment is too far off to matter, so it stays in one piece.
      if to != segment.to and distance(to, ring.center) < 1e3 * ring.center.r { cuts.push(to) }
      from = to
    }
  }

  cuts
}

// At under two thirds of its middle's distance, a piece is shorter than any of it is from the path.
// The path may be endless, so pieces may grow once they're ten times as far from the ring's start.
fn longest_piece(middle: Point, ring: Ring, path: Span) -> F64 {
  nearest = Point { r: ring.center.r, z: middle.z.clamp(path.low, path.high) }
  0.65 * max(distance(middle, nearest), distance(middle, ring.center) / 10.0)
}
