// The wall, which slows the ring with its eddy currents, and ends the run when it's touched.

import math { pi }
import ./magnetics { Winding }
import ./points { Point, distance }
import ./problem { Problem }
import ./ring { Ring }

// A straight piece of the wall's cross-section, which goes all the way around the machine. One
// that's shorter than its distance from the ring's center line, as the run starts, carries one
// current. A longer one is cut up for you. Two that conduct may meet, cross or run side by side,
// but mustn't lie along each other.
pub data WallSegment {
  // The ends of the surface that the ring can touch.
  from: Point,
  to: Point,
  // In meters. It only sets the resistance, since the current is taken to flow on that surface.
  // With 0, it's a limiter, which can be touched but carries no current.
  thickness: F64,
  // In ohm meters.
  resistivity: F64,
}

pub fn WallSegment.is_valid(self) -> Bool {
  @from.is_valid()
    and @to.is_valid()
    and @from != @to
    and [@thickness, @resistivity].all(x => x.is_finite() and x >= 0.0)
}

pub fn WallSegment.conducts(self) -> Bool { @thickness > 0.0 }

pub fn WallSegment.winding(self) -> Winding { Winding.strip(@from, @to) }

pub fn WallSegment.resistance(self) -> F64 {
  @resistivity * pi * (@from.r + @to.r) / (@length() * @thickness)
}

pub fn WallSegment.length(self) -> F64 { distance(@from, @to) }

pub fn WallSegment.distance_from(self, point: Point) -> F64 {
  Offset { along, across } = @locate(point)
  across.hypot(max(along.abs() - @length() / 2.0, 0.0))
}

// Whether two segments give the same piece of conducting wall twice.
pub fn lie_along(a: WallSegment, b: WallSegment) -> Bool {
  a.conducts() and b.conducts() and (a.lies_on(b) or b.lies_on(a))
}

// Whether this segment is no longer than the other, has both ends on the other's line, and shares
// some of its length with it.
fn WallSegment.lies_on(self, longer: WallSegment) -> Bool {
  // Lengths that are meant to be equal may be rounded apart.
  if @length() > longer.length() * (1.0 + 1e-9) { return false }

  (first, second) = (longer.locate(@from), longer.locate(@to))
  reach = longer.length() / 2.0
  shared = min(max(first.along, second.along), reach) - max(min(first.along, second.along), -reach)
  max(first.across.abs(), second.across.abs()) <= min(@thickness, longer.thickness) / 100.0
    and shared > @length() / 100.0
}

// How far a point is along a segment's line, and across it.
data Offset { along: F64, across: F64 }

// It's measured from the middle, so that the segment's direction doesn't even change the rounding.
fn WallSegment.locate(self, point: Point) -> Offset {
  (cosine, sine) = ((@to.r - @from.r) / @length(), (@to.z - @from.z) / @length())
  (r, z) = (point.r - (@from.r + @to.r) / 2.0, point.z - (@from.z + @to.z) / 2.0)
  Offset { along: r * cosine + z * sine, across: z * cosine - r * sine }
}

// The first segment that lies along an earlier one.
pub fn find_overlap(wall: [WallSegment]) -> Size? {
  claim if result is some(found) {
    found < wall.size and any j in 0..found { lie_along(wall[found], wall[j]) }
  }

  claim every i in 0..(result else wall.size) {
    every j in 0..i { not lie_along(wall[i], wall[j]) }
  }

  for i, segment in wall {
    // A long list of limiters needs no search.
    if segment.conducts() and wall[..i].any(earlier => lie_along(segment, earlier)) { return i }
  }

  none
}

// Where the ring meets the wall.
pub data Contact {
  // The segment's index in the wall.
  segment: Size,
  // The height of the ring's center as it touches.
  height: F64,
}

// How far the ring can move each way.
pub data Travel { floor: Contact, ceiling: Contact }

// Whether the ring touches no segment between the two ends, and at each end touches the one that's
// named.
pub spec fn Travel.fits(self, ring: Ring, wall: [WallSegment]) -> Bool {
  is_floor(@floor, ring, wall)
    and is_ceiling(@ceiling, ring, wall)
    and every piece in wall { is_clear_of(piece, ring, @floor.height, @ceiling.height) }
}

spec fn is_floor(contact: Contact, ring: Ring, wall: [WallSegment]) -> Bool {
  piece = wall.get(contact.segment) else return false
  ring.heights_touching(piece.from, piece.to)?.high == contact.height
}

spec fn is_ceiling(contact: Contact, ring: Ring, wall: [WallSegment]) -> Bool {
  piece = wall.get(contact.segment) else return false
  ring.heights_touching(piece.from, piece.to)?.low == contact.height
}

spec fn is_clear_of(piece: WallSegment, ring: Ring, low: F64, high: F64) -> Bool {
  span = ring.heights_touching(piece.from, piece.to) else return true
  span.high <= low or span.low >= high
}

pub fn find_travel(ring: Ring, wall: [WallSegment]) -> Travel fails Problem {
  claim if succeeds { result.floor.height < ring.center.z < result.ceiling.height }
  claim if succeeds { result.fits(ring, wall) }

  var floor: Contact? = none, ceiling: Contact? = none
  for segment, piece in wall {
    invariant if floor is some(below) {
      below.height < ring.center.z and is_floor(below, ring, wall)
    }

    invariant if ceiling is some(above) {
      above.height > ring.center.z and is_ceiling(above, ring, wall)
    }

    invariant every passed in wall[..segment] {
      is_clear_of(
        passed,
        ring,
        floor?.height else -F64.infinity(),
        ceiling?.height else F64.infinity(),
      )
    }

    span = ring.heights_touching(piece.from, piece.to) else continue
    if span.low > ring.center.z {
      if span.low < (ceiling?.height else F64.infinity()) {
        ceiling = Contact { segment, height: span.low }
      }
    } else if span.high < ring.center.z {
      if span.high > (floor?.height else -F64.infinity()) {
        floor = Contact { segment, height: span.high }
      }
    } else {
      fail :ring_touches_wall(segment)
    }
  }

  Travel { floor: floor else fail :no_wall_below, ceiling: ceiling else fail :no_wall_above }
}

// What the ring touches with its center at `height`.
pub fn Travel.contact(self, height: F64) -> Contact? {
  if height >= @ceiling.height { @ceiling } else if height <= @floor.height { @floor } else { none }
}
