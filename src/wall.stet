// The wall, which slows the ring with its eddy currents, and ends the run when it's touched.

import math { pi }
import ./magnetics { Point, Winding, distance }
import ./problem { Problem }
import ./ring { Ring }

// A straight piece of the wall's cross-section, which goes all the way around the machine. It
// carries one current, so keep it shorter than its distance from the ring's center line.
pub data WallSegment {
  // The ends of the surface that the ring can touch.
  from: Point,
  to: Point,
  // In meters. It only sets the resistance, since the current is taken to flow on that surface.
  // With 0, it's a limiter, which can be touched but carries no current.
  thickness: F64,
  // In ohm meters.
  resistivity: F64,
}

pub fn WallSegment.is_valid(self) -> Bool {
  @from.is_valid()
    and @to.is_valid()
    and @from != @to
    and [@thickness, @resistivity].all(x => x.is_finite() and x >= 0.0)
}

pub fn WallSegment.conducts(self) -> Bool { @thickness > 0.0 }

pub fn WallSegment.winding(self) -> Winding { Winding.strip(@from, @to) }

pub fn WallSegment.resistance(self) -> F64 {
  @resistivity * pi * (@from.r + @to.r) / (distance(@from, @to) * @thickness)
}

// Where the ring meets the wall.
pub data Contact {
  // The segment's index in the wall.
  segment: Size,
  // The height of the ring's center as it touches.
  height: F64,
}

// How far the ring can move each way.
pub data Travel { floor: Contact, ceiling: Contact }

// Whether the ring touches no segment between the two ends, and at each end touches the one that's
// named.
pub spec fn Travel.fits(self, ring: Ring, wall: [WallSegment]) -> Bool {
  is_floor(@floor, ring, wall)
    and is_ceiling(@ceiling, ring, wall)
    and every piece in wall { is_clear_of(piece, ring, @floor.height, @ceiling.height) }
}

spec fn is_floor(contact: Contact, ring: Ring, wall: [WallSegment]) -> Bool {
  piece = wall.get(contact.segment) else return false
  ring.heights_touching(piece.from, piece.to)?.high == contact.height
}

spec fn is_ceiling(contact: Contact, ring: Ring, wall: [WallSegment]) -> Bool {
  piece = wall.get(contact.segment) else return false
  ring.heights_touching(piece.from, piece.to)?.low == contact.height
}

spec fn is_clear_of(piece: WallSegment, ring: Ring, low: F64, high: F64) -> Bool {
  span = ring.heights_touching(piece.from, piece.to) else return true
  span.high <= low or span.low >= high
}

pub fn find_travel(ring: Ring, wall: [WallSegment]) -> Travel fails Problem {
  claim if succeeds { result.floor.height < ring.center.z < result.ceiling.height }
  claim if succeeds { result.fits(ring, wall) }

  var floor: Contact? = none, ceiling: Contact? = none
  for segment, piece in wall {
    invariant if floor is some(below) {
      below.height < ring.center.z and is_floor(below, ring, wall)
    }

    invariant if ceiling is some(above) {
      above.height > ring.center.z and is_ceiling(above, ring, wall)
    }

    invariant every passed in wall[..segment] {
      is_clear_of(
        passed,
        ring,
        floor?.height else -F64.infinity(),
        ceiling?.height else F64.infinity(),
      )
    }

    span = ring.heights_touching(piece.from, piece.to) else continue
    if span.low > ring.center.z {
      if span.low < (ceiling?.height else F64.infinity()) {
        ceiling = Contact { segment, height: span.low }
      }
    } else if span.high < ring.center.z {
      if span.high > (floor?.height else -F64.infinity()) {
        floor = Contact { segment, height: span.high }
      }
    } else {
      fail :ring_touches_wall(segment)
    }
  }

  Travel { floor: floor else fail :no_wall_below, ceiling: ceiling else fail :no_wall_above }
}

// What the ring touches with its center at `height`.
pub fn Travel.contact(self, height: F64) -> Contact? {
  if height >= @ceiling.height { @ceiling } else if height <= @floor.height { @floor } else { none }
}
