// The plane of the machine's cross-section.

// A place in the machine's cross-section, in meters: `r` from the axis, and `z` upward.
pub data Point { r: F64, z: F64 }

pub fn Point.is_valid(self) -> Bool { @r.is_finite() and @r > 0.0 and @z.is_finite() }

pub fn distance(a: Point, b: Point) -> F64 { (a.r - b.r).hypot(a.z - b.z) }

pub fn between(from: Point, to: Point, share: F64) -> Point {
  Point { r: from.r + share * (to.r - from.r), z: from.z + share * (to.z - from.z) }
}
