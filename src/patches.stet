// Integrates over a rectangle, by cutting it into patches that are small where they need to be.

import ./points { Point }

// A rectangle, and the share of the whole that it stands for.
pub data Patch { low: Point, high: Point, share: F64 }

pub fn Patch.longer_side(self) -> F64 { max(@high.r - @low.r, @high.z - @low.z) }

// Roughly how far a point is outside it. It's negative for one that's inside.
pub fn Patch.gap(self, at: Point) -> F64 {
  max(max(@low.r - at.r, at.r - @high.r), max(@low.z - at.z, at.z - @high.z))
}

// Maxwell's figure for a rectangle's geometric mean distance from itself, over its width plus its
// height. It's within 0.3% for any shape.
pub const spread_ratio = 0.2235

// A place at which an integral is sampled. It stands for this share of the whole, and for an area
// whose geometric mean distance from itself is `spread`.
pub data Node { at: Point, share: F64, spread: F64 }

// Gauss's four places in the range from 0 to 1, each with its weight.
pub const gauss_rule: [(F64, F64); 4] = [
  (0.06943184420297371, 0.17392742256872692),
  (0.33000947820757187, 0.32607257743127305),
  (0.6699905217924281, 0.32607257743127305),
  (0.9305681557970263, 0.17392742256872692),
]

// Halves the patch until each part is small enough, and visits 16 nodes in each by Gauss's rule.
// Their shares add up to the patch's.
pub fn Patch.visit_nodes(self, is_small: fn(Patch) -> Bool, visit: fn(Node)) {
  var waiting: List<Patch> = [self]
  while waiting.pop() is some(patch) {
    if not is_small(patch) and patch.halves() is some(halves) {
      waiting.extend(halves)
      continue
    }

    (width, height) = (patch.high.r - patch.low.r, patch.high.z - patch.low.z)
    spread = spread_ratio * (width + height) / 4.0
    for (across, first_weight) in gauss_rule {
      for (up, second_weight) in gauss_rule {
        at = Point { r: patch.low.r + across * width, z: patch.low.z + up * height }
        visit(Node { at, share: patch.share * first_weight * second_weight, spread })
      }
    }
  }
}

// Cuts the longer side in two. It's none if rounding leaves no place between that side's ends.
fn Patch.halves(self) -> [Patch; 2]? {
  middle = Point { r: (@low.r + @high.r) / 2.0, z: (@low.z + @high.z) / 2.0 }
  var first = Patch { ..self, share: @share / 2.0 }, second = first
  if @high.r - @low.r > @high.z - @low.z {
    if not (@low.r < middle.r < @high.r) { return none }
    (first.high.r, second.low.r) = (middle.r, middle.r)
  } else {
    if not (@low.z < middle.z < @high.z) { return none }
    (first.high.z, second.low.z) = (middle.z, middle.z)
  }

  [first, second]
}
