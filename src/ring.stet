// The plasma, as a rigid ring that can only move up and down.

import math { pi }
import ./filaments { Filament }
import ./magnetics { Winding }
import ./points { Point, between }

// The plasma ring. Its cross-section is an ellipse, which its current fills evenly.
pub data Ring {
  // Where the middle of the cross-section starts.
  center: Point,
  // The ellipse's two half axes, in meters.
  half_width: F64,
  half_height: F64,
  // In amperes. A current of the same sign in a coil attracts the ring.
  current: F64,
}

pub fn Ring.is_valid(self) -> Bool {
  @center.is_valid()
    and 0.0 < @half_width < @center.r
    and @half_height > 0.0
    and @half_height.is_finite()
    and @current.is_finite()
}

// The ring as one turn, with its center at `height`. From outside, an ellipse's field is that of a
// sheet between its foci, so the filaments lie at the Gauss-Chebyshev points of that line. A
// slender ring needs more of them, or a wall at its side could tell them apart.
pub fn Ring.winding(self, height: F64) -> Winding {
  (long, short) = (max(@half_height, @half_width), min(@half_height, @half_width))
  focus = ((long - short) * (long + short)).sqrt()
  (across, up) = if @half_height > @half_width { (0.0, focus) } else { (focus, 0.0) }
  count = (3.0 * long / short).round().to_int_clamped(5, 64)
  filaments = List.filled_by(count, k => {
    angle = pi * F64(k + 1) / F64(count + 1)

    // A loop's area goes as the square of its radius, so the ring's outer half counts for more.
    // This moves the filaments out to the ellipse's mean square radius.
    r = (@center.r + across * angle.cos()).hypot(short * angle.sin() / F64(3.0).sqrt())
    at = Point { r, z: height + up * angle.cos() }
    Filament { at, turns: 2.0 * angle.sin().powi(2) / F64(count + 1) }
  })

  Winding { filaments }
}

// A range of heights for the ring's center.
pub data Span { low: F64, high: F64 }

// The heights at which the ring would touch a straight line, or none if it passes by.
pub fn Ring.heights_touching(self, from: Point, to: Point) -> Span? {
  if max(from.r, to.r) < @center.r - @half_width { return none }
  if min(from.r, to.r) > @center.r + @half_width { return none }

  low = -@highest_touch(Point { ..from, z: -from.z }, Point { ..to, z: -to.z })
  Span { low, high: @highest_touch(from, to) }
}

// Where the ring would come to rest if it were lowered onto the line.
fn Ring.highest_touch(self, from: Point, to: Point) -> F64 {
  // In these units the ring is a circle of radius 1. It rests on the point where the line is its
  // tangent, or else on the end that's nearest to that.
  start = (from.r - @center.r) / @half_width
  (run, rise) = ((to.r - from.r) / @half_width, (to.z - from.z) / @half_height)
  share = if run == 0.0 {
    if rise > 0.0 { 1.0 } else { 0.0 }
  } else {
    ((run.sign() * rise / run.hypot(rise) - start) / run).clamp(0.0, 1.0)
  }

  // For a line that only grazes the ring's side, rounding can put the offset just past 1.
  offset = start + share * run
  between(from, to, share).z + @half_height * max(1.0 - offset * offset, 0.0).sqrt()
}
