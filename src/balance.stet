// Finds where a ring with no inertia comes to rest.

// Slides from `start` the way that the force points, until the force vanishes or an end is reached.
// It goes in strides, over each of which the force should be nearly straight. The last may pass the
// end, so that the end has no effect on a balance before it. Returns NaN if the force overflows, or
// a stride is lost in rounding.
//
// Newton's method would be as happy with a balance that's unstable, or one behind the ring, and so
// would show a ring that the wall can't slow as if it were held.
pub fn slide(
  start: F64,
  low: F64,
  high: F64,
  stride_at: fn(F64) -> F64,
  force_at: fn(F64) -> F64,
) -> F64 {
  var here = Probe { height: start, force: force_at(start) }
  if not here.force.is_finite() { return F64.nan() }
  if here.force == 0.0 { return start }

  (direction, end) = if here.force > 0.0 { (1.0, high) } else { (-1.0, low) }
  while (end - here.height) * direction > 0.0 {
    height = here.height + direction * stride_at(here.height)
    next = Probe { height, force: force_at(height) }
    if not next.force.is_finite() or height == here.height { return F64.nan() }
    if next.force * direction < 0.0 { return close_in(here, next, force_at).clamp(low, high) }
    here = next
  }

  end
}

data Probe { height: F64, force: F64 }

// Finds the balance between two heights at which the force differs in sign, by the Anderson-Bjorck
// form of false position. The force is nearly straight there, so that takes about three rounds.
fn close_in(first: Probe, second: Probe, force_at: fn(F64) -> F64) -> F64 {
  tolerance = 1e-10 * (second.height - first.height).abs()
  var latest = first, other = second
  for _ in 0..100 {
    move = (other.height - latest.height) * (latest.force / (latest.force - other.force))
    height = latest.height + move
    if move.abs() <= tolerance { return height }

    force = force_at(height)
    ratio = force / latest.force
    shrink = if ratio < 1.0 { 1.0 - ratio } else { 0.5 }
    other = if ratio < 0.0 { latest } else { Probe { ..other, force: shrink * other.force } }
    latest = Probe { height, force }
  }

  latest.height
}
