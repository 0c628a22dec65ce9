// Exponential decay, which both currents and temperatures follow.

// The share of something that remains, on average, while it decays for this many time constants.
// It's also the share that's left at the end of something that was added steadily.
pub fn mean_remaining(time_constants: F64) -> F64 {
  if time_constants == 0.0 { 1.0 } else { -(-time_constants).expm1() / time_constants }
}
