// What a caller chooses for each run.

import ./disturbances { Disturbance }
import ./problem { Problem }

// The conditions of one run.
pub data Scenario {
  // The time between calls of the controller. Voltages are steady during a tick.
  tick_seconds: F64,
  // How long the run lasts, if the ring is held. The report has a sample for each tick.
  ticks: Int,
  // How many steps the currents take in each tick, at least 1. A step should be a tenth or less of
  // the time in which the ring's drift doubles, of each coil's L/R, of its heat capacity over its
  // cooling, and of the wall's L/R. That's about 6e-7 times the wall's thickness, times its
  // distance from the ring's center line, over its resistivity.
  steps_per_tick: Int,
  // How old the readings are when the controller gets them. It may be 0.
  delay_ticks: Int,
  // The same seed gives the same noise.
  seed: u64,
  disturbances: List<Disturbance>,
}

pub fn Scenario.check(self) fails Problem {
  if @ticks < 0 or @delay_ticks < 0 or @steps_per_tick < 1 { fail :bad_timing }
  if not (@tick_seconds.is_finite() and @tick_seconds > 0.0) { fail :bad_timing }
  for i, disturbance in @disturbances {
    if not disturbance.is_valid() { fail :bad_disturbance(i) }
  }
}
