// What a caller chooses for each run.

import ./disturbances { Disturbance }
import ./problem { Problem }
import ./sags { Sag }

// The conditions of one run.
pub data Scenario {
  // The time between calls of the controller. Voltages are steady during a tick.
  tick_seconds: F64,
  // How long the run lasts, if the ring is held. The report has a sample for each tick.
  ticks: Int,
  // The fewest steps that the currents take in each tick, at least 1. They take more if that's
  // needed to make a step a tenth of the machine's shortest time scale, and the report says how
  // many. A run that needs over 10,000 is refused, unless this asks for as many as it needs.
  steps_per_tick: Int,
  // How old the readings are when the controller gets them. It may be 0.
  delay_ticks: Int,
  // The same seed gives the same noise.
  seed: u64,
  disturbances: List<Disturbance>,
  // It may be empty. The controller isn't told of them.
  sags: List<Sag> = [],
}

pub fn Scenario.check(self, coil_count: Size) fails Problem {
  if @ticks < 0 or @delay_ticks < 0 or @steps_per_tick < 1 { fail :bad_timing }
  if not (@tick_seconds.is_finite() and @tick_seconds > 0.0) { fail :bad_timing }
  for i, disturbance in @disturbances {
    if not disturbance.is_valid() { fail :bad_disturbance(i) }
  }

  for i, sag in @sags {
    if not sag.is_valid(coil_count) { fail :bad_sag(i) }
  }
}
