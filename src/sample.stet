// What a report shows of each tick.

import ./coil { CoilState }

// The whole machine at one moment of a run.
pub data Sample {
  // In seconds from the start.
  time: F64,
  // Of the ring's center, in meters.
  height: F64,
  // In the design's order.
  coils: List<CoilState>,
  // What the sensors read at this moment, noise and all, in the design's order.
  readings: List<F64>,
}
