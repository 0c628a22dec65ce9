// Chooses how many steps a tick gets. A step that's too long damps the ring, and so flatters its
// controller.

import ./coil { Coil }
import ./plant { Plant, Upset }
import ./problem { Problem }

const steps_per_time_scale = 10.0

// A run that needs more than this is slow, so its caller has to ask for them.
const most_steps_unasked = 10_000

// The fewest steps that make each a tenth or less of the machine's shortest time scale. It's none
// if that's too many to count.
pub fn steps_needed(plant: Plant, coils: [Coil], tick_seconds: F64, upset: Upset) -> Int? {
  // A ring that's lost as the run starts takes no steps.
  ring = plant.ring_response(upset) else return 1
  var quickest = ring.fading_rate(tick_seconds)
  for i, coil in coils {
    quickest = max(quickest, plant.coil_response(i).fading_rate(tick_seconds))
    quickest = max(quickest, coil.thermal.cooling / coil.thermal.heat_capacity)
  }

  (steps_per_time_scale * (quickest * tick_seconds)).ceil().to_int()
}

// The steps that a tick gets.
pub fn choose_steps(asked: Int, needed: Int) -> Int fails Problem {
  claim if asked < needed and needed > 10_000 {
    fails Problem.too_few_steps(needed)
  } else {
    succeeds and result == max(asked, needed)
  }

  if needed > max(asked, most_steps_unasked) { fail :too_few_steps(needed) }
  max(asked, needed)
}
