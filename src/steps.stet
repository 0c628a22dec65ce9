// Chooses how many steps a tick gets. A step that's too long damps the ring, and so flatters its
// controller.

import math
import ./coil { Coil }
import ./plant { Plant, Upset }
import ./problem { Problem }

const steps_per_time_scale = 10.0

// A run that needs more than this is slow, so its caller has to ask for them.
const most_steps_unasked = 10_000

// The fewest steps that make each a tenth or less of the machine's shortest time scale. It's none
// if that's too many to count.
pub fn steps_needed(plant: Plant, coils: [Coil], tick_seconds: F64, upset: Upset) -> Int? {
  // A ring that's lost as the run starts takes no steps.
  ring = ring_response(plant, upset) else return 1
  var quickest = ring.fading_rate(tick_seconds)
  for i, coil in coils {
    quickest = max(quickest, coil_response(plant, i).fading_rate(tick_seconds))
    quickest = max(quickest, coil.thermal.cooling / coil.thermal.heat_capacity)
  }

  (steps_per_time_scale * (quickest * tick_seconds)).ceil().to_int()
}

// The steps that a tick gets.
pub fn choose_steps(asked: Int, needed: Int) -> Int fails Problem {
  claim if asked < needed and needed > 10_000 {
    fails Problem.too_few_steps(needed)
  } else {
    succeeds and result == max(asked, needed)
  }

  if needed > max(asked, most_steps_unasked) { fail :too_few_steps(needed) }
  max(asked, needed)
}

// How the circuits answer a sudden change. It's a sum of parts that each decay by themselves, less
// an amount that stays.
data Response { parts: List<Part>, opposed: F64 }

// What one mode adds to a response. Its rate is per second.
data Part { size: F64, decay_rate: F64 }

// A lag doesn't matter if it's this share of both the tick and the response's time scale.
const negligible_lag = 0.01

// The share of the response that it starts out losing each second. A poor conductor would swamp
// that, however little it did, so the quickest parts are left out if together they only amount to
// a negligible lag.
fn Response.fading_rate(self, tick_seconds: F64) -> F64 {
  parts = @parts.sorted_by(part => part.decay_rate)

  // Item k is the sum over time of the parts after part k.
  var tails = List.filled(parts.size, 0.0)
  for k in reverse 1..parts.size {
    tails[k - 1] = tails[k] + parts[k].size / parts[k].decay_rate
  }

  var size = -@opposed, loss = 0.0
  for k, part in parts {
    size += part.size
    loss += part.size * part.decay_rate
    (rate, lag) = (loss / size, tails[k] / size)
    if size > 0.0 and lag <= negligible_lag * min(tick_seconds, 1.0 / rate) { return rate }
  }

  0.0
}

// The current in a coil after a brief pulse of its voltage, with the ring held still. In a string,
// it's the whole string's.
fn coil_response(plant: Plant, coil: Size) -> Response {
  Response { parts: parts_of(plant, plant.coil_shares[coil]), opposed: 0.0 }
}

// Per second. Light only goes 0.3 m while such a mode decays, so it's an insulator's.
const insulating_rate = 1e9

// The force that opposes a small, sudden move of the ring, from the balance that it first jumps to
// under `upset`. It's none if that jump ends the run.
fn ring_response(plant: Plant, upset: Upset) -> Response? {
  state = plant.first_balance(upset)
  if not (plant.travel.floor.height < state.height < plant.travel.ceiling.height) { return none }

  // The move induces currents that push the ring back, while those that were there pull it on.
  // Both forces are for each meter, over the square of the ring's current.
  parts = parts_of(plant, state.coupling.slopes).filter(part => part.decay_rate < insulating_rate)
  span = plant.ring_coupling.cell_height(state.height)
  forces = [-0.5, 0.5].map(side => {
    math.dot(plant.ring_coupling.at(state.height + side * span).slopes, state.amplitudes)
  })

  // A pull that they can't match leaves no drift to follow, and one that's negative starts none.
  pull = (forces[1] - forces[0]) / (span * state.ring_current)
  is_drifting = 0.0 < pull < math.sum_of(parts, part => part.size)
  Response { parts, opposed: if is_drifting { pull } else { 0.0 } }
}

// Each mode is driven in proportion to its coupling, and acts back in proportion to it again.
fn parts_of(plant: Plant, couplings: [F64]) -> List<Part> {
  List.filled_by(couplings.size, k => {
    Part { size: couplings[k] * couplings[k], decay_rate: plant.decay_rates[k] }
  })
}
