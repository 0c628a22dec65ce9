// Steps the currents and the ring together.
//
// A mode whose amplitude is x links a flux of x + I g(z), where I is the ring's current, z its
// height and g its inductance with the mode. That flux changes at the mode's share of the voltages,
// less its decay rate times x. The ring weighs next to nothing, so it's always where the force on
// it, which is the sum of I x g'(z) and any push, comes to zero.

import math
import ./balance { slide }
import ./circuits { Circuits }
import ./decay { mean_remaining }
import ./design { Design }
import ./magnetics { clearance }
import ./profile { Profile, Tangents }
import ./ring { Ring }
import ./rows { add_scaled, weighted_dot }
import ./wall { Travel }

// All that a step needs to know about a machine.
pub type Plant {
  pub readonly ring: Ring,
  pub readonly travel: Travel,
  pub readonly decay_rates: List<F64>,
  pub readonly coil_shares: List<List<F64>>,
  start_amplitudes: List<F64>,
  pub readonly ring_coupling: Profile,

  // These are all 1, since no mode decays during a jump.
  sudden_gains: List<F64>,
}

pub fn Plant.new(design: Design, circuits: Circuits, travel: Travel) -> Plant {
  Plant {
    ring: design.ring,
    travel,
    decay_rates: circuits.modes.map(mode => mode.decay_rate),
    coil_shares: List.filled_by(design.coils.size, coil => circuits.coil_shares(coil)),
    start_amplitudes: circuits.start_amplitudes,
    ring_coupling: Profile(
      design.ring.center.z,
      travel.floor.height,
      travel.ceiling.height,
      height => clearance(design.ring.winding(height), circuits.windings),
      (edge, offset) => {
        circuits.coupling_near(design.ring.winding(edge), design.ring.winding(edge + offset))
      },
    ),
    sudden_gains: List.filled(circuits.modes.size, 1.0),
  }
}

// The state of one run, for steps of one length.
pub type Motion {
  pub readonly height: F64,
  pub readonly ring_current: F64,
  pub readonly amplitudes: List<F64>,
  seconds: F64,

  // For each mode, the share of its amplitude that's left after a step, and the share that's left
  // of a flux that came in steadily during the step.
  remaining: List<F64>,
  gains: List<F64>,

  // The flux that the supplies give each mode in a step.
  drive: List<F64>,

  // g and g', which are those of `height` between steps.
  pub readonly coupling: Tangents,

  // The upset that the ring is in balance with. At the start it may be out of balance.
  balanced_for: Upset? = none,
}

pub fn Plant.start(self, step_seconds: F64) -> Motion {
  Motion {
    height: @ring.center.z,
    ring_current: @ring.current,
    amplitudes: @start_amplitudes,
    seconds: step_seconds,
    remaining: @decay_rates.map(rate => (-rate * step_seconds).exp()),
    gains: @decay_rates.map(rate => mean_remaining(rate * step_seconds)),
    drive: List.filled(@decay_rates.size, 0.0),
    coupling: @ring_coupling.at(@ring.center.z),
  }
}

// Sets the coils' voltages for the steps that follow. A string gets the sum of its coils'.
pub fn Motion.apply(edit self, plant: Plant, voltage_of: fn(Size) -> F64) {
  @drive.fill(0.0)
  for coil, shares in plant.coil_shares {
    add_scaled(edit @drive, shares, voltage_of(coil) * @seconds)
  }
}

// What acts on the ring from outside: an upward force, and a change from its usual current.
pub data Upset { force: F64 = 0.0, extra_current: F64 = 0.0 }

pub fn Plant.ring_current(self, upset: Upset) -> F64 { @ring.current + upset.extra_current }

// Moves the ring to its balance under a new upset, in no time, so that every circuit keeps its
// flux. A step would spread that move over its length, which makes a push seem gentler than it is.
pub fn Motion.jump(edit self, plant: Plant, upset: Upset) {
  if @balanced_for == upset { return }
  add_scaled(edit @amplitudes, @coupling.values, @ring_current)
  @put_ring_back(plant, upset, :sudden)
}

// Takes one step, which is exact for the circuits if the ring's flux changes steadily during it.
// `upset` is the one at its end.
pub fn Motion.step(edit self, plant: Plant, upset: Upset) {
  // First find the amplitudes that the step would end with if the ring's flux all went away.
  for k in 0..@amplitudes.size {
    flux = @drive[k] + @ring_current * @coupling.values[k]
    @amplitudes[k] = @remaining[k] * @amplitudes[k] + @gains[k] * flux
  }

  @put_ring_back(plant, upset, :steady)
}

// How the ring's flux changes: all at once, or during a step.
type Pace = sudden | steady

// Given amplitudes that leave out the ring's flux, puts the ring at the height where the currents
// that it induces balance it.
fn Motion.put_ring_back(edit self, plant: Plant, upset: Upset, pace: Pace) {
  gains = if pace is :sudden { plant.sudden_gains[..] } else { @gains[..] }
  current = plant.ring_current(upset)
  (low, high) = (plant.travel.floor.height, plant.travel.ceiling.height)
  @height = slide(
    @height,
    low,
    high,
    height => plant.ring_coupling.cell_height(height),
    height => {
      plant.ring_coupling.read(height, edit @coupling)
      induced = current * weighted_dot(@coupling.slopes, @coupling.values, gains)
      current * (math.dot(@coupling.slopes, @amplitudes) - induced) + upset.force
    },
  )

  (@ring_current, @balanced_for) = (current, upset)
  plant.ring_coupling.read(@height, edit @coupling)
  for k in 0..@amplitudes.size { @amplitudes[k] -= gains[k] * current * @coupling.values[k] }
}

pub fn Motion.coil_current(self, plant: Plant, coil: Size) -> F64 {
  math.dot(plant.coil_shares[coil], @amplitudes)
}

// Where a run that began with this upset would first jump to. It doesn't call `jump`, since the
// claims about contact take each of its calls for a real move.
pub fn Plant.first_balance(self, upset: Upset) -> Motion {
  var motion = @start(0.0)
  add_scaled(edit motion.amplitudes, motion.coupling.values, motion.ring_current)
  motion.put_ring_back(self, upset, :sudden)
  motion
}
