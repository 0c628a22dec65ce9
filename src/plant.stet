// Steps the currents and the ring together.
//
// A mode whose amplitude is x links a flux of x + I g(z), where I is the ring's current, z its
// height and g its inductance with the mode. That flux changes at the mode's share of the voltages,
// less its decay rate times x. The ring weighs next to nothing, so it's always where the force on
// it, which is the sum of I x g'(z) and any push, comes to zero.

import math
import ./balance { slide }
import ./circuits { Circuits }
import ./decay { mean_remaining }
import ./design { Design }
import ./profile { Profile, Tangents }
import ./ring { Ring }
import ./rows { add_scaled, weighted_dot }
import ./wall { Travel }

// All that a step needs to know about a machine.
pub type Plant {
  pub readonly ring: Ring,
  pub readonly travel: Travel,
  pub readonly decay_rates: List<F64>,
  pub readonly coil_shares: List<List<F64>>,
  start_amplitudes: List<F64>,
  pub readonly ring_coupling: Profile,
}

pub fn Plant.new(design: Design, circuits: Circuits, travel: Travel) -> Plant {
  Plant {
    ring: design.ring,
    travel,
    decay_rates: circuits.modes.map(mode => mode.decay_rate),
    coil_shares: List.filled_by(design.coils.size, coil => circuits.coil_shares(coil)),
    start_amplitudes: circuits.start_amplitudes,
    ring_coupling: Profile.along_travel(design.ring, travel, circuits.windings, (edge, moved) => {
      circuits.coupling_near(design.ring.winding(edge), moved)
    }),
  }
}

// What acts on the ring from outside: an upward force, and a change from its usual current.
pub data Upset { force: F64 = 0.0, extra_current: F64 = 0.0 }

pub fn Plant.ring_current(self, upset: Upset) -> F64 { @ring.current + upset.extra_current }

// What a span of time does to each mode.
type Interval {
  seconds: F64,
  // The share of its amplitude that's left at the end, and the share that's left of a flux that
  // came in steadily.
  remaining: List<F64>,
  gains: List<F64>,
  // The flux that the supplies give it.
  drive: List<F64>,
}

fn Plant.interval(self, seconds: F64) -> Interval {
  Interval {
    seconds,
    remaining: @decay_rates.map(rate => (-rate * seconds).exp()),
    gains: @decay_rates.map(rate => mean_remaining(rate * seconds)),
    drive: List.filled(@decay_rates.size, 0.0),
  }
}

// The ring and the currents at one moment.
pub type State {
  pub readonly height: F64,
  pub readonly ring_current: F64,
  pub readonly amplitudes: List<F64>,
  // g and g' at that height.
  pub readonly coupling: Tangents,
}

fn Plant.start_state(self) -> State {
  State {
    height: @ring.center.z,
    ring_current: @ring.current,
    amplitudes: @start_amplitudes,
    coupling: @ring_coupling.at(@ring.center.z),
  }
}

// Lets an interval pass, which is exact for the circuits if the ring's flux changes steadily during
// it. `upset` is the one at its end.
fn State.pass(edit self, plant: Plant, interval: Interval, upset: Upset) {
  // First find the amplitudes that it would end with if the ring's flux all went away.
  interval.take_out_ring(edit @amplitudes, @ring_current, @coupling.values)

  // Then put the ring back, at the height where the currents that it induces balance it.
  current = plant.ring_current(upset)
  var read_at = @height
  @height = slide(
    @height,
    plant.travel.floor.height,
    plant.travel.ceiling.height,
    height => plant.ring_coupling.cell_height(height),
    height => {
      // The slide starts where the table was last read.
      if height != read_at { plant.ring_coupling.read(height, edit @coupling) }
      read_at = height
      induced = current * weighted_dot(@coupling.slopes, @coupling.values, interval.gains)
      current * (math.dot(@coupling.slopes, @amplitudes) - induced) + upset.force
    },
  )

  @ring_current = current
  plant.ring_coupling.read(@height, edit @coupling)
  interval.put_in_ring(edit @amplitudes, current, @coupling.values)
}

simd fn Interval.take_out_ring(self, edit amplitudes: [F64], current: F64, coupling: [F64]) {
  require amplitudes.size == coupling.size == @remaining.size == @gains.size == @drive.size

  for k in 0..amplitudes.size {
    flux = @drive[k] + current * coupling[k]
    amplitudes[k] = @remaining[k] * amplitudes[k] + @gains[k] * flux
  }
}

simd fn Interval.put_in_ring(self, edit amplitudes: [F64], current: F64, coupling: [F64]) {
  require amplitudes.size == coupling.size == @gains.size

  for k in 0..amplitudes.size { amplitudes[k] -= @gains[k] * current * coupling[k] }
}

// Where a run that began with this upset would first jump to.
pub fn Plant.first_balance(self, upset: Upset) -> State {
  var state = @start_state()
  state.pass(self, @interval(0.0), upset)
  state
}

// One run's moves, with steps of one length.
pub type Motion {
  pub readonly now: State,
  one_step: Interval,
  no_time: Interval,
  // The upset that the ring is in balance with. At the start it may be out of balance.
  balanced_for: Upset? = none,
}

pub fn Plant.start(self, step_seconds: F64) -> Motion {
  Motion { now: @start_state(), one_step: @interval(step_seconds), no_time: @interval(0.0) }
}

// Sets the coils' voltages for the steps that follow. A string gets the sum of its coils'.
pub fn Motion.apply(edit self, plant: Plant, voltage_of: fn(Size) -> F64) {
  @one_step.drive.fill(0.0)
  for coil, shares in plant.coil_shares {
    add_scaled(edit @one_step.drive, shares, voltage_of(coil) * @one_step.seconds)
  }
}

// Moves the ring to its balance under a new upset, in no time, so that every circuit keeps its
// flux. A step would spread that move over its length, which makes a push seem gentler than it is.
pub fn Motion.jump(edit self, plant: Plant, upset: Upset) {
  if @balanced_for == upset { return }
  @now.pass(plant, @no_time, upset)
  @balanced_for = upset
}

// Takes one step. `upset` is the one at its end.
pub fn Motion.step(edit self, plant: Plant, upset: Upset) {
  @now.pass(plant, @one_step, upset)
  @balanced_for = upset
}

pub fn Motion.coil_current(self, plant: Plant, coil: Size) -> F64 {
  math.dot(plant.coil_shares[coil], @now.amplitudes)
}
