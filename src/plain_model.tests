// A slow model to test against. It has no modes, tables or search for a balance. It keeps a current
// for each conductor, and solves the circuit equations for how quickly everything changes.

import ./design { Design }
import ./magnetics { Winding, inductance }
import ./pieces { conducting_pieces }

pub type PlainModel {
  design: Design,
  pub windings: List<Winding>,
  inductances: List<List<F64>>,
  resistances: List<F64>,
  pub currents: List<F64>,
  pub height: F64,
  pub ring_current: F64,
}

// The ring starts out held in its place, by a push that cancels its `pull`.
pub fn PlainModel.new(design: Design) -> PlainModel {
  pieces = conducting_pieces(design.ring, design.wall)
  windings = design.coils.map(coil => coil.winding()) + pieces.map(piece => piece.winding())
  PlainModel {
    design,
    windings,
    inductances: windings.map(a => windings.map(b => inductance(a, b))),
    resistances: design.coils.map(coil => coil.resistance)
      + pieces.map(piece => piece.resistance()),
    currents: design.coils.map(coil => coil.start_current) + pieces.map(_ => 0.0),
    height: design.ring.center.z,
    ring_current: design.ring.current,
  }
}

// A string gets the sum of its coils' voltages. `push_rate` is in newtons per second, and `ramp` is
// the ring's current's, in amperes per second.
pub data Inputs { voltages: List<F64>, push_rate: F64 = 0.0, ramp: F64 = 0.0 }

// One step of the midpoint method.
pub fn PlainModel.step(edit self, inputs: Inputs, seconds: F64) {
  var middle = copy self
  middle.move(@rates(inputs), inputs.ramp, seconds / 2.0)
  @move(middle.rates(inputs), inputs.ramp, seconds)
}

// Changes the push and the ring's current at once. A change that takes no time leaves none for
// resistance or voltage to act, so it's the same as a slow one among perfect conductors.
pub fn PlainModel.jolt(edit self, more_push: F64, more_current: F64) {
  resistances = replace(edit @resistances, List.filled(@currents.size, 0.0))
  inputs = Inputs { voltages: [], push_rate: more_push, ramp: more_current }
  for _ in 0..20 { @step(inputs, 1.0 / 20.0) }
  @resistances = resistances
}

// The upward force that the currents put on the ring.
pub fn PlainModel.pull(self) -> F64 {
  (below, above) = (@design.ring.winding(@height - 1e-4), @design.ring.winding(@height + 1e-4))
  var force = 0.0
  for i, winding in @windings {
    loops = winding.cut_for(above)
    slope = (inductance(above, loops) - inductance(below, loops)) / 2e-4
    force += @ring_current * @currents[i] * slope
  }

  force
}

fn PlainModel.move(edit self, rates: [F64], ramp: F64, seconds: F64) {
  for i in 0..@currents.size { @currents[i] += rates[i] * seconds }
  @height += rates[@currents.size] * seconds
  @ring_current += ramp * seconds
}

// Each current's rate of change, and then the ring's speed.
fn PlainModel.rates(self, inputs: Inputs) -> List<F64> {
  rings = [-1e-4, 0.0, 1e-4].map(offset => @design.ring.winding(@height + offset))
  var equations = List<List<F64>>(), balance = List<F64>(), pull = 0.0, stiffness = 0.0
  for i, winding in @windings {
    loops = winding.cut_for(rings[1])
    mutual = rings.map(ring => inductance(ring, loops))
    slope = (mutual[2] - mutual[0]) / 2e-4
    volts =
      (inputs.voltages.get(i) else 0.0) - @resistances[i] * @currents[i] - inputs.ramp * mutual[1]
    equations.push(@inductances[i] + [@ring_current * slope, volts])
    balance.push(@ring_current * slope)
    pull += slope * @currents[i]
    stiffness += @ring_current * @currents[i] * (mutual[2] - 2.0 * mutual[1] + mutual[0]) / 1e-8
  }

  // Around a string, the coils' voltages add up to its supply's, and their currents change alike.
  for string in @design.strings {
    lead = string.coils[0]
    for i in string.coils[1..] {
      for k in 0..equations[i].size { equations[lead][k] += equations[i][k] }
      equations[i].fill(0.0)
      (equations[i][i], equations[i][lead]) = (1.0, -1.0)
    }
  }

  // The force on the ring stays at zero.
  equations.push(balance + [stiffness, -inputs.push_rate - inputs.ramp * pull])
  solve(equations)
}

// Gauss-Jordan elimination. Each row ends with its right-hand side.
fn solve(take rows: List<List<F64>>) -> List<F64> {
  for pivot in 0..rows.size {
    for i in 0..rows.size {
      if i == pivot { continue }
      factor = rows[i][pivot] / rows[pivot][pivot]
      for k in 0..=rows.size { rows[i][k] -= factor * rows[pivot][k] }
    }
  }

  List.filled_by(rows.size, i => rows[i][rows.size] / rows[i][i])
}
