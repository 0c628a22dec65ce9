// The coils and the wall as one set of coupled circuits, in terms of their modes.

import math
import ./design { Design }
import ./magnetics { Winding, inductance }
import ./modes { Mode, find_modes }
import ./problem { Problem }
import ./rows { are_finite }

// The coils come first, in their order, and then the segments that conduct.
pub type Circuits { pub readonly windings: List<Winding>, pub readonly modes: List<Mode> }

pub fn Circuits.new(design: Design) -> Circuits fails Problem {
  var windings = design.coils.map(coil => coil.winding())
  var resistances = design.coils.map(coil => coil.resistance)
  var overlaps = List.filled_by(design.coils.size, i => Problem.coil_overlaps(i))
  for i, segment in design.wall {
    if not segment.conducts() { continue }
    windings.push(segment.winding())
    resistances.push(segment.resistance())
    overlaps.push(:wall_segment_overlaps(i))
  }

  inductances = List.filled_by(windings.size, k => {
    windings[..k + 1].map(other => inductance(windings[k], other))
  })

  if not inductances.all(row => are_finite(row) and row[row.size - 1] > 0.0) { fail :overflow }
  modes = find_modes(inductances, resistances) catch e { fail overlaps[e.circuit] }
  if not modes.all(mode => mode.decay_rate.is_finite()) { fail :overflow }
  Circuits { windings, modes }
}

// A winding's inductance with each mode.
pub fn Circuits.coupling(self, winding: Winding) -> List<F64> {
  inductances = @windings.map(other => inductance(winding, other))
  @modes.map(mode => math.dot(mode.currents, inductances))
}

// How much of a coil's current is in each mode. It's also how hard its voltage drives that mode.
pub fn Circuits.coil_shares(self, coil: Size) -> List<F64> {
  @modes.map(mode => mode.currents[coil])
}
