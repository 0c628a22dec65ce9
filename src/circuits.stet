// The coils and the wall as one set of coupled circuits, in terms of their modes.

import math
import ./design { Design }
import ./magnetics { Winding, inductance }
import ./modes { Mode, find_modes }
import ./pieces { conducting_pieces }
import ./problem { Problem }
import ./rows { are_finite }
import ./wiring { Wiring }

// The coils come first, in their order, and then the wall's pieces. A string is one
// circuit, at its lead's place.
pub type Circuits {
  pub readonly windings: List<Winding>,
  pub readonly modes: List<Mode>,
  // Those that give each coil its start current, and the wall none.
  pub readonly start_amplitudes: List<F64>,
  circuit_of_coil: List<Size>,
}

pub fn Circuits.new(design: Design, wiring: Wiring) -> Circuits fails Problem {
  circuits = list_circuits(design, wiring)
  windings = circuits.map(circuit => circuit.winding)
  basis = find_modes(inductances_among(windings), circuits.map(circuit => circuit.resistance))
  if not basis.modes.all(mode => mode.decay_rate.is_finite()) { fail :overflow }

  start_amplitudes = basis.amplitudes(circuits.map(circuit => circuit.start_current))
  Circuits {
    windings,
    modes: basis.modes,
    start_amplitudes,
    circuit_of_coil: wiring.leads.map(lead => wiring.leads_before(lead)),
  }
}

data Circuit { winding: Winding, resistance: F64, start_current: F64 = 0.0 }

fn list_circuits(design: Design, wiring: Wiring) -> List<Circuit> {
  var circuits = List<Circuit>()
  for lead in 0..design.coils.size {
    if not wiring.is_lead(lead) { continue }
    circuits.push(Circuit {
      winding: wiring.winding(design.coils, lead),
      resistance: wiring.resistance(design.coils, lead),
      start_current: design.coils[lead].start_current,
    })
  }

  for piece in conducting_pieces(design.ring, design.wall) {
    circuits.push(Circuit { winding: piece.winding(), resistance: piece.resistance() })
  }

  circuits
}

// Row k has winding k's inductance with each of the windings 0 to k.
pub fn inductances_among(windings: [Winding]) -> List<List<F64>> fails Problem {
  rows = List.filled_by(windings.size, k => {
    windings[..k + 1].map(other => inductance(windings[k], other))
  })

  if not rows.all(row => are_finite(row)) { fail :overflow }
  rows
}

// A winding's inductance with each mode.
pub fn Circuits.coupling(self, winding: Winding) -> List<F64> {
  @in_modes(@windings.map(other => inductance(winding, other)))
}

// The same for a winding that has moved a little from `place`. It's smooth in that move.
pub fn Circuits.coupling_near(self, place: Winding, winding: Winding) -> List<F64> {
  @in_modes(@windings.map(other => inductance(winding, other.cut_for(place))))
}

fn Circuits.in_modes(self, fluxes: [F64]) -> List<F64> {
  @modes.map(mode => math.dot(mode.currents, fluxes))
}

// How much of a coil's current is in each mode. It's also how hard its circuit's voltage drives
// that mode.
pub fn Circuits.coil_shares(self, coil: Size) -> List<F64> {
  @modes.map(mode => mode.currents[@circuit_of_coil[coil]])
}
