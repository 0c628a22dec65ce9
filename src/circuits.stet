// The coils and the wall as one set of coupled circuits, in terms of their modes.

import math
import ./design { Design }
import ./magnetics { Winding, inductance }
import ./modes { Mode, Overlap, check_distinct, find_modes }
import ./problem { Problem }
import ./rows { are_finite }
import ./wiring { Wiring }

// The coils come first, in their order, and then the segments that conduct. A string is one
// circuit, at its lead's place.
pub type Circuits {
  pub readonly windings: List<Winding>,
  pub readonly modes: List<Mode>,
  circuit_of_coil: List<Size>,
}

pub fn Circuits.new(design: Design) -> Circuits fails Problem {
  // Joining coils could hide an overlap, so first look for one with them all apart.
  if not design.strings.is_empty() {
    apart = list_circuits(design, Wiring(design.coils, []))
    check_distinct(inductances_among(apart)) catch Overlap(e) { fail apart[e.circuit].overlap }
  }

  wiring = design.wiring()
  circuits = list_circuits(design, wiring)
  inductances = inductances_among(circuits)
  resistances = circuits.map(circuit => circuit.resistance)
  modes = find_modes(inductances, resistances) catch e { fail circuits[e.circuit].overlap }
  if not modes.all(mode => mode.decay_rate.is_finite()) { fail :overflow }
  Circuits {
    windings: circuits.map(circuit => circuit.winding),
    modes,
    circuit_of_coil: wiring.leads.map(lead => wiring.leads_before(lead)),
  }
}

// `overlap` is the refusal if it can't be told from the earlier ones.
data Circuit { winding: Winding, resistance: F64, overlap: Problem }

fn list_circuits(design: Design, wiring: Wiring) -> List<Circuit> {
  var circuits = List<Circuit>()
  for lead in 0..design.coils.size {
    if not wiring.is_lead(lead) { continue }
    circuits.push(Circuit {
      winding: wiring.winding(design.coils, lead),
      resistance: wiring.resistance(design.coils, lead),
      overlap: :coil_overlaps(lead),
    })
  }

  for i, segment in design.wall {
    if not segment.conducts() { continue }
    circuits.push(Circuit {
      winding: segment.winding(),
      resistance: segment.resistance(),
      overlap: :wall_segment_overlaps(i),
    })
  }

  circuits
}

// Row k has circuit k's inductance with each of the circuits 0 to k.
fn inductances_among(circuits: [Circuit]) -> List<List<F64>> fails Problem {
  rows = List.filled_by(circuits.size, k => {
    circuits[..k + 1].map(other => inductance(circuits[k].winding, other.winding))
  })

  if not rows.all(row => are_finite(row) and row[row.size - 1] > 0.0) { fail :overflow }
  rows
}

// A winding's inductance with each mode.
pub fn Circuits.coupling(self, winding: Winding) -> List<F64> {
  inductances = @windings.map(other => inductance(winding, other))
  @modes.map(mode => math.dot(mode.currents, inductances))
}

// How much of a coil's current is in each mode. It's also how hard its circuit's voltage drives
// that mode.
pub fn Circuits.coil_shares(self, coil: Size) -> List<F64> {
  @modes.map(mode => mode.currents[@circuit_of_coil[coil]])
}
