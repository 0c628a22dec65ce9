// Builds a machine from its design.

import ./circuits { Circuits }
import ./coil { Coil }
import ./design { Design }
import ./plant { Plant }
import ./problem { Problem }
import ./refusals { Layout, check_design }
import ./sensors { Instruments }
import ./wall { Travel, lie_along }
import ./wiring { Wiring, are_leads_of, are_start_voltages, start_alike }

// A design that has been checked, with all that can be worked out before a run. A run doesn't
// change it, so threads can share one.
pub type Machine {
  // C callers hold it by value, so the size of these fields, and of theirs, shows in plasma.h.

  pub readonly coils: List<Coil>,
  pub readonly wiring: Wiring,
  // For each coil, the voltage that holds its circuit's start current.
  pub readonly start_voltages: List<F64>,
  pub readonly travel: Travel,
  pub readonly plant: Plant,
  pub readonly instruments: Instruments,
}
  claim @travel.floor.height < @travel.ceiling.height
  claim identical(@plant.travel, @travel)
  claim start_alike(@wiring.leads, @coils)
  claim are_start_voltages(@start_voltages, @wiring.leads, @coils)

// Checks a design, and prepares it for any number of runs. The design isn't needed afterward.
export fn Machine.new(design: Design) -> Machine fails Problem uses nothing {
  // The limits that a run obeys are the ones that were given.
  claim if succeeds { identical(result.coils, design.coils) }
  claim if succeeds { identical(result.plant.ring, design.ring) }
  claim if succeeds { are_leads_of(result.wiring.leads, design.strings) }
  claim if succeeds { result.travel.fits(design.ring, design.wall) }

  // No piece of wall conducts twice, whichever of the two segments comes first.
  claim if succeeds {
    every i, a in design.wall {
      every j, b in design.wall { i == j or not lie_along(a, b) }
    }
  }

  Layout { wiring, travel } = check_design(design)
  circuits = Circuits(design, wiring)
  Machine {
    coils: design.coils,
    wiring,
    start_voltages: List.filled_by(design.coils.size, i => wiring.start_voltage(design.coils, i)),
    travel,
    plant: Plant(design, circuits, travel),
    instruments: Instruments(design.sensors, design.ring, circuits, travel),
  }
}
