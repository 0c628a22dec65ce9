// What the machine's sensors read.

import math { tau }
import random { Rng }
import ./circuits { Circuits }
import ./filaments { Filament }
import ./magnetics { Winding, inductance }
import ./plant { Motion }
import ./points { Point }
import ./profile { Profile }
import ./ring { Ring }
import ./wall { Travel }

pub data Sensor {
  measures: Quantity,
  // The standard deviation of its Gaussian noise, in the reading's own unit. It may be 0.
  noise: F64,
}

// What a sensor measures.
pub type Quantity =
  | height  // Of the ring's center, in meters. It stands for an ideal position estimator.
  | coil_current(Int)  // In the coil with this index, in amperes.
  | flux(Point)  // Upward through a loop around the axis, in webers.
  | field(Probe)  // In teslas.

// A magnetic probe. It points away from the axis at an `angle` of 0, and upward at pi / 2. Within a
// quarter of a wall segment's length, it only gets a rough idea of that segment's own field. Right
// on a segment it reads the mean of the two sides, so put it on the side that you mean.
pub data Probe { at: Point, angle: F64 }

pub fn Sensor.is_valid(self, coil_count: Size) -> Bool {
  @noise.is_finite() and @noise >= 0.0 and match @measures {
    :height => true
    :coil_current(coil) => 0 <= coil < coil_count
    :flux(at) => at.is_valid()
    :field(probe) => probe.at.is_valid() and probe.angle.is_finite()
  }
}

pub fn Sensor.position(self) -> Point? {
  match @measures {
    :height | :coil_current(_) => none
    :flux(at) => at
    :field(probe) => probe.at
  }
}

// The loops whose flux is the sensor's reading. A sensor that isn't magnetic has no loops.
fn Sensor.winding(self) -> Winding {
  match @measures {
    :height | :coil_current(_) => Winding { filaments: [] }
    :flux(at) => Winding { filaments: [Filament { at, turns: 1.0 }] }
    :field(probe) => probe.winding()
  }
}

// The field is the flux through a narrow band between two loops, over the band's area. However
// large the machine, the band has to be narrow beside a millimeter's gap to a coil.
fn Probe.winding(self) -> Winding {
  half_gap = min(1e-5 * @at.r, 1e-4)
  (dr, dz) = (half_gap * @angle.sin(), -half_gap * @angle.cos())
  filaments = [1.0, -1.0].map(side => {
    at = Point { r: @at.r + side * dr, z: @at.z + side * dz }
    Filament { at, turns: side / (tau * @at.r * 2.0 * half_gap) }
  })

  Winding { filaments }
}

// A machine's sensors, with what each reads for a unit of each mode, and for an ampere in the ring.
pub type Instruments { sensors: List<Sensor>, per_mode: List<List<F64>>, per_ring_ampere: Profile }

pub fn Instruments.new(
  sensors: [Sensor],
  ring: Ring,
  circuits: Circuits,
  travel: Travel,
) -> Instruments {
  per_mode = sensors.map(sensor => match sensor.measures {
    :coil_current(coil) => circuits.coil_shares(coil)
    :height | :flux(_) | :field(_) => circuits.coupling(sensor.winding())
  })

  windings = sensors.map(sensor => sensor.winding())
  per_ring_ampere = Profile.along_travel(ring, travel, windings, (_, moved) => {
    windings.map(winding => inductance(winding, moved))
  })

  Instruments { sensors, per_mode, per_ring_ampere }
}

// Reads each sensor. Each draws a random number even if it has no noise, so that changing one
// sensor's noise leaves the others' as it was.
pub fn Instruments.read(self, motion: Motion, edit rng: Rng) -> List<F64> {
  from_ring = @per_ring_ampere.at(motion.now.height).values
  List.filled_by(@sensors.size, i => {
    exact = if @sensors[i].measures is :height {
      motion.now.height
    } else {
      motion.now.ring_current * from_ring[i] + math.dot(@per_mode[i], motion.now.amplitudes)
    }

    exact + @sensors[i].noise * rng.normal()
  })
}
