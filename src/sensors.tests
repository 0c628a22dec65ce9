import math { pi }
import random
import ./closeness { is_within }
import ./design { Design }
import ./filaments { mu0 }
import ./machine { Machine }
import ./plain_model { Inputs, PlainModel }
import ./plant { Plant, Upset }
import ./small_machine { small_design }

fn set_up(design: Design, sensors: [Sensor]) -> (Plant, Instruments) {
  machine = Machine(Design { ..design, sensors })
  (machine.plant, machine.instruments)
}

fn noiseless(quantities: [Quantity]) -> List<Sensor> {
  quantities.map(measures => Sensor { measures, noise: 0.0 })
}

test "probes read a round ring's field as Biot and Savart give it" {
  current = each(3e5, -3e5)
  ring = Ring { center: Point { r: 1.0, z: 0.1 }, half_width: 0.2, half_height: 0.2, current }
  at = Point { r: each(0.1, 1.5), z: each(-0.3, 0.9) }
  var outward = 0.0, upward = 0.0
  for filament in ring.winding(0.1).filaments {
    (r, scale) = (filament.at.r, mu0 * current * filament.turns * filament.at.r / 2000.0)
    for step in 0..1000 {
      cosine = (tau * F64(step) / 1000.0).cos()
      cubed = (at.r * at.r + r * r - 2.0 * at.r * r * cosine + (at.z - 0.1).powi(2)).pow(1.5)
      outward += scale * (at.z - 0.1) * cosine / cubed
      upward += scale * (r - at.r * cosine) / cubed
    }
  }

  probes = noiseless([0.0, pi / 2.0].map(angle => Quantity.field(Probe { at, angle })))
  (plant, instruments) = set_up(Design { ..small_design(), ring, coils: [] }, probes)
  var rng = random.new(0)
  readings = instruments.read(plant.start(1e-4), edit rng)
  expect is_within(readings[0], outward, 1e-6) and is_within(readings[1], upward, 1e-6)
}

test "sensors follow the ring, the coils and the wall's eddy currents" {
  at = Point { r: 1.3, z: -0.3 }
  (plant, instruments) = set_up(small_design(), noiseless([:height, :coil_current(3), :flux(at)]))
  inputs = Inputs { voltages: [0.0, 0.0, 50.0, -20.0], ramp: -1e7 }
  var model = PlainModel(small_design()), motion = plant.start(2e-5), rng = random.new(0)
  motion.apply(plant, coil => inputs.voltages[coil])
  for step in 1..=100 {
    model.step(inputs, 2e-5)
    motion.step(plant, Upset { extra_current: -200.0 * F64(step) })
  }

  flux_loop = Winding { filaments: [Filament { at, turns: 1.0 }] }
  var flux = model.ring_current * inductance(flux_loop, small_design().ring.winding(model.height))
  for i, winding in model.windings { flux += model.currents[i] * inductance(flux_loop, winding) }

  readings = instruments.read(motion, edit rng)
  expect readings[0] == motion.now.height
  expect is_within(readings[1], model.currents[3], 1e-4) and is_within(readings[2], flux, 1e-6)
}

test "a probe at any angle reads the field that the flux loops around it imply" {
  (at, angle) = (Point { r: 1.3, z: -0.3 }, each(0.0, 0.7, 2.0, pi, -1.2))
  loops = [(1e-4, 0.0), (-1e-4, 0.0), (0.0, 1e-4), (0.0, -1e-4)].map(((dr, dz)) => {
    Quantity.flux(Point { r: at.r + dr, z: at.z + dz })
  })

  quantities: List<Quantity> = [:field(Probe { at, angle })]
  (plant, instruments) = set_up(small_design(), noiseless(quantities + loops[..]))
  var motion = plant.start(1e-4), rng = random.new(0)
  motion.jump(plant, Upset { force: 5e3, extra_current: -5e4 })
  readings = instruments.read(motion, edit rng)
  upward = (readings[1] - readings[2]) / 2e-4 / (tau * at.r)
  outward = (readings[4] - readings[3]) / 2e-4 / (tau * at.r)
  expect is_within(readings[0], outward * angle.cos() + upward * angle.sin(), 1e-5)
}

test "a flux loop follows the ring to either end of a travel that's off center" {
  var design = Design { ..small_design(1.9), coils: [] }
  for edit segment in design.wall {
    (segment.from.z, segment.to.z) = (segment.from.z + 2.0, segment.to.z + 2.0)
    segment.thickness = 0.0
  }

  (force, height) = each((1.0, 2.3), (-1.0, 1.7))
  at = Point { r: 1.25, z: 2.1 }
  (plant, instruments) = set_up(design, noiseless([:flux(at)]))
  var motion = plant.start(1e-4), rng = random.new(0)
  motion.jump(plant, Upset { force })
  flux_loop = Winding { filaments: [Filament { at, turns: 1.0 }] }
  flux = 3e5 * inductance(flux_loop, design.ring.winding(height))
  expect is_within(instruments.read(motion, edit rng)[0], flux, 1e-8)
}

test "a flux loop reads a small ring that passes it anywhere on a long travel" (
  meters: i8,
  mm: i8,
) {
  at = Point { r: 1.02, z: F64(meters) }
  center = Point { r: 1.0, z: at.z + 1e-3 * F64(mm) }
  ring = Ring { center, half_width: 0.01, half_height: 0.015, current: 1.0 }
  var design = Design { ..small_design(), ring, coils: [] }
  design.wall = [design.wall[0], design.wall[5]]
  for edit piece in design.wall {
    (piece.from.z, piece.to.z) = (200.0 * piece.from.z, 200.0 * piece.to.z)
  }

  (plant, instruments) = set_up(design, noiseless([:flux(at)]))
  var rng = random.new(0)
  flux = inductance(Winding { filaments: [Filament { at, turns: 1.0 }] }, ring.winding(center.z))
  expect is_within(instruments.read(plant.start(1e-4), edit rng)[0], flux, 1e-6)
}

test "every kind of sensor has noise, and it's Gaussian" {
  at = Point { r: 1.3, z: -0.3 }
  measures = each(Quantity.height, :coil_current(0), :flux(at), :field(Probe { at, angle: 1.0 }))
  (plant, instruments) = set_up(small_design(), [0.0, 2.0].map(noise => Sensor { measures, noise }))
  motion = plant.start(1e-4)
  var rng = random.new(2)
  errors = List.filled_by(20_000, _ => {
    readings = instruments.read(motion, edit rng)
    (readings[1] - readings[0]).abs()
  })

  // These are the shares that lie beyond one and two standard deviations.
  expect is_within(F64(errors.count(error => error > 2.0)) / 20_000.0, 0.3173, 0.04)
  expect is_within(F64(errors.count(error => error > 4.0)) / 20_000.0, 0.0455, 0.12)
}

test "each sensor has its own noise, of the size that was set" {
  sensors = [2.0, 0.0, 0.5].map(noise => Sensor { measures: :height, noise })
  (plant, instruments) = set_up(small_design(), sensors)
  motion = plant.start(1e-4)
  var rng = random.new(1), sum = 0.0, squares = [0.0; 3], products = 0.0
  for _ in 0..20_000 {
    readings = instruments.read(motion, edit rng)
    for i, reading in readings { squares[i] += reading * reading / 20_000.0 }
    sum += readings[0] / 20_000.0
    products += readings[0] * readings[2] / 20_000.0
  }

  expect is_within(squares[0], 4.0, 0.04)
    and squares[1] == 0.0
    and is_within(squares[2], 0.25, 0.04)
  expect sum.abs() < 0.05 and products.abs() < 0.03
}
