// Whole runs with limiters, from very close to very far off.

import /plasma { Report }
import ./design { Design }
import ./disturbances { Disturbance }
import ./points { Point }
import ./runs { brief, calm, controlled, last_sample, push, uncontrolled }
import ./scenario { Scenario }
import ./sensors { Probe, Sensor }
import ./small_machine { limiters_at, small_design }

// Sizes go down in steps of four.
type Level = Int where 0 <= it <= 10

fn shrunk(size: F64, level: Level) -> F64 { size.ldexp(-2 * level) }

fn pushed(design: Design, force: F64) -> Report {
  nudge = Disturbance { first_tick: 5, ticks: 10, force, extra_current: 0.0 }
  uncontrolled(design, Scenario { ..calm(30, 1e-3), disturbances: [nudge] })
}

test "limiters change nothing in a run until the ring touches one, however close they are" (
  gaps: [Level; 2],
  offset: Level,
  strength: Level,
  is_downward: [Bool; 2],
) {
  signs = is_downward.map(it => if it { -1.0 } else { 1.0 })
  var design = small_design(signs[0] * shrunk(1e-2, offset))
  probe = Probe { at: Point { r: 0.75, z: 0.2 }, angle: 1.0 }
  design.sensors.push(Sensor { measures: :field(probe), noise: 0.0 })
  force = signs[1] * shrunk(1e3, strength)
  free = pushed(design, force)

  // The ring has from 0.25 m of room each way down to 0.24 µm.
  start = design.ring.center.z
  (low, high) = (start - shrunk(0.25, gaps[0]), start + shrunk(0.25, gaps[1]))
  design.wall.append(limiters_at([low - 0.4, high + 0.4]))
  limited = pushed(design, force)
  clear = limited.samples.size - if limited.contact is none { 0 } else { 1 }
  expect limited.samples[..clear] == free.samples[..clear]
  expect free.samples[..clear].all(sample => low < sample.height < high)
  if limited.contact is none { expect clear == free.samples.size }
}

// A machine with walls and coils only at its sides, and a limiter this far above it and below it.
fn open_design(above: F64, below: F64) -> Design {
  var design = small_design(5e-3)
  for edit coil in design.coils[..2] { coil.center.r = 1.35 }
  design.wall = design.wall[2..4] + design.wall[7..9] + limiters_at([above, -below], reach: 0.5)
  design
}

test "a limiter that's a long way off leaves a held ring held" {
  report = controlled(open_design(0.7, each(0.7, 1e3, 1e6)), brief)
  expect report.contact is none and last_sample(report).height.abs() < 1e-3
}

test "a ring that's driven off reaches its limiter, however far, or else the machine is refused" {
  far = each(1e3, 1e49, 1e51, F64.max_value())
  var design = open_design(0.7, far)
  design.coils = [design.coils[0]]
  design.coils[0].start_current = -3e4
  if far > 1e50 {
    expect uncontrolled(design, brief) fails :overflow
  } else {
    expect uncontrolled(design, brief).contact?.segment == 5
  }
}

type Doublings = Int where 0 <= it <= 40

test "limiters that the ring never touches can be at any distance, and the run is the same" (
  above: Doublings,
  below: Doublings,
  newtons: i8,
) {
  shove = Disturbance { ..push, force: 5.0 * F64(newtons) }
  reports = [(0, 0), (above, below)].map(((up, down)) => {
    var design = open_design(F64(0.7).ldexp(up), F64(0.7).ldexp(down))
    probe = Probe { at: Point { r: 0.75, z: 0.2 }, angle: 1.0 }
    design.sensors.push(Sensor { measures: :field(probe), noise: 0.0 })
    controlled(design, Scenario { ..brief, ticks: 60, disturbances: [shove] })
  })

  expect reports.all(report => report.contact is none)
  for n, near in reports[0].samples {
    far = reports[1].samples[n]
    expect far.height.is_near(near.height, 1e-6) and far.readings[1].is_near(near.readings[1], 1e-6)
  }
}
