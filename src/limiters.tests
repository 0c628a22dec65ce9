// Whole runs with limiters, beside the same runs without them.

import /plasma { Report }
import ./design { Design }
import ./disturbances { Disturbance }
import ./magnetics { Point }
import ./runs { calm, uncontrolled }
import ./scenario { Scenario }
import ./sensors { Probe, Sensor }
import ./small_machine { limiters_at, small_design }

// Sizes go down in steps of four.
type Level = Int where 0 <= it <= 10

fn shrunk(size: F64, level: Level) -> F64 { size.ldexp(-2 * level) }

fn pushed(design: Design, force: F64) -> Report {
  push = Disturbance { first_tick: 5, ticks: 10, force, extra_current: 0.0 }
  uncontrolled(design, Scenario { ..calm(30, 1e-3), disturbances: [push] })
}

test "limiters change nothing in a run until the ring touches one, however close they are" (
  gaps: [Level; 2],
  offset: Level,
  push: Level,
  is_downward: [Bool; 2],
) {
  signs = is_downward.map(it => if it { -1.0 } else { 1.0 })
  var design = small_design(signs[0] * shrunk(1e-2, offset))
  probe = Probe { at: Point { r: 0.75, z: 0.2 }, angle: 1.0 }
  design.sensors.push(Sensor { measures: :field(probe), noise: 0.0 })
  force = signs[1] * shrunk(1e3, push)
  free = pushed(design, force)

  // The ring has from 0.25 m of room each way down to 0.24 µm.
  start = design.ring.center.z
  (low, high) = (start - shrunk(0.25, gaps[0]), start + shrunk(0.25, gaps[1]))
  design.wall.append(limiters_at([low - 0.4, high + 0.4]))
  limited = pushed(design, force)
  clear = limited.samples.size - if limited.contact is none { 0 } else { 1 }
  expect limited.samples[..clear] == free.samples[..clear]
  expect free.samples[..clear].all(sample => low < sample.height < high)
  if limited.contact is none { expect clear == free.samples.size }
}
