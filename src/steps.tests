import ./closeness { is_within }
import ./design { Design }
import ./disturbances { Disturbance }
import ./magnetics { inductance }
import ./points { Point }
import ./runs { brief, calm, last_sample, push, uncontrolled }
import ./scenario { Scenario }
import ./small_machine { lone_coil, small_design }
import ./wall { WallSegment }

// The steps that the design gets in a tick of 10 ms.
fn steps_for(design: Design) -> F64 { F64(uncontrolled(design, calm(1, 0.01)).steps_per_tick) }

test "a step is a tenth of a lone coil's L/R" {
  var design = lone_coil()
  design.coils[0].resistance = each(0.002, 0.02, 2.0)
  winding = design.coils[0].winding()
  seconds = inductance(winding, winding) / design.coils[0].resistance
  expect steps_for(design) == (0.01 / (seconds / 10.0)).ceil()
}

test "a step is a tenth of the cooling time, and over 10,000 of them have to be asked for" {
  (needed, asked) = (each(20, 10_000, 10_001, 20_000), each(1, 21, 10_000, 10_001, 19_999, 20_000))
  var design = lone_coil()
  design.coils[0].thermal.heat_capacity = 1.0
  design.coils[0].thermal.cooling = 10.0 * (F64(needed) - 0.5)
  scenario = Scenario { ..calm(1, 0.01), steps_per_tick: asked }
  if asked < needed and needed > 10_000 {
    expect uncontrolled(design, scenario) fails :too_few_steps(needed)
  } else {
    expect uncontrolled(design, scenario).steps_per_tick == max(asked, needed)
  }
}

test "a tick that needs more steps than can be asked for is refused too" {
  expect uncontrolled(small_design(), calm(1, 1e20)) fails :overflow
}

test "a step is a tenth of the time in which a pushed ring would repeat its jump" {
  var design = small_design()
  for edit segment in design.wall { segment.thickness = 0.002 }
  amperes = each(0.0, 3e3, 5e3)
  for edit coil in design.coils[..2] { coil.start_current = amperes }
  nudge = Disturbance { first_tick: 0, ticks: 2, force: 1.0, extra_current: 0.0 }
  instants = Scenario { ..calm(2, 1e-7), disturbances: [nudge] }
  heights = uncontrolled(design, instants).samples.map(sample => sample.height)
  seconds = heights[1] / ((heights[2] - heights[1]) / 1e-7)
  expect is_within(steps_for(design), 0.01 / (seconds / 10.0), 0.03)
}

// The ring's side is at an r of 1.22, and the wall's at 1.35.
fn plate(r: F64, resistivity: F64) -> WallSegment {
  (from, to) = (Point { r, z: -0.1 }, Point { r, z: 0.3 })
  WallSegment { from, to, thickness: 0.01, resistivity }
}

test "a poor conductor adds no steps, even right beside the ring" {
  scenario = calm(1, each(1e-4, 1e-3, 1e-2))
  var design = small_design()
  design.wall.push(plate(1.24, each(1e-2, 1.0, 1e6, 1e100)))
  without = uncontrolled(small_design(), scenario)
  expect uncontrolled(design, scenario).steps_per_tick == without.steps_per_tick
}

test "a good conductor doesn't hide a thin wall" {
  var design = small_design()
  for edit segment in design.wall { segment.thickness = 5e-4 }
  without = steps_for(design)
  design.wall.push(plate(1.6, each(0.0, 2e-8)))
  expect without > 500.0 and is_within(steps_for(design), without, 0.1)
}

test "a ring that only insulators hold up is lost in its first step" {
  var design = small_design(5e-3)
  for edit segment in design.wall { segment.resistivity = 1e6 }
  report = uncontrolled(design, calm(1, 1e-4))
  expect report.steps_per_tick == 1 and report.contact is not none
}

test "a ring that's lost as the run starts isn't refused, however long the tick" {
  var design = small_design(5e-3)
  for edit coil in design.coils[..2] { coil.start_current = 2e4 }
  report = uncontrolled(design, calm(1, each(1e-4, 100.0, 1e300)))
  expect report.steps_per_tick == 1 and report.contact is not none and report.samples[1].time == 0.0
}

test "a ring that a disturbance saves in tick 0 gets the steps that it then needs" {
  var design = small_design(1e-3)
  for edit segment in design.wall { segment.thickness = 0.001 }
  design.ring.current = 3e4
  expect uncontrolled(design, calm(1, 0.01)).samples[1].time == 0.0

  // With ten times the current it jumps to a balance near the wall, and drifts in from there.
  more = Disturbance { first_tick: 0, ticks: 1, force: 0.0, extra_current: 2.7e5 }
  ends = [1, 100_000].map(steps_per_tick => {
    uncontrolled(design, Scenario {
      ..calm(1, 0.01),
      steps_per_tick,
      disturbances: [more],
    }).samples[1].time
  })

  expect 0.0 < ends[1] < 0.005 and ends[0].is_near(ends[1], 1e-5)
}

test "a step of a tenth of the wall's L/R is short enough, however thin the wall is" {
  thickness = each(1e-2, 1e-3, 1e-4, 1e-5)
  var design = small_design()
  for edit segment in design.wall { segment.thickness = thickness }
  for edit coil in design.coils { coil.start_current = 0.0 }
  tick_seconds = 0.1 * (6e-7 * thickness * 0.35 / 7e-7)
  scenario = Scenario { ..brief, tick_seconds, ticks: 20, disturbances: [push] }
  fewest = uncontrolled(design, scenario).steps_per_tick
  heights = [1, 2, 4].map(times => {
    last_sample(uncontrolled(design, Scenario {
      ..scenario,
      steps_per_tick: times * fewest,
    })).height
  })

  expect fewest <= 2
  expect is_within(heights[0], heights[2], 1e-3)
  expect is_within((heights[0] - heights[1]) / (heights[1] - heights[2]), 4.0, 0.05)
}
