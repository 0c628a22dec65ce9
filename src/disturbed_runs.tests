// Whole runs with a push, or a change in the ring's current.

import /plasma { run }
import ./closeness { is_within }
import ./disturbances { Disturbance }
import ./machine { Machine }
import ./runs { brief, controlled, last_sample, push, uncontrolled }
import ./scenario { Scenario }
import ./small_machine { small_design }
import ./supply { Supply }

test "a push moves the ring its own way from its first tick, and the controller recovers" {
  sign = each(1.0, -1.0)
  scenario = Scenario { ..brief, disturbances: [Disturbance { ..push, force: sign * push.force }] }
  report = controlled(small_design(), scenario)
  expect report.samples[10].height.abs() < 1e-9 and sign * report.samples[11].height > 1e-3
  expect last_sample(report).height.abs() < 1e-3
}

test "a drop in the ring's current draws current into the coils until it ends" {
  drop = Disturbance { ..push, force: 0.0, extra_current: -3e4 }
  report = controlled(small_design(), Scenario { ..brief, disturbances: [drop] })
  currents = report.samples.map(sample => sample.coils[0].current)
  expect currents[10].is_near(3e3, 1e-6)
    and currents[30] > 3010.0
    and currents[600].is_near(3e3, 0.1)
}

test "a disturbance acts in every step of its ticks, so longer ticks give the same motion" {
  steps = each(2, 5, 10)
  (force, extra_current) = each((1e3, 0.0), (0.0, -3e4))
  reports = [1, steps].map(length => {
    upset = Disturbance { first_tick: 10 / length, ticks: 20 / length, force, extra_current }
    uncontrolled(small_design(1e-3), Scenario {
      ..brief,
      tick_seconds: 1e-4 * F64(length),
      ticks: 40 / length,
      steps_per_tick: length,
      disturbances: [upset],
    })
  })

  expect reports[1].samples.size == 40 / steps + 1
  for n, coarse in reports[1].samples {
    fine = reports[0].samples[n * steps]
    expect coarse.height.is_near(fine.height, 1e-10)
    for i, coil in coarse.coils { expect coil.current.is_near(fine.coils[i].current, 1e-6) }
  }
}

test "halving the step quarters the error, even after a start out of balance or a sudden upset" {
  (start, force, extra_current) = each((0.02, 0.0, 0.0), (0.0, 2e3, 0.0), (1e-3, 0.0, -1e5))
  disturbances: List<Disturbance> = [Disturbance { ..push, force, extra_current }]
  ends = [1, 2, 4].map(steps_per_tick => {
    scenario = Scenario { ..brief, ticks: 40, steps_per_tick, disturbances }
    last_sample(uncontrolled(small_design(start), scenario))
  })

  (heights, heats) = (ends.map(end => end.height), ends.map(end => end.coils[2].temperature))
  expect is_within((heights[0] - heights[1]) / (heights[1] - heights[2]), 4.0, 0.05)
  expect is_within((heats[0] - heats[1]) / (heats[1] - heats[2]), 4.0, 0.05)
}

test "a push that throws the ring at the wall ends the run, however hard the coils pull back" {
  var design = small_design()
  design.coils[3].supply = Supply { min_voltage: -1e7, max_voltage: 1e7, slew_rate: F64.infinity() }
  (sign, steps_per_tick) = (each(1.0, -1.0), each(1, 4))
  blow = Disturbance { ..push, force: sign * 6e4 }
  scenario = Scenario { ..brief, steps_per_tick, disturbances: [blow] }
  report = run(Machine(design), scenario, (tick, _, edit voltages) => {
    if tick == blow.first_tick { voltages[3] = sign * 1e7 }
  })

  expect report.contact?.segment == if sign > 0.0 { 0 } else { 5 }
  expect is_within(last_sample(report).time, 1e-3, 1e-12)
}
