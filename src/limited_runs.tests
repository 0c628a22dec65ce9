// Whole runs that reach their supplies' limits.

import /plasma { run }
import ./disturbances { Disturbance }
import ./machine { Machine }
import ./runs { brief, causes, controlled, last_sample, push, uncontrolled }
import ./scenario { Scenario }
import ./small_machine { idle_design, small_design }

test "a ring that's lost to a weak supply has that supply's limit in its report" {
  var weak = small_design(5e-3), slow = small_design(5e-3)
  for coil in 2..4 {
    (weak.coils[coil].supply.min_voltage, weak.coils[coil].supply.max_voltage) = (-2.0, 2.0)
    slow.coils[coil].supply.slew_rate = 300.0
  }

  expect causes(controlled(weak, brief)) == [(2, :min_voltage), (3, :max_voltage)]
  expect causes(controlled(slow, brief)) == [(2, :slew_rate), (3, :slew_rate)]
  for design in [weak, slow] { expect controlled(design, brief).contact?.segment == 0 }
  expect uncontrolled(weak, brief).limits.is_empty()
}

test "a limit that holds from the start of a tick is listed before a trip at its end" {
  var design = idle_design()
  design.coils[2].thermal.heat_capacity = 1e-3
  design.coils[2].thermal.cooling = 0.0
  scenario = Scenario { ..brief, ticks: 1, tick_seconds: 1e-3, steps_per_tick: 10, delay_ticks: 0 }
  report = run(Machine(design), scenario, (_, _, edit voltages) => {
    (voltages[2], voltages[3]) = (50.0, 200.0)
  })

  expect causes(report) == [(3, :max_voltage), (2, :overheating)]
}

test "no run of requests takes a supply past its limits" (requests: List<F64>) {
  wild = requests + [F64.infinity(), 1e308, F64.nan(), -F64.infinity(), -1e308]
  var design = idle_design()
  (design.coils, design.wall) = ([design.coils[2]], [design.wall[0], design.wall[5]])
  scenario = Scenario { ..brief, ticks: 3 * wild.size, delay_ticks: 0 }
  report =
    run(Machine(design), scenario, (tick, _, edit voltages) => { voltages[0] = wild[tick / 3] })
  voltages = report.samples.map(sample => sample.coils[0].output.voltage)
  for n in 1..voltages.size {
    expect voltages[n].abs() <= 100.0 and (voltages[n] - voltages[n - 1]).abs() <= 40.0 + 1e-12
  }

  expect causes(report).has((0, :not_a_number))
}

test "a current that's induced past the limit isn't clipped, and only blocks requests while it lasts" {
  var design = small_design()
  design.coils[2].supply.current_limit = 100.0
  drop = Disturbance { ..push, ticks: 100, force: 0.0, extra_current: -3e4 }
  scenario = Scenario { ..brief, ticks: 130, disturbances: [drop] }
  report = run(Machine(design), scenario, (_, _, edit voltages) => voltages[2..].fill(0.01))
  states = report.samples.map(sample => sample.coils[2])
  expect causes(report) == [(2, :current_limit)] and states.any(state => state.current > 200.0)
  for n in 3..states.size {
    expect states[n].output.voltage == if states[n - 1].current >= 100.0 { 0.0 } else { 0.01 }
  }

  expect states[130].output.limit is none and not states[130].is_tripped
}

test "the circuits get the voltage that's reported, and not the one that's requested" {
  machine = Machine(small_design())
  greedy = run(machine, brief, (_, _, edit voltages) => { voltages[2] = 1e6 })
  modest = run(machine, brief, (tick, _, edit voltages) => {
    voltages[2] = greedy.samples[tick + 1].coils[2].output.voltage
  })

  expect causes(greedy) == [(2, :slew_rate), (2, :max_voltage)] and modest.limits.is_empty()
  expect modest.samples.map(sample => sample.height) == greedy.samples.map(sample => sample.height)
}

test "after a request of NaN, the circuits get the voltage that's on its way to 0" {
  machine = Machine(small_design())
  scenario = Scenario { ..brief, ticks: 20 }
  broken = run(machine, scenario, (tick, _, edit voltages) => {
    voltages[2] = if tick < 10 { 100.0 } else { F64.nan() }
  })

  sound = run(machine, scenario, (tick, _, edit voltages) => {
    voltages[2] = broken.samples[tick + 1].coils[2].output.voltage
  })

  expect broken.samples[11..14].map(sample => sample.coils[2].output.voltage) == [60.0, 20.0, 0.0]
  expect last_sample(sound).height == last_sample(broken).height
}
