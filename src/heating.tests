// Whole runs in which coils heat, cool and trip.

import /plasma { run }
import ./closeness { is_within }
import ./coil { CoilState, Thermal }
import ./disturbances { Disturbance }
import ./limits { LimitReached }
import ./machine { Machine }
import ./points { Point }
import ./runs { brief, causes, last_sample, push, uncontrolled }
import ./scenario { Scenario }
import ./small_machine { idle_design, lone_coil, small_design }

test "a steady current heats its coil by I squared R, until it trips for good" {
  var design = idle_design()
  design.coils[2].start_current = 4e3  // That takes 80 V and 320 kW.
  design.coils[2].thermal.heat_capacity = 50.0
  design.coils[2].thermal.cooling = 1e3
  report = uncontrolled(design, Scenario { ..brief, ticks: 3000 })
  states = report.samples.map(sample => sample.coils[2])
  expect is_within(states[100].temperature, 20.0 + 320.0 * (1.0 - F64(-0.2).exp()), 1e-9)

  // It passes 90 degrees after 12.34 ms, and its supply then takes two ticks to get to 0 V.
  expect report.limits == [
    LimitReached {
      coil: 2,
      limit: :overheating,
      first_sample: 124,
      last_sample: 3000,
      sample_count: 2877,
    },
  ]

  expect states[124..127].map(state => state.output.voltage) == [80.0, 40.0, 0.0]
  expect states[126..].all(state => state.output.voltage == 0.0 and state.output.request == 80.0)
  expect states[3000].temperature < 25.0 and states[3000].is_tripped
}

test "a tripped coil's circuit stays closed, so the ring still induces a current in it" {
  var design = small_design()
  (design.coils, design.wall) = ([design.coils[2]], [design.wall[0], design.wall[5]])
  (design.coils[0].center.z, design.coils[0].thermal.trip_temperature) = (0.0, 20.0 + 1e-6)
  drop = Disturbance { first_tick: 590, ticks: 10, force: 0.0, extra_current: -3e4 }
  report = uncontrolled(design, Scenario {
    ..brief,
    disturbances: [Disturbance { ..drop, first_tick: 0 }, drop],
  })

  (before, after) = (report.samples[590].coils[0], report.samples[591].coils[0])
  expect before.is_tripped and before.current.abs() < 1.0
  expect after.output.voltage == 0.0 and after.current > 100.0
}

test "each coil starts at its own coolant's temperature, and warms and cools from there" {
  var design = idle_design()
  design.coils[2].start_current = 4e3  // That takes 320 kW, until the supply is turned off.
  design.coils[2].thermal.heat_capacity = 50.0
  design.coils[2].thermal.cooling = 1e4
  coolants = [-269.0, 4.0, each(-196.0, 0.0, 300.0), 77.0]
  for i, coolant in coolants {
    design.coils[i].thermal.coolant_temperature = coolant
    design.coils[i].thermal.trip_temperature = coolant + 70.0
  }

  report = run(Machine(design), Scenario { ..brief, ticks: 3000 }, (tick, _, edit voltages) => {
    if tick == 50 { voltages[2] = 0.0 }
  })

  rises = report.samples.map(sample => sample.coils[2].temperature - coolants[2])
  expect report.samples[0].coils.map(coil => coil.temperature) == coolants
  expect is_within(rises[50], 32.0 * (1.0 - F64(-1.0).exp()), 1e-9) and rises[3000].abs() < 1e-6
  for i in 0..2 {
    expect last_sample(report).coils[i].temperature == coolants[i]
  }
}

test "a coil that's over its trip temperature only in the middle of a tick trips too" {
  // Its temperature lags its current. It's 84 degrees as the pulse ends, and peaks at 91 soon
  // after.
  var design = idle_design()
  design.coils[2].supply.slew_rate = F64.infinity()
  (design.coils[2].thermal.heat_capacity, design.coils[2].thermal.cooling) = (20.0, 2e3)
  tripped = [1, 100].map(ticks_per_pulse => {
    scenario = Scenario {
      ..brief,
      tick_seconds: 0.01 / F64(ticks_per_pulse),
      ticks: 2 * ticks_per_pulse,
      steps_per_tick: 100 / ticks_per_pulse,
      delay_ticks: 0,
    }

    report = run(Machine(design), scenario, (tick, _, edit voltages) => {
      voltages[2] = if tick < ticks_per_pulse { 100.0 } else { 0.0 }
    })

    last_sample(report).coils[2].is_tripped
  })

  expect tripped == [true, true]
}

test "a coil trips if a pulse that the ring induces overheats it, and is over within the tick" {
  // It peaks at over 200 degrees, and is back under 90 by the end of the tick.
  var design = small_design()
  design.coils = [design.coils[2]]
  design.coils[0].center = Point { r: 1.25, z: 0.0 }
  (design.coils[0].thermal.heat_capacity, design.coils[0].thermal.cooling) = (2.0, 400.0)
  drop = Disturbance { first_tick: 0, ticks: 2, force: 0.0, extra_current: -1e5 }
  scenario = Scenario {
    ..brief,
    tick_seconds: 0.02,
    ticks: 2,
    steps_per_tick: 200,
    disturbances: [drop],
  }

  report = uncontrolled(design, scenario)
  expect report.samples.all(sample => sample.coils[0].temperature < 90.0)
  expect causes(report) == [(0, :overheating)]
  expect report.samples[1].coils[0].peak_temperature > 200.0
}

// Gives a coil that cools quickly 10 ms of each voltage, in steps of 0.2 ms, and returns its
// states.
fn pulsed(volts: [i8], steps_per_tick: Size, trip_temperature: F64) -> List<CoilState> {
  var design = idle_design()
  (design.coils, design.wall) = ([design.coils[2]], [design.wall[0], design.wall[5]])
  design.coils[0].supply.slew_rate = F64.infinity()
  design.coils[0].thermal = Thermal {
    heat_capacity: 5.0,
    cooling: 2e3,
    coolant_temperature: 20.0,
    trip_temperature,
  }

  ticks_per_pulse = 50 / steps_per_tick
  scenario = Scenario {
    ..brief,
    tick_seconds: 2e-4 * F64(steps_per_tick),
    ticks: ticks_per_pulse * volts.size,
    steps_per_tick,
    delay_ticks: 0,
  }

  report = run(Machine(design), scenario, (tick, _, edit voltages) => {
    voltages[0] = F64(volts[tick / ticks_per_pulse])
  })

  report.samples.map(sample => sample.coils[0])
}

type Pulses = List<i8> where it.size <= 6

test "a coil trips in the tick of the first step that's too hot, however long a tick is" (
  volts: Pulses,
  chosen: u16,
) {
  steps = each(1, 5, 50)
  heats = pulsed(volts, 1, F64.infinity()).map(state => state.temperature)

  // The trip is just under one of the temperatures that the coil reaches, or under its highest.
  for reached in [heats[Int(chosen) % heats.size], heats.max() else 20.0] {
    trip = max(reached - 1e-6, 20.5)
    expected = heats.find_where(heat => heat >= trip).map(step => step.ceil_div(steps))
    expect pulsed(volts, steps, trip).find_where(state => state.is_tripped) == expected
  }
}

test "a sample's peak temperature is the highest of its own tick" (volts: Pulses) {
  steps = each(1, 5, 50)
  heats = pulsed(volts, 1, F64.infinity()).map(state => state.temperature)
  for n, state in pulsed(volts, steps, F64.infinity()) {
    highest = heats[max(n - 1, 0) * steps..n * steps + 1].max() else F64.nan()
    expect state.peak_temperature.is_near(highest, 1e-9)
  }
}

test "a coil's heat is what its supply put in, once its current has died away" {
  var design = lone_coil()
  design.coils[0].thermal.cooling = 0.0
  scenario = Scenario {
    ..brief,
    tick_seconds: 0.01,
    ticks: 30,
    steps_per_tick: 200,
    delay_ticks: 0,
  }

  report = run(Machine(design), scenario, (tick, _, edit voltages) => {
    voltages[0] = if tick == 0 { 100.0 } else { 0.0 }
  })

  // The current is V/R (1 - exp(-t R/L)), which gives L/R, and so the charge in the first tick.
  share = report.samples[1].coils[0].current / 5e3
  coulombs = 5e3 * 0.01 * (1.0 + share / (1.0 - share).ln())
  expect is_within(5e4 * (last_sample(report).coils[0].temperature - 20.0), 100.0 * coulombs, 1e-5)
}

// Ten milliseconds of 100 V on a coil that's alone, and whose temperature follows its current
// closely.
fn quick_heating(ticks: Int, steps_per_tick: Int) -> CoilState {
  var design = lone_coil()
  design.coils[0].supply.slew_rate = F64.infinity()
  design.coils[0].thermal = Thermal {
    heat_capacity: 5.0,
    cooling: 2e3,
    coolant_temperature: 20.0,
    trip_temperature: F64.infinity(),
  }

  tick_seconds = 0.01 / F64(ticks)
  scenario = Scenario { ..brief, tick_seconds, ticks, steps_per_tick, delay_ticks: 0 }
  last_sample(
    run(Machine(design), scenario, (_, _, edit voltages) => voltages.fill(100.0))
  ).coils[0]
}

test "a coil's temperature depends on the step and not the tick, and nears the exact one" {
  ticks = each(1, 10, 100)
  (coarse, fine) = (quick_heating(ticks, 100 / ticks), quick_heating(ticks, 200 / ticks))

  // The current is V/R (1 - exp(-t R/L)), so the power is a sum of three exponentials. Of the heat
  // from a moment t before the end, exp(-400 t) is left.
  rate = -(1.0 - coarse.current / 5e3).ln() / 0.01
  kept = [0.0, rate, 2.0 * rate].map(k => ((-k * 0.01).exp() - F64(-4.0).exp()) / (400.0 - k))
  exact = 20.0 + 5e5 / 5.0 * (kept[0] - 2.0 * kept[1] + kept[2])
  expect is_within(coarse.temperature, exact, 1e-4)
  expect is_within((coarse.temperature - exact) / (fine.temperature - exact), 4.0, 0.01)
}

test "a ring that's thrown at the wall isn't blamed on a coil that would overheat afterward" {
  // The ring's jump induces a current in the coil, which has had no time to warm it.
  var design = small_design()
  design.coils[2].center = Point { r: 1.25, z: 0.3 }
  design.coils[2].thermal = Thermal { ..design.coils[2].thermal, heat_capacity: 0.1, cooling: 0.0 }
  blow = Disturbance { ..push, force: 2e5 }
  report = uncontrolled(design, Scenario { ..brief, tick_seconds: 2e-4, disturbances: [blow] })
  expect report.contact?.segment == 0 and last_sample(report).coils[2].current.abs() > 1e3
  expect causes(report) == [] and last_sample(report).coils[2].temperature.is_near(20.0, 1e-9)
}
