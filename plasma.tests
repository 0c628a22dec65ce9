// The outline of a run: its controller, its samples, which way the ring goes, and its end.

import ./src/closeness { is_within }
import ./src/design { Design }
import ./src/disturbances { Disturbance }
import ./src/runs { brief, controlled, last_sample, push, uncontrolled }
import ./src/sensors { Sensor }
import ./src/small_machine { noisy, small_design }

test "left alone, the ring runs into the wall on the side where it starts, and the run ends there" {
  (start, segment, height) = each((1e-3, 0, 0.3), (-1e-3, 5, -0.3))
  report = uncontrolled(small_design(start), brief)
  expect report.contact is some(contact) and contact.segment == segment
  expect last_sample(report).height == report.contact?.height
    and last_sample(report).height.is_near(height, 1e-12)
  expect report.samples.size < 600
  expect report.samples.count(sample => sample.height.abs() > 0.3 - 1e-12) == 1
}

test "a contact ends the run in the middle of a tick, at the same step whatever the tick" {
  fine = uncontrolled(small_design(1e-3), brief)
  coarse =
    uncontrolled(small_design(1e-3), Scenario { ..brief, tick_seconds: 0.1, steps_per_tick: 1000 })
  expect coarse.samples.size == 2 and coarse.contact == fine.contact
  expect is_within(last_sample(coarse).time, last_sample(fine).time, 1e-12)
  expect is_within(
    last_sample(coarse).coils[2].temperature,
    last_sample(fine).coils[2].temperature,
    1e-6,
  )
}

test "a controller holds the ring, unless its readings are too old" {
  held = controlled(noisy(small_design(5e-3)), brief)
  expect held.contact is none
    and held.samples.size == 601
    and is_within(last_sample(held).time, 0.06, 1e-12)
  expect last_sample(held).height.abs() < 1e-3
  expect controlled(small_design(5e-3), Scenario { ..brief, delay_ticks: 50 }).contact is not none
}

test "the controller gets readings of the set age, and its answer is applied in that same tick" {
  delay = each(0, 1, 7, 29, 30, Int.max_value())
  var calls = List<(Int, F64, F64)>()
  scenario = Scenario { ..brief, ticks: 30, delay_ticks: delay }
  report = run(Machine(small_design(1e-3)), scenario, (tick, readings, edit voltages) => {
    calls.push((tick, readings[0], voltages[2]))
    voltages[2] = F64(tick + 1)
  })

  expect calls.size == max(30 - delay, 0)
  for i, (tick, reading, offered) in calls {
    expect tick == delay + i and reading == report.samples[i].height
    expect offered == if i == 0 { 0.0 } else { F64(tick) }
  }

  for n, sample in report.samples {
    expect sample.coils[2].output.voltage == if n > delay { F64(n) } else { 0.0 }
  }
}

test "each sample has the time and the readings of its own moment" {
  var design = small_design(1e-3)
  design.sensors.extend([0, 2].map(coil => Sensor { measures: :coil_current(coil), noise: 0.0 }))
  scenario = Scenario { ..brief, ticks: 40, steps_per_tick: 3, disturbances: [push] }
  for n, sample in controlled(design, scenario).samples {
    expect sample.time.is_near(1e-4 * F64(n), 1e-15) and sample.readings[0] == sample.height
    expect sample.readings[1].is_near(sample.coils[0].current, 1e-8)
    expect sample.readings[2].is_near(sample.coils[2].current, 1e-8)
  }
}

test "a run of no ticks has only its start" {
  report = controlled(small_design(0.1), Scenario { ..brief, ticks: 0 })
  expect report.contact is none and report.samples.map(sample => sample.height) == [0.1]
}

// Each sample's height and coil currents, when coil 2 gets a steady voltage and the ring is upset.
fn response(design: Design, voltage: F64, extra_current: F64) -> List<(F64, List<F64>)> {
  scenario = Scenario { ..brief, ticks: 40, disturbances: [Disturbance { ..push, extra_current }] }
  report = run(Machine(design), scenario, (_, _, edit voltages) => { voltages[2] = voltage })
  report.samples.map(sample => (sample.height, sample.coils.map(coil => coil.current)))
}

test "a coil pulls on the ring if their currents go the same way around, and pushes if not" {
  (ring_sign, turns_sign, voltage_sign) = (each(1.0, -1.0), each(1.0, -1.0), each(1.0, -1.0))
  var design = small_design()
  design.coils = [design.coils[2]]  // It's above the ring.
  design.ring.current *= ring_sign
  design.coils[0].turns *= turns_sign
  report = run(Machine(design), Scenario { ..brief, ticks: 20 }, (_, _, edit voltages) => {
    voltages[0] = 10.0 * voltage_sign
  })

  expect last_sample(report).coils[0].current * voltage_sign > 0.0
  expect last_sample(report).height * ring_sign * turns_sign * voltage_sign > 1e-4
}

test "reversing every current, or every coil's winding, leaves the motion as it was" {
  is_ring_reversed = each(true, false)
  var design = small_design(1e-3)
  if is_ring_reversed { design.ring.current *= -1.0 }
  for edit coil in design.coils {
    coil.start_current *= -1.0
    if not is_ring_reversed { coil.turns *= -1.0 }
  }

  reversed = response(design, -30.0, if is_ring_reversed { 3e4 } else { -3e4 })
  for n, (height, currents) in response(small_design(1e-3), 30.0, -3e4) {
    expect reversed[n].0.is_near(height, 1e-10)
    for coil, current in currents { expect reversed[n].1[coil].is_near(-current, 1e-6) }
  }
}

expect explain(:no_wall_above) == "the ring needs a wall segment or a limiter above it"
