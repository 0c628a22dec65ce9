// Whole runs with strings, under any requests.

import /plasma { Report, run }
import ./design { Design }
import ./disturbances { Disturbance }
import ./machine { Machine }
import ./magnetics { inductance }
import ./runs { calm, uncontrolled }
import ./scenario { Scenario }
import ./sensors { Sensor }
import ./small_machine { small_design }
import ./supply { Supply }
import ./wiring { CoilString }

// Coil 3 leads coil 2, whose supply is blank. Sensors 1 and 2 read their currents.
fn paired_design() -> Design {
  var design = small_design()
  design.strings = [CoilString { coils: [3, 2] }]
  design.coils[2].turns = -4.0
  design.coils[2].supply = Supply { min_voltage: 0.0, max_voltage: 0.0, slew_rate: 0.0 }
  design.sensors.extend([2, 3].map(coil => Sensor { measures: :coil_current(coil), noise: 0.0 }))
  design
}

type Requests = List<(i8, F64)> where it.size <= 12

// Holds each request for five ticks. The first of each pair is for the lead.
fn driven(design: Design, requests: Requests) -> Report {
  drop = Disturbance { first_tick: 7, ticks: 20, force: 500.0, extra_current: -3e4 }
  scenario = Scenario { ..calm(5 * requests.size), disturbances: [drop] }
  run(Machine(design), scenario, (tick, _, edit voltages) => {
    (wanted, ignored) = requests[tick / 5]
    (voltages[3], voltages[2]) = (F64(wanted), ignored)
  })
}

test "a string has one current, and one hot coil turns its supply off for good" (
  requests: Requests,
) {
  hot = each(2, 3)
  var design = paired_design()
  (design.coils[hot].thermal.heat_capacity, design.coils[hot].thermal.cooling) = (0.01, 10.0)
  report = driven(design, requests)
  tripped = report.samples.find_where(sample => sample.coils[hot].is_tripped)
  for n, sample in report.samples {
    (follower, lead) = (sample.coils[2], sample.coils[3])
    expect follower.current == lead.current and follower.output == lead.output
    expect sample.readings[1] == sample.readings[2]
      and sample.readings[1].is_near(lead.current, 1e-8)
    expect not sample.coils[5 - hot].is_tripped

    // The supply takes up to three ticks to ramp down.
    if tripped is some(first) and n >= first + 3 { expect lead.output.voltage == 0.0 }
  }

  for entry in report.limits {
    expect entry.coil == if entry.limit is :overheating { hot } else { 3 }
  }

  expect report.limits.any(entry => entry.limit is :overheating) == (tripped is not none)
}

test "a string at its current limit is only pushed further on the way to 0 V" (requests: Requests) {
  var design = paired_design()
  (design.coils[2].supply.current_limit, design.coils[3].supply.current_limit) = (1.0, 100.0)
  states = driven(design, requests).samples.map(sample => sample.coils[2])
  for n in 1..states.size {
    (before, output) = (states[n - 1], states[n].output)
    is_at_limit = before.current.abs() >= 100.0
    expect (output.limit == :current_limit)
      == (is_at_limit and output.request * before.current > 0.0)
    if is_at_limit and output.voltage * before.current > 0.0 {
      expect output.voltage.abs().is_near(before.output.voltage.abs() - 40.0, 1e-9)
    }
  }
}

test "only the lead's request and supply have any effect" (requests: Requests, unused: Supply) {
  var design = paired_design()
  design.coils[2].supply = unused
  expect driven(design, requests)
    == driven(paired_design(), requests.map(((wanted, _)) => (wanted, 0.0)))
}

test "each of a string's places is handed its last request, which starts as its start voltage" {
  var design = paired_design(), handed = List<List<F64>>()
  for edit coil in design.coils[2..] { (coil.start_current, coil.resistance) = (8.0, 0.25) }
  _ = run(Machine(design), calm(3), (tick, _, edit voltages) => {
    handed.push(copy voltages[2..])
    voltages[2] = 99.0
    if tick == 1 { voltages[3] = 7.0 }
  })

  expect handed == [[4.0, 4.0], [4.0, 4.0], [7.0, 7.0]]
}

test "a step is a tenth of a string's L/R, and not of its coils'" {
  var design = paired_design()
  (design.ring.current, design.coils) = (0.0, design.coils[2..])
  (design.strings, design.sensors) = ([CoilString { coils: [1, 0] }], [])
  for edit segment in design.wall { segment.thickness = 0.0 }
  (design.coils[0].center.z, design.coils[0].turns) = (-0.4, each(4.0, -4.0, 0.1))
  design.coils[0].resistance = each(0.0, 2.0)
  (a, b) = (design.coils[0].winding(), design.coils[1].winding())
  henries = inductance(a, a) + inductance(b, b) + 2.0 * inductance(a, b)
  seconds = henries / (design.coils[0].resistance + 0.02)
  report = uncontrolled(design, calm(0, 0.01))
  expect F64(report.steps_per_tick) == (0.01 / (seconds / 10.0)).ceil()
}

test "a mistake in a string isn't blamed on a blank supply" {
  var design = paired_design()
  design.strings[0].coils.push(4)
  expect Machine(design) fails :bad_string(0)
  design.strings[0].coils = [2, 3]
  expect Machine(design) fails :bad_supply(2)
}
