// The sensors' noise in whole runs.

import math
import ./closeness { is_within }
import ./runs { brief, controlled, push, uncontrolled }
import ./scenario { Scenario }
import ./sensors { Sensor }
import ./small_machine { noisy, small_design }

test "the same seed repeats a run, and another doesn't" {
  design = noisy(small_design())
  expect controlled(design, brief) == controlled(design, brief)
  expect controlled(design, brief) != controlled(design, Scenario { ..brief, seed: 8 })
  expect controlled(design, brief) != controlled(design, Scenario { ..brief, seed: 7 + (1 << 63) })
}

test "each sample has fresh noise, of the size that was set" {
  report = controlled(noisy(small_design()), Scenario { ..brief, ticks: 10_000 })
  errors = report.samples.map(sample => sample.readings[0] - sample.height)
  mean = math.sum(errors) / F64(errors.size)
  noise = errors.map(error => error - mean)
  squares = math.dot(noise, noise)
  expect noise.size == 10_001 and is_within((squares / 10_000.0).sqrt(), 1e-4, 0.05)
  for lag in 1..=10 {
    expect (math.dot(noise[lag..], noise[..10_001 - lag]) / squares).abs() < 0.05
  }
}

test "making one sensor quiet leaves the others' noise as it was" {
  quiet = each(0..3)
  var design = small_design()
  design.sensors = List.filled(3, Sensor { measures: :height, noise: 1e-4 })
  before = uncontrolled(design, Scenario { ..brief, ticks: 20 })
  design.sensors[quiet].noise = 0.0
  for n, sample in uncontrolled(design, Scenario { ..brief, ticks: 20 }).samples {
    for i, reading in sample.readings {
      expect reading == if i == quiet { sample.height } else { before.samples[n].readings[i] }
      expect before.samples[n].readings[i] != sample.height
    }
  }
}

test "the noise is the same whatever the steps, the delay, the controller and the upsets are" {
  design = noisy(small_design())
  calm = uncontrolled(design, Scenario { ..brief, ticks: 40 })
  other = Scenario { ..brief, ticks: 50, steps_per_tick: 3, delay_ticks: 5, disturbances: [push] }
  busy = controlled(design, other)
  for n, sample in calm.samples {
    noise = busy.samples[n].readings[0] - busy.samples[n].height
    expect noise.is_near(sample.readings[0] - sample.height, 1e-15)
  }
}
