// Runs that ask for too few steps, beside the same runs with plenty.

import /plasma { Report, run }
import ./closeness { is_within }
import ./design { Design }
import ./disturbances { Disturbance }
import ./machine { Machine }
import ./runs { calm, last_sample }
import ./sample { Sample }
import ./scenario { Scenario }
import ./small_machine { small_design }

type Level = Int where 0 <= it <= 4

// Each level makes one of the machine's time scales shorter, or its tick longer.
data Trial {
  thin_wall: Level,
  pull: Level,
  resistance: Level,
  cooling: Level,
  long_tick: Level,
  // These both move the ring upward, each for one tick.
  push: Level,
  voltage: Level,
}

fn Trial.design(self) -> Design {
  var design = small_design(1e-3)
  for edit segment in design.wall { segment.thickness = F64(0.01).ldexp(-@thin_wall) }
  for edit coil in design.coils[..2] { coil.start_current = 1500.0 * F64(@pull - 1) }
  for edit coil in design.coils[2..] {
    coil.resistance = F64(0.02).ldexp(2 * @resistance)
    coil.thermal.heat_capacity = F64(1.0).ldexp(-2 * @cooling)
    coil.thermal.trip_temperature = F64.infinity()
  }

  design
}

fn Trial.scenario(self) -> Scenario {
  push = Disturbance { first_tick: 0, ticks: 1, force: 100.0 * F64(@push), extra_current: 0.0 }
  Scenario { ..calm(4, F64(1.25e-4).ldexp(@long_tick)), disturbances: [push] }
}

fn Trial.run(self, machine: Machine, steps_per_tick: Int) -> Report {
  run(machine, Scenario { ..@scenario(), steps_per_tick }, (tick, _, edit voltages) => {
    voltages[2] = if tick == 1 { 10.0 * F64(@voltage) } else { 0.0 }
  })
}

// Expects a quantity to differ by at most a share of its largest size, apart from rounding, while
// the ring is in the middle half of its travel. Beyond that it may run away in a moment.
fn expect_alike(found: Report, fine: Report, share: F64, quantity: fn(Sample) -> F64) {
  count = fine.samples.find_where(sample => sample.height.abs() > 0.15) else fine.samples.size
  largest = fine.samples.map(sample => quantity(sample).abs()).max() else 0.0
  for n in 0..count {
    expect quantity(found.samples[n]).is_near(quantity(fine.samples[n]), share * largest + 1e-8)
  }
}

test "asking for one step gives the motion, the heat and the end that a thousand give" (
  trial: Trial,
) {
  machine = Machine(trial.design())
  (found, fine) = (trial.run(machine, 1), trial.run(machine, 1000))
  ends = [found, fine].map(report => last_sample(report).time)
  expect found.contact == fine.contact and is_within(ends[0], ends[1], 0.02)
  expect_alike(found, fine, 0.002, sample => sample.height)
  expect_alike(found, fine, 0.01, sample => sample.coils[2].current)

  // A step spreads its heat evenly. If it's a tenth of the cooling time, and the current rises from
  // nothing, that leaves 2.5% too little.
  expect_alike(found, fine, 0.03, sample => sample.coils[2].peak_temperature - 20.0)
}

type Few = Int where 1 <= it <= 40

test "asking for a report's count, or for fewer, repeats it exactly" (trial: Trial, asked: Few) {
  machine = Machine(trial.design())
  report = trial.run(machine, 1)
  expect trial.run(machine, report.steps_per_tick) == report
  other = trial.run(machine, asked)
  expect other.steps_per_tick == max(asked, report.steps_per_tick)
  expect other == report or asked > report.steps_per_tick
}

test "the count doesn't depend on the controller, the seed, the delay or the run's length" (
  trial: Trial,
  seed: u64,
  delay_ticks: Level,
  ticks: Level,
  voltage: i8,
) {
  machine = Machine(trial.design())
  scenario = Scenario { ..trial.scenario(), seed, delay_ticks, ticks }
  report = run(machine, scenario, (_, _, edit voltages) => voltages.fill(F64(voltage)))
  expect report.steps_per_tick == trial.run(machine, 1).steps_per_tick
}
