// Scenarios and controllers that the tests of whole runs share.

import /plasma { Report, run }
import ./design { Design }
import ./disturbances { Disturbance }
import ./machine { Machine }
import ./sample { Sample }
import ./scenario { Scenario }
import ./supply { Limit }

// It has no delay, disturbances or sags, and asks for one step a tick.
pub fn calm(ticks: Int, tick_seconds: F64 = 1e-4) -> Scenario {
  Scenario { tick_seconds, ticks, steps_per_tick: 1, delay_ticks: 0, seed: 0, disturbances: [] }
}

// It's long enough for the small machine to lose its ring, or for `controlled` to bring it back.
pub const brief = Scenario { ..calm(600), delay_ticks: 2, seed: 7 }

pub const push = Disturbance { first_tick: 10, ticks: 20, force: 2e3, extra_current: 0.0 }

// Runs a design under a proportional-derivative controller, which drives coils 2 and 3 oppositely.
pub fn controlled(design: Design, scenario: Scenario) -> Report {
  var last: F64? = none
  run(Machine(design), scenario, (_, readings, edit voltages) => {
    speed = (readings[0] - (last else readings[0])) / scenario.tick_seconds
    last = readings[0]
    voltages[3] = 3000.0 * readings[0] + 6.0 * speed
    voltages[2] = -voltages[3]
  })
}

pub fn uncontrolled(design: Design, scenario: Scenario) -> Report {
  run(Machine(design), scenario, (_, _, edit _) => {})
}

pub fn last_sample(report: Report) -> Sample { report.samples[report.samples.size - 1] }

// Each limit that was reached, with its coil.
pub fn causes(report: Report) -> List<(Size, Limit)> {
  report.limits.map(entry => (entry.coil, entry.limit))
}
