// What the controller itself is handed in a run. A claim can't name a callback's calls, so this
// gives the real `run` a controller that announces each one. `run` can't tell that from any other.

import ./plasma { Report, run }
import ./src/machine { Machine }
import ./src/problem { Problem }
import ./src/rules { shows_leads_requests, shows_requests }
import ./src/scenario { Scenario }

pub fn watched_run(
  machine: Machine,
  scenario: Scenario,
  controller: fn(Int, [F64], edit [F64]),
) -> Report fails Problem {
  spec delay = scenario.delay_ticks

  // **Delay.** It's called once in each tick from the delay on, in order, with the readings that
  // are exactly that old.
  claim before asked(tick: now) { now >= delay and asked.calls.size == max(now - delay, 0) }
  claim if succeeds { asked.calls.size == max(result.samples.size - 1 - delay, 0) }
  claim if succeeds {
    every asked(tick: now, readings: seen) returned _ {
      0 <= now - delay < result.samples.size
        and identical(seen, result.samples[now - delay].readings)
    }
  }

  // The voltages that it's handed are the last tick's requests, so they tell it nothing of the
  // machine. The ones that it leaves at the leads' places are this tick's.
  claim if succeeds {
    every asked(tick: now, voltages: offered) returned _ {
      0 <= now < result.samples.size and shows_requests(result.samples[now], offered)
    }
  }

  claim if succeeds {
    every answered(tick: now, voltages: wanted) returned _ {
      0 <= now + 1 < result.samples.size
        and shows_leads_requests(machine, result.samples[now + 1], wanted)
    }
  }

  run(machine, scenario, (tick, readings, edit voltages) => {
    asked(tick, readings, voltages)
    controller(tick, readings, edit voltages)
    answered(tick, voltages)
  })
}

fn asked(tick: Int, readings: [F64], voltages: [F64]) { _ = (tick, readings, voltages) }
fn answered(tick: Int, voltages: [F64]) { _ = (tick, voltages) }
