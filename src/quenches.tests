// Whole runs whose disturbances may take all of the ring's current.

import /plasma { Report, run }
import ./disturbances { Disturbance }
import ./sags { Sag }
import ./scenario { Scenario }
import ./simulation { Machine }
import ./small_machine { small_design }

const brief = Scenario {
  tick_seconds: 1e-4,
  ticks: 8,
  steps_per_tick: 1,
  delay_ticks: 0,
  seed: 0,
  disturbances: [],
}

// Currents are in thirds of the usual ring's.
type Thirds = Int where -4 <= it <= 4
type Few = Int where 0 <= it <= 8
type Changes = List<(Few, Few, Thirds)> where it.size <= 5

// The coils have no current, so the ring is held unless it's thrown at the wall.
fn calm_machine(current: F64) -> Machine {
  var design = small_design()
  design.ring.current = current
  for edit coil in design.coils { coil.start_current = 0.0 }
  Machine(design)
}

test "a run fails in the first tick that leaves the ring none of its current, if it gets that far" (
  designed: Thirds,
  changes: Changes,
  ticks: Few,
  delay_ticks: Few,
  thrown: Few?,
) {
  var disturbances = changes.map(((first_tick, length, thirds)) => {
    Disturbance { first_tick, ticks: length, force: 0.0, extra_current: 1e5 * F64(thirds) }
  })

  if thrown is some(first_tick) {
    disturbances.push(Disturbance { first_tick, ticks: 1, force: 1e12, extra_current: 0.0 })
  }

  reached = min(ticks, (thrown else ticks) + 1)
  gone = List.filled_by(reached, tick => tick).first_where(tick => {
    left = designed + changes.filter(it => it.0 <= tick < it.0 + it.1).sum(it => it.2)
    designed != 0 and left * designed <= 0
  })

  var calls = 0
  scenario = Scenario { ..brief, ticks, delay_ticks, disturbances }
  report = run(calm_machine(1e5 * F64(designed)), scenario, (_, _, edit _) => {
    calls += 1
  }) catch problem {
    expect gone is some(tick)
      and problem == :ring_current_gone(tick)
      and calls == max(tick - delay_ticks, 0)
    return
  }

  expect gone is none and report.samples.size == reached + 1
}

test "the refusals before a run come first, even if its first tick takes all of the current" {
  quench = Disturbance { first_tick: 0, ticks: 1, force: 0.0, extra_current: each(-3e5, -6e5) }
  (machine, scenario) = (calm_machine(3e5), Scenario { ..brief, disturbances: [quench] })
  bad = Sag { coil: 9, first_tick: 0, ticks: 1, share: 0.5 }
  expect left_alone(machine, scenario) fails :ring_current_gone(0)
  expect left_alone(machine, Scenario { ..scenario, sags: [bad] }) fails :bad_sag(0)
  expect left_alone(machine, Scenario { ..scenario, tick_seconds: 100.0 }) fails :too_few_steps(_)
}

fn left_alone(machine: Machine, scenario: Scenario) -> Report {
  run(machine, scenario, (_, _, edit _) => {})
}
