// Whole runs whose disturbances may take all of the ring's current.

import /plasma { run }
import ./design { Design }
import ./disturbances { Disturbance }
import ./machine { Machine }
import ./runs { calm, uncontrolled }
import ./sags { Sag }
import ./scenario { Scenario }
import ./small_machine { small_design }

// Currents are in thirds of the usual ring's.
type Thirds = Int where -4 <= it <= 4
type Few = Int where 0 <= it <= 8
type Changes = List<(Few, Few, Thirds)> where it.size <= 5

// The coils have no current, so the ring is held unless it's thrown at the wall.
fn unpulled(current: F64) -> Design {
  var design = small_design()
  design.ring.current = current
  for edit coil in design.coils { coil.start_current = 0.0 }
  design
}

test "a run fails in the first tick that leaves the ring none of its current, if it gets that far" (
  designed: Thirds,
  changes: Changes,
  ticks: Few,
  delay_ticks: Few,
  thrown: Few?,
) {
  var disturbances = changes.map(((first_tick, length, thirds)) => {
    Disturbance { first_tick, ticks: length, force: 0.0, extra_current: 1e5 * F64(thirds) }
  })

  if thrown is some(first_tick) {
    disturbances.push(Disturbance { first_tick, ticks: 1, force: 1e12, extra_current: 0.0 })
  }

  reached = min(ticks, (thrown else ticks) + 1)
  gone = List.filled_by(reached, tick => tick).first_where(tick => {
    left = designed + changes.filter(it => it.0 <= tick < it.0 + it.1).sum(it => it.2)
    designed != 0 and left * designed <= 0
  })

  var calls = 0
  scenario = Scenario { ..calm(ticks), delay_ticks, disturbances }
  report = run(Machine(unpulled(1e5 * F64(designed))), scenario, (_, _, edit _) => {
    calls += 1
  }) catch problem {
    expect gone is some(tick)
      and problem == :ring_current_gone(tick)
      and calls == max(tick - delay_ticks, 0)
    return
  }

  expect gone is none and report.samples.size == reached + 1
}

test "the refusals before a run come first, even if its first tick takes all of the current" {
  quench = Disturbance { first_tick: 0, ticks: 1, force: 0.0, extra_current: each(-3e5, -6e5) }
  (design, scenario) = (unpulled(3e5), Scenario { ..calm(8), disturbances: [quench] })
  bad = Sag { coil: 9, first_tick: 0, ticks: 1, share: 0.5 }
  expect uncontrolled(design, scenario) fails :ring_current_gone(0)
  expect uncontrolled(design, Scenario { ..scenario, sags: [bad] }) fails :bad_sag(0)
  expect uncontrolled(design, Scenario { ..scenario, tick_seconds: 100.0 }) fails :too_few_steps(_)
}
