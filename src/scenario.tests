// Scenarios that a run refuses.

import ./runs { brief, controlled, push }
import ./small_machine { small_design }

test "timing that makes no sense is refused" {
  scenario = each(
    Scenario { ..brief, ticks: -1 },
    Scenario { ..brief, delay_ticks: -1 },
    Scenario { ..brief, steps_per_tick: 0 },
    Scenario { ..brief, tick_seconds: 0.0 },
    Scenario { ..brief, tick_seconds: F64.nan() },
    Scenario { ..brief, tick_seconds: F64.infinity() },
  )

  expect controlled(small_design(), scenario) fails :bad_timing
}

test "a disturbance that makes no sense is refused" {
  bad = each(
    Disturbance { ..push, first_tick: -1 },
    Disturbance { ..push, ticks: -1 },
    Disturbance { ..push, force: F64.nan() },
    Disturbance { ..push, extra_current: F64.infinity() },
  )

  expect controlled(small_design(), Scenario {
    ..brief,
    disturbances: [push, bad],
  }) fails :bad_disturbance(1)
}

test "the first sag that makes no sense is refused, even in a run that it wouldn't touch" {
  sound = Sag { coil: 3, first_tick: 0, ticks: 0, share: 1.0 }
  bad = each(
    Sag { ..sound, coil: each(4, -1, Int.min_value()) },
    Sag { ..sound, first_tick: -1 },
    Sag { ..sound, ticks: -1 },
    Sag { ..sound, share: each(-5e-324, 1.0 + F64.epsilon(), F64.nan(), F64.infinity()) },
  )

  scenario = Scenario { ..brief, ticks: 0, sags: [sound, bad, bad] }
  expect controlled(small_design(), scenario) fails :bad_sag(1)
}
