// Whole runs whose numbers are too large or too small to compute with.

import /plasma { run }
import ./design { Design }
import ./machine { Machine }
import ./runs { brief, push, uncontrolled }
import ./scenario { Scenario }
import ./small_machine { idle_design, small_design }

test "a run that overflows fails, and doesn't pass for one that was held" {
  var design = small_design(1e-3)
  design.ring.current = 1e300
  expect uncontrolled(design, brief) fails :overflow
}

test "a reading or a time that overflows fails the run too" {
  var loud = idle_design(), cold = idle_design()
  loud.sensors[0].noise = F64.max_value()
  expect uncontrolled(loud, brief) fails :overflow

  cold.coils = []
  for edit segment in cold.wall { segment.thickness = 0.0 }
  expect uncontrolled(cold, Scenario { ..brief, tick_seconds: 1e308, ticks: 1 }) succeeds
  expect uncontrolled(cold, Scenario { ..brief, tick_seconds: 1e308, ticks: 2 }) fails :overflow
}

// A machine with one of each part, which is quick to build, and has one number changed.
fn with_number(field: Int, x: F64) -> (Design, Scenario) {
  var d = small_design(1e-3), s = Scenario { ..brief, ticks: 5, disturbances: [push] }
  (d.coils, d.wall) = ([d.coils[2]], [d.wall[0], d.wall[5]])
  s.disturbances[0].first_tick = 1
  match field {
    0 => d.ring.center.z = x
    1 => d.ring.half_width = x
    2 => d.ring.half_height = x
    3 => d.ring.current = x
    4 => d.coils[0].center.r = x
    5 => d.coils[0].height = x
    6 => d.coils[0].turns = x
    7 => d.coils[0].resistance = x
    8 => d.coils[0].supply.slew_rate = x
    9 => d.coils[0].thermal.heat_capacity = x
    10 => d.coils[0].thermal.cooling = x
    11 => d.wall[0].to.r = x
    12 => (d.wall[0].from.z, d.wall[0].to.z) = (x, x)
    13 => d.wall[0].thickness = x
    14 => d.sensors[0].noise = x
    15 => s.tick_seconds = x
    16 => s.disturbances[0].force = x
    else => s.disturbances[0].extra_current = x
  }

  (d, s)
}

test "an extreme number is refused, or gives a run that's finite and inside the wall" {
  (design, scenario) = with_number(each(0..18), each(5e-324, 1e-150, 1e150, F64.max_value()))
  machine = Machine(design) catch _ { return }
  report = run(machine, scenario, (_, _, edit voltages) => voltages.fill(1.0)) catch :overflow {
    return
  }

  for sample in report.samples {
    expect machine.travel.floor.height <= sample.height <= machine.travel.ceiling.height
    expect sample.coils[0].current.is_finite() and sample.coils[0].temperature >= 20.0
  }
}
