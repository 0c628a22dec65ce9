import ./closeness { is_within }

fn coil(cooling: F64) -> Coil {
  Coil {
    center: Point { r: 1.0, z: 0.0 },
    width: 0.1,
    height: 0.1,
    turns: 10.0,
    resistance: 2.0,
    start_current: 0.0,
    supply: Supply { min_voltage: -10.0, max_voltage: 10.0, slew_rate: 1.0 },
    thermal: Thermal {
      heat_capacity: 100.0,
      cooling,
      coolant_temperature: 20.0,
      trip_temperature: 80.0,
    },
  }
}

// The state after a tick of one step, with a steady current.
fn Coil.hold(self, before: CoilState, current: F64, seconds: F64) -> CoilState {
  start = Load { current, temperature: before.temperature }
  @after(before, before.output, @carry(start, current, @thermal.kelvins_per_watt(seconds)))
}

test "an uncooled coil keeps all its heat, and trips at exactly its limit" {
  bare = coil(0.0)
  warm = bare.hold(bare.start(), 10.0, 25.0)
  expect warm.temperature == 70.0 and not warm.is_tripped
  hot = bare.hold(warm, -10.0, 5.0)
  expect hot.temperature == 80.0 and hot.is_tripped
}

test "a cooled coil nears the temperature at which its heat is all taken away" {
  cooled = coil(5.0)
  warm = cooled.hold(cooled.start(), 10.0, 20.0)
  expect is_within(warm.temperature, 60.0 - 40.0 * F64(-1.0).exp(), 1e-14)
  expect is_within(cooled.hold(warm, 10.0, 1e9).temperature, 60.0, 1e-14)
}

test "a coil that has cooled down is still tripped" {
  cooled = coil(5.0)
  cold = cooled.hold(cooled.hold(cooled.start(), 100.0, 1.0), 0.0, 1e9)
  expect is_within(cold.temperature, 20.0, 1e-13) and cold.is_tripped
}
