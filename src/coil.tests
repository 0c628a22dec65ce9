import ./closeness { is_within }
import ./filaments { Filament }
import ./magnetics { inductance }

fn coil(cooling: F64) -> Coil {
  Coil {
    center: Point { r: 1.0, z: 0.0 },
    width: 0.1,
    height: 0.1,
    turns: 10.0,
    resistance: 2.0,
    start_current: 0.0,
    supply: Supply { min_voltage: -10.0, max_voltage: 10.0, slew_rate: 1.0 },
    thermal: Thermal {
      heat_capacity: 100.0,
      cooling,
      coolant_temperature: 20.0,
      trip_temperature: 80.0,
    },
  }
}

// The state after a tick of one step, with a steady current.
fn Coil.hold(self, before: CoilState, current: F64, seconds: F64) -> CoilState {
  start = Load { ..before.load(), current }
  @after(before, before.output, @carry(start, current, @thermal.kelvins_per_watt(seconds)))
}

test "an uncooled coil keeps all its heat, and trips at exactly its limit" {
  bare = coil(0.0)
  warm = bare.hold(bare.start(0.0), 10.0, 25.0)
  expect warm.temperature == 70.0 and not warm.is_tripped
  hot = bare.hold(warm, -10.0, 5.0)
  expect hot.temperature == 80.0 and hot.is_tripped
}

test "a cooled coil nears the temperature at which its heat is all taken away" {
  cooled = coil(5.0)
  warm = cooled.hold(cooled.start(0.0), 10.0, 20.0)
  expect is_within(warm.temperature, 60.0 - 40.0 * F64(-1.0).exp(), 1e-14)
  expect is_within(cooled.hold(warm, 10.0, 1e9).temperature, 60.0, 1e-14)
}

test "a coil that has cooled down is still tripped" {
  cooled = coil(5.0)
  cold = cooled.hold(cooled.hold(cooled.start(0.0), 100.0, 1.0), 0.0, 1e9)
  expect is_within(cold.temperature, 20.0, 1e-13) and cold.is_tripped
}

test "a coil's winding stands in for its evenly filled rectangle" {
  (width, height) = each((0.4, 0.05), (0.05, 0.4))
  turns = each(2.5, -7.25)
  winding = Coil { ..coil(0.0), width, height, turns }.winding()
  at = each(Point { r: 1.0, z: 0.4 }, Point { r: 1.4, z: -0.1 })
  other = Winding { filaments: [Filament { at, turns: 1.0 }] }
  var filaments = List<Filament>()
  for i in -20..20 {
    for j in -20..20 {
      (r, z) = (1.0 + width * (F64(i) + 0.5) / 40.0, height * (F64(j) + 0.5) / 40.0)
      filaments.push(Filament { at: Point { r, z }, turns: turns / 1600.0 })
    }
  }

  expect is_within(inductance(winding, other), inductance(Winding { filaments }, other), 1e-3)
}

test "a current that reverses during a step heats its coil by the mean of its square" {
  load = coil(0.0).carry(Load { current: 3.0, temperature: 0.0, peak_temperature: 0.0 }, -3.0, 1.0)
  expect load == Load { current: -3.0, temperature: 6.0, peak_temperature: 6.0 }
}
