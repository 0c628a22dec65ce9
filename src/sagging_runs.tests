// Whole runs with any sags, beside the same runs without them.

import /plasma { Report, run }
import ./machine { Machine }
import ./runs { calm }
import ./sags { Sag }
import ./scenario { Scenario }
import ./sensors { Sensor }
import ./small_machine { small_design }
import ./wiring { CoilString }

type Place = Int where 0 <= it <= 3
type Few = Int where 0 <= it <= 16
type Drawn = List<(Place, Few, Few, Few)> where it.size <= 8

fn sags_of(drawn: Drawn) -> List<Sag> {
  drawn.map(((coil, first_tick, ticks, sixteenths)) => {
    Sag { coil, first_tick, ticks, share: F64(sixteenths) / 16.0 }
  })
}

// Coil 3 leads coil 2. Their supply moves by 40 V a tick, and can be blocked or turned off.
fn fragile_machine() -> Machine {
  var design = small_design(1e-3)
  design.strings = [CoilString { coils: [3, 2] }]
  design.coils[2].turns = -4.0
  (design.coils[2].thermal.heat_capacity, design.coils[2].thermal.cooling) = (0.005, 0.0)
  (design.coils[3].supply.min_voltage, design.coils[3].supply.current_limit) = (-60.0, 150.0)
  design.sensors = [Sensor { measures: :height, noise: 1e-4 }]
  Machine(design)
}

// Asks every supply for each voltage for four ticks, with a little that depends on the readings.
fn Machine.driven(self, volts: [i8; 5], sags: [Sag]) -> Report {
  scenario = Scenario { ..calm(20), delay_ticks: 1, seed: 3, sags: copy sags }
  run(self, scenario, (tick, readings, edit voltages) => {
    voltages.fill(F64(volts[tick / 4]) + readings[0])
  })
}

test "these runs can reach a sag, a current limit and a trip together" {
  report = fragile_machine().driven([127; 5], sags_of([(2, 0, 16, 12)]))
  expect report.limits.filter(entry => entry.coil >= 2).map(entry => entry.limit)
    == [:slew_rate, :sag, :current_limit, :overheating]
}

test "a sag gives no warning, whatever other sags there are" (volts: [i8; 5], drawn: Drawn) {
  (machine, sags) = (fragile_machine(), sags_of(drawn))
  report = machine.driven(volts, sags)
  for i, sag in sags {
    without = machine.driven(volts, sags[..i] + sags[i + 1..])
    expect report.samples[..sag.first_tick + 1] == without.samples[..sag.first_tick + 1]
    expect report.steps_per_tick == without.steps_per_tick
  }
}

test "a tick names the sag exactly when ending the sags just before it gives another voltage" (
  volts: [i8; 5],
  drawn: Drawn,
) {
  (machine, sags) = (fragile_machine(), sags_of(drawn))
  report = machine.driven(volts, sags)
  for tick in 0..20 {
    ended = sags.map(sag => Sag { ..sag, ticks: (tick - sag.first_tick).clamp(0, sag.ticks) })
    for i, usual in machine.driven(volts, ended).samples[tick + 1].coils {
      output = report.samples[tick + 1].coils[i].output
      expect output.request == usual.output.request and usual.output.limit != :sag
      expect output.limit
        == if output.voltage == usual.output.voltage { usual.output.limit } else { :sag }
    }
  }
}

test "sags make no voltage jump, and act the same in any order and on any coil of a string" (
  volts: [i8; 5],
  drawn: Drawn,
) {
  (machine, sags) = (fragile_machine(), sags_of(drawn))
  report = machine.driven(volts, sags)
  for n in 1..report.samples.size {
    for i, coil in report.samples[n].coils {
      expect coil.output.voltage.is_near(
        report.samples[n - 1].coils[i].output.voltage,
        40.0 + 1e-12,
      )
    }
  }

  renamed = sags.reversed().map(sag => Sag { ..sag, coil: [0, 1, 3, 2][sag.coil] })
  expect machine.driven(volts, renamed) == report
}
