// Coils of any shape in whole machines, beside their true fields.

import math { pi }
import /plasma { Report, run }
import ./closeness { is_within }
import ./coil { Coil }
import ./design { Design }
import ./disturbances { Disturbance }
import ./machine { Machine }
import ./points { Point }
import ./ring { Ring }
import ./runs { calm }
import ./scenario { Scenario }
import ./sensors { Probe, Quantity, Sensor }
import ./small_machine { limiters_at, shaping_coil, small_design }
import ./true_field { true_field, true_inductance }
import ./wiring { CoilString }

type Level = Int where 0 <= it <= 8

// Its longer side is from 30 mm to 3 m, and it's from 100 times as tall as wide to 100 times as
// wide as tall. Its bore's radius is from a thousandth of its width to a thousand times that width.
data Shape { size: Level, flatness: Level, bore: Level }

// Goes from `first` to `last` in equal ratios.
fn graded(level: Level, first: F64, last: F64) -> F64 {
  first * (last / first).pow(F64(level) / 8.0)
}

fn Shape.coil(self) -> Coil {
  (longer, aspect) = (graded(@size, 0.03, 3.0), graded(@flatness, 0.01, 100.0))
  (width, height) = (longer * min(aspect, 1.0), longer / max(aspect, 1.0))
  center = Point { r: width * (0.5 + graded(@bore, 1e-3, 1e3)), z: 0.0 }
  Coil { ..shaping_coil(0.0, 1.0), center, width, height, turns: 400.0 }
}

// A machine whose ring has no current, and is far above the coils, between two limiters.
fn far_from_ring(coils: [Coil], quantities: [Quantity]) -> Design {
  design = small_design(100.0)
  wall = limiters_at([99.0, 101.0])
  sensors = quantities.map(measures => Sensor { measures, noise: 0.0 })
  Design { ring: Ring { ..design.ring, current: 0.0 }, coils, wall, sensors }
}

fn with_ten_volts(design: Design, scenario: Scenario = calm(1, 1e-3)) -> Report {
  run(Machine(design), scenario, (_, _, edit voltages) => { voltages[0] = 10.0 })
}

// Two probes and a flux loop.
fn sensors_at(at: Point) -> List<Quantity> {
  [:field(Probe { at, angle: 0.0 }), :field(Probe { at, angle: pi / 2.0 }), :flux(at)]
}

fn expect_true_readings(coil: Coil, at: Point) {
  found = with_ten_volts(far_from_ring([coil], sensors_at(at))).samples[0].readings
  field = true_field(coil, at)
  expect (found[0] - field.outward).hypot(found[1] - field.upward)
    <= 0.02 * field.outward.hypot(field.upward)
  expect is_within(found[2], field.flux, 0.02)
}

test "sensors read any coil's true field, all around it and from 1 mm away" (
  shape: Shape,
  place: i8,
  distance: Level,
) {
  (coil, gap, share) = (shape.coil(), graded(distance, 1e-3, 1.0), F64(place) / 128.0)

  // The sensors are on a rectangle that's this much larger on every side.
  (across, up) = each((1.0, share), (-1.0, share), (share, 1.0), (share, -1.0))
  r = coil.center.r + across * (coil.width / 2.0 + gap)
  if r > 0.0 {
    expect_true_readings(coil, Point { r, z: up * (coil.height / 2.0 + gap) })
  }
}

test "a probe reads the faint field beside a very long solenoid" {
  (r, width) = each((0.0151, 0.03), (0.005, 1e-4))
  coil = Coil { ..shaping_coil(0.0, 1.0), center: Point { r, z: 0.0 }, width, height: 5.0 }
  expect_true_readings(coil, Point { r: r + width / 2.0 + each(1e-3, 0.02), z: each(0.0, 0.37) })
}

test "any coil's current rises as its true inductance allows" (shape: Shape) {
  coil = Coil { ..shape.coil(), start_current: 0.0 }
  current = with_ten_volts(far_from_ring([coil], [])).samples[1].coils[0].current
  expect is_within(10.0 * 1e-3 / current, true_inductance(coil), 0.02)
}

type Count = Int where 1 <= it <= 3

// The same machine, with coil 0 as a string of equal pieces.
fn in_pieces(whole: Design, columns: Count, rows: Count) -> Design {
  (coil, count) = (whole.coils[0], columns * rows)
  (width, height) = (coil.width / F64(columns), coil.height / F64(rows))
  pieces = List.filled_by(count, k => {
    r = coil.center.r + (F64(k % columns) + 0.5) * width - coil.width / 2.0
    z = coil.center.z + (F64(k / columns) + 0.5) * height - coil.height / 2.0
    Coil { ..coil, center: Point { r, z }, width, height, turns: coil.turns / F64(count) }
  })

  string = CoilString { coils: List.filled_by(count, k => k) }
  Design { ..whole, coils: pieces, strings: if count > 1 { [string] } else { [] } }
}

test "a coil has the same current and readings, and moves the ring alike, as a string of its pieces" (
  width: Level,
  height: Level,
  bore: Level,
  columns: Count,
  rows: Count,
) {
  // It's anywhere from the axis to 30 mm from the wall, and a drop in the ring's current acts on
  // it.
  var coil = shaping_coil(0.3, 0.0)
  (coil.width, coil.height) = (graded(width, 0.03, 0.6), graded(height, 0.03, 3.0))
  coil.center.r = graded(bore, 0.005, 0.62 - coil.width) + coil.width / 2.0
  at = Point { r: coil.center.r + coil.width / 2.0 + 0.005, z: 0.31 }
  sensors = sensors_at(at).map(measures => Sensor { measures, noise: 0.0 })
  whole = Design { ..small_design(), coils: [coil], sensors }
  drop = Disturbance { first_tick: 1, ticks: 1, force: 0.0, extra_current: -3e4 }
  scenario = Scenario { ..calm(2, 1e-3), disturbances: [drop] }
  expected = with_ten_volts(in_pieces(whole, columns, rows), scenario)
  for n, sample in with_ten_volts(whole, scenario).samples {
    other = expected.samples[n]
    expect is_within(sample.coils[0].current, other.coils[0].current, 0.02)
    expect sample.height.is_near(other.height, 0.02 * other.height.abs() + 1e-9)
    for i, reading in sample.readings {
      expect reading.is_near(other.readings[i], 0.02 * other.readings[i].abs() + 1e-6)
    }
  }
}
