// Sets whole runs under a controller beside the plain model's.

import math { tau }
import /plasma { Report, run }
import ./design { Design }
import ./disturbances { Disturbance }
import ./machine { Machine }
import ./plain_run { PlainReport, plain_run }
import ./points { Point }
import ./sags { Sag }
import ./scenario { Scenario }
import ./small_machine { small_design }
import ./supply { Supply }
import ./wall { WallSegment }
import ./wiring { CoilString }

// A controller that gives coils 2 and 3 opposite voltages, for the ring's height and for its speed.
data Gains { per_meter: F64, per_speed: F64 }

fn Gains.requests(self, heights: [F64], tick_seconds: F64) -> List<F64> {
  (height, last) = (heights[heights.size - 1], heights[max(heights.size - 2, 0)])
  voltage = @per_meter * height + @per_speed * (height - last) / tick_seconds
  [0.0, 0.0, -voltage, voltage]
}

fn Gains.run(self, design: Design, scenario: Scenario) -> Report {
  var heights = List<F64>()
  run(Machine(design), scenario, (_, readings, edit voltages) => {
    heights.push(readings[0])
    for i, request in @requests(heights, scenario.tick_seconds) { voltages[i] = request }
  })
}

fn Gains.run_plainly(self, design: Design, scenario: Scenario) -> PlainReport {
  plain_run(design, scenario, heights => @requests(heights, scenario.tick_seconds))
}

// Expects the same end in the same tick, and the same samples until then.
fn expect_agreement(found: Report, plain: PlainReport) {
  expect (found.contact is none) == plain.is_held
  expect found.samples.size == plain.samples.size + if plain.is_held { 0 } else { 1 }
  for n, sample in plain.samples {
    expect found.samples[n].height.is_near(sample.height, 2e-5)
    for i, expected in sample.coils {
      coil = found.samples[n].coils[i]
      expect coil.output.voltage.is_near(expected.voltage, 0.05)
      expect coil.current.is_near(expected.current, 0.5)
      expect coil.temperature.is_near(expected.temperature, 0.02)
      expect coil.is_tripped == expected.is_tripped
    }
  }
}

const gentle = Gains { per_meter: 3000.0, per_speed: 6.0 }

const pushed = Scenario {
  tick_seconds: 2e-4,
  ticks: 250,
  steps_per_tick: 4,
  delay_ticks: 1,
  seed: 0,
  disturbances: [
    Disturbance { first_tick: 10, ticks: 1000, force: 2e3, extra_current: 0.0 },
    Disturbance { first_tick: 25, ticks: 30, force: -500.0, extra_current: -3e4 },
  ],
}

type Flaw = nothing | long_delay | weak_supplies | slow_supplies | low_current | light_coils

test "a run is held or lost as the plain model's is, with the same motion, heat and trips" {
  flaw = each(Flaw.all)
  var design = small_design(5e-3), scenario = pushed
  for edit coil in design.coils[2..] {
    match flaw {
      :nothing => {}
      :long_delay => scenario.delay_ticks = 25
      :weak_supplies => (coil.supply.min_voltage, coil.supply.max_voltage) = (-10.0, 15.0)
      :slow_supplies => coil.supply.slew_rate = 1e3
      :low_current => coil.supply.current_limit = 1e3
      :light_coils => (coil.thermal.heat_capacity, coil.thermal.cooling) = (3.0, 50.0)
    }
  }

  report = gentle.run(design, scenario)
  expect (report.contact is none) == (flaw == :nothing)
  expect_agreement(report, gentle.run_plainly(design, scenario))
}

test "a pair in anti-series is held or lost as the plain model's is" {
  (flaw, lead) = (each(Flaw.all), each(2, 3))
  var design = small_design(5e-3), scenario = pushed
  design.strings = [CoilString { coils: [lead, 5 - lead] }]
  design.coils[5 - lead].turns = -4.0

  // Each coil gets about half of the voltage, so the supply and the gains are twice a lone coil's.
  edit supply = design.coils[lead].supply
  (supply.min_voltage, supply.max_voltage, supply.slew_rate) = (-200.0, 200.0, 8e5)
  match flaw {
    :nothing => {}
    :long_delay => scenario.delay_ticks = 25
    :weak_supplies => (supply.min_voltage, supply.max_voltage) = (-20.0, 30.0)
    :slow_supplies => supply.slew_rate = 2e3
    :low_current => supply.current_limit = 1e3
    :light_coils => design.coils[3].thermal.heat_capacity = 3.0
  }

  doubled = Gains { per_meter: 6000.0, per_speed: 12.0 }
  report = doubled.run(design, scenario)
  expect (report.contact is none) == (flaw == :nothing)
  expect_agreement(report, doubled.run_plainly(design, scenario))
}

type Place = Int where 0 <= it <= 3

test "any strings of any windings give the plain model's run" (
  swaps: [Place; 3],
  is_reversed: [Bool; 4],
  amperes: i8,
  sizes: Place,
) {
  var design = small_design(1e-3), order = [0, 1, 2, 3]
  for i, other in swaps { order.swap(i, other) }
  for i, edit coil in design.coils {
    if is_reversed[i] { coil.turns *= -1.0 }
    (coil.start_current, coil.resistance) = (3.0 * F64(amperes), 0.01 * F64(i))
    coil.thermal.heat_capacity = 10.0
  }

  // There are two pairs, or else one string of two, three or four.
  design.strings = [CoilString { coils: order[..max(sizes + 1, 2)] }]
  if sizes == 0 { design.strings.push(CoilString { coils: order[2..] }) }
  scenario = Scenario { ..pushed, ticks: 30, disturbances: [pushed.disturbances[1]] }
  expect_agreement(gentle.run(design, scenario), gentle.run_plainly(design, scenario))
}

// A machine with nothing alike above and below. Its ring can go 0.2 m up from `start`, and
// 0.4 m down.
fn lopsided_design(start: F64) -> Design {
  var design = small_design(start)
  middle = start - 0.1
  for i, edit segment in design.wall {
    (segment.from.z, segment.to.z) = (segment.from.z + middle, segment.to.z + middle)
    segment.thickness = 0.006 + 0.001 * F64(i)
  }

  design.wall[8].resistivity = 0.0
  for edit coil in design.coils { coil.center.z += middle }
  (design.coils[0].start_current, design.coils[2].start_current) = (2e3, -500.0)
  (design.coils[3].turns, design.coils[3].resistance) = (6.5, 0.03)
  design.coils[3].thermal.heat_capacity = 500.0
  design
}

test "a lopsided machine gives the plain model's run, all the way to either end" {
  design = lopsided_design(each(2.0, -2.0))
  (force, segment) = each((1e4, 0), (-1e4, 5))
  push = Disturbance { first_tick: 10, ticks: 1000, force, extra_current: 0.0 }
  scenario = Scenario { ..pushed, steps_per_tick: 8, delay_ticks: 20, disturbances: [push] }
  report = gentle.run(design, scenario)
  expect report.contact?.segment == segment
  expect_agreement(report, gentle.run_plainly(design, scenario))
}

type Few = Int where 0 <= it <= 12
type Upsets = List<(Few, Few, i8, i8)> where it.size <= 4

test "any mix of delay, upsets and windings gives the plain model's run" (
  start: i8,
  delay_ticks: Few,
  upsets: Upsets,
  is_reversed: [Bool; 3],
) {
  var design = small_design(1e-4 * F64(start))
  if is_reversed[0] { design.ring.current *= -1.0 }
  if is_reversed[1] { design.coils[0].turns *= -1.0 }
  if is_reversed[2] { design.coils[2].turns *= -1.0 }
  for edit coil in design.coils[..2] { coil.start_current = 500.0 }
  disturbances = upsets.map(((first_tick, ticks, force, extra)) => {
    Disturbance { first_tick, ticks, force: 5.0 * F64(force), extra_current: 100.0 * F64(extra) }
  })

  scenario = Scenario { ..pushed, ticks: 16, delay_ticks, disturbances }
  expect_agreement(gentle.run(design, scenario), gentle.run_plainly(design, scenario))
}

test "a ring rides through a sag or is lost to it as the plain model's is" {
  (ticks, share, is_held) =
    each((200, 0.8, true), (200, 0.6, false), (1, 0.0, true), (10, 0.0, false))
  sags = [2, 3].map(coil => Sag { coil, first_tick: 10, ticks, share })
  (design, scenario) = (small_design(5e-3), Scenario { ..pushed, steps_per_tick: 8, sags })
  report = gentle.run(design, scenario)
  expect (report.contact is none) == is_held
  expect_agreement(report, gentle.run_plainly(design, scenario))
}

type Sags = List<(Place, Few, Few, Few)> where it.size <= 6

test "any sags give the plain model's run" (drawn: Sags, delay_ticks: Few, is_paired: Bool) {
  var design = small_design(0.02)
  if is_paired {
    (design.strings, design.coils[2].turns) = ([CoilString { coils: [3, 2] }], -4.0)
  }

  for edit coil in design.coils[2..] { (coil.start_current, coil.supply.slew_rate) = (500.0, 1e5) }
  design.coils[2].supply.min_voltage = -60.0
  sags = drawn.map(((coil, first_tick, ticks, twelfths)) => {
    Sag { coil, first_tick, ticks, share: F64(twelfths) / 12.0 }
  })

  scenario = Scenario { ..pushed, ticks: 20, delay_ticks, sags }
  expect_agreement(gentle.run(design, scenario), gentle.run_plainly(design, scenario))
}

// The demo's machine, with a coarser wall, a stronger pull on the ring and stronger supplies.
fn strained_design() -> Design {
  var design = small_design(1e-3)
  corners = List.filled_by(25, i => {
    angle = tau * (F64(i) - 0.5) / 24.0
    Point { r: 1.0 + 0.35 * angle.cos(), z: 0.7 * angle.sin() }
  })

  design.wall =
    List.filled_by(24, i => WallSegment { ..design.wall[0], from: corners[i], to: corners[i + 1] })
  for edit coil in design.coils[..2] { coil.start_current = 5e3 }
  for edit coil in design.coils[2..] {
    coil.center.r = 1.4
    coil.supply = Supply { min_voltage: -222.0, max_voltage: 222.0, slew_rate: F64.infinity() }
  }

  design
}

test "the largest push that's held is the plain model's, to a few newtons, at any step" {
  (force, is_held) = each((2463.0, true), (2470.0, false), (2484.0, false))
  (design, firm) = (strained_design(), Gains { per_meter: 6937.0, per_speed: 6.0 })
  push = Disturbance { first_tick: 10, ticks: 50, force, extra_current: 0.0 }
  scenario = Scenario { ..pushed, ticks: 1000, delay_ticks: 0, disturbances: [push] }
  expect firm.run_plainly(design, scenario).is_held == is_held
  for steps_per_tick in [1, 2, 4, 64] {
    expect (firm.run(design, Scenario { ..scenario, steps_per_tick }).contact is none) == is_held
  }
}
