// A whole run on the plain model, with its own delay, supplies, sags, disturbances, heating and
// trips. Its only sensor is the ring's height, with no noise.

import math
import ./coil { Coil }
import ./design { Design }
import ./plain_model { Inputs, PlainModel }
import ./scenario { Scenario }
import ./wall { find_travel }

pub data PlainCoil { voltage: F64, current: F64, temperature: F64, is_tripped: Bool = false }
pub data PlainSample { height: F64, coils: List<PlainCoil> }
pub data PlainReport { samples: List<PlainSample>, is_held: Bool }

// `controller` is given the heights that it has been shown so far, and returns its requests.
pub fn plain_run(
  design: Design,
  scenario: Scenario,
  controller: fn([F64]) -> List<F64>,
) -> PlainReport {
  travel = find_travel(design.ring, design.wall)
  seconds = scenario.tick_seconds / F64(scenario.steps_per_tick)
  var model = PlainModel(design)
  var push = -model.pull(), extra_current = 0.0
  var requests = List.filled_by(design.coils.size, i => {
    math.sum_of(
      in_series(design, i),
      k => design.coils[k].start_current * design.coils[k].resistance,
    )
  })

  var coils = List.filled_by(requests.size, i => PlainCoil {
    voltage: requests[i],
    current: design.coils[i].start_current,
    temperature: design.coils[i].thermal.coolant_temperature,
  })

  var samples: List<PlainSample> = [PlainSample { height: model.height, coils }]
  for tick in 0..scenario.ticks {
    shown = samples[..max(tick + 1 - scenario.delay_ticks, 0)].map(sample => sample.height)
    if not shown.is_empty() { requests = controller(shown) }
    for i in 0..coils.size {
      string = in_series(design, i)
      (supply, request) = (design.coils[string[0]].supply, requests[string[0]])
      most = supply.slew_rate * scenario.tick_seconds
      is_blocked = coils[i].current.abs() >= (supply.current_limit else F64.infinity())
        and request * coils[i].current > 0.0
      wanted = if string.any(k => coils[k].is_tripped) or is_blocked { 0.0 } else { request }
      var cut = wanted
      for sag in scenario.sags {
        if string.has(sag.coil) and sag.first_tick <= tick < sag.first_tick + sag.ticks {
          cut = cut.clamp(sag.share * supply.min_voltage, sag.share * supply.max_voltage)
        }
      }

      reached = cut.clamp(coils[i].voltage - most, coils[i].voltage + most)
      coils[i].voltage = reached.clamp(supply.min_voltage, supply.max_voltage)
    }

    (force, amperes) = upset_in(scenario, tick)
    if (force, amperes) != (push, extra_current) {
      model.jolt(force - push, amperes - extra_current)
      (push, extra_current) = (force, amperes)
    }

    for _ in 0..scenario.steps_per_tick {
      step(design, edit model, edit coils, seconds)
      if model.height <= travel.floor.height or model.height >= travel.ceiling.height {
        return PlainReport { samples, is_held: false }
      }
    }

    samples.push(PlainSample { height: model.height, coils })
  }

  PlainReport { samples, is_held: true }
}

// The coils on the same supply as this one, with their lead first.
fn in_series(design: Design, coil: Int) -> List<Int> {
  string = design.strings.first_where(it => it.coils.has(coil)) else return [coil]
  string.coils
}

// The push on the ring, and the change in its current.
fn upset_in(scenario: Scenario, tick: Int) -> (F64, F64) {
  active = scenario.disturbances.filter(it => it.first_tick <= tick < it.first_tick + it.ticks)
  (math.sum_of(active, it => it.force), math.sum_of(active, it => it.extra_current))
}

// The temperatures follow the currents by Heun's method.
fn step(design: Design, edit model: PlainModel, edit coils: [PlainCoil], seconds: F64) {
  before = copy model.currents
  voltages = List.filled_by(coils.size, i => coils[i].voltage / F64(in_series(design, i).size))
  model.step(Inputs { voltages }, seconds)
  for i, coil in design.coils {
    first = warming(coil, before[i], coils[i].temperature)
    second = warming(coil, model.currents[i], coils[i].temperature + first * seconds)
    coils[i].temperature += (first + second) / 2.0 * seconds
    coils[i].current = model.currents[i]
    if coils[i].temperature >= coil.thermal.trip_temperature { coils[i].is_tripped = true }
  }
}

// In kelvins per second.
fn warming(coil: Coil, current: F64, temperature: F64) -> F64 {
  cooling = coil.thermal.cooling * (temperature - coil.thermal.coolant_temperature)
  (current * current * coil.resistance - cooling) / coil.thermal.heat_capacity
}
