// Simulates a plasma ring that drifts up or down among coils and conducting walls, for a C program
// that wants to try its controller.

import ./src/limits { LimitReached, limits_reached }
import ./src/problem { Problem }
import ./src/scenario { Scenario }
import ./src/simulation { Machine, Sample, Simulation }
import ./src/wall { Contact }

// What happened in a run.
pub data Report {
  // Where the ring touched the wall, at the last sample. There's none if it was held to the end.
  contact: Contact?,
  // Each limit that a coil reached before the run ended, earliest first. If the ring was lost and
  // this is empty, the supplies gave all that they were asked for.
  limits: List<LimitReached>,
  // Sample n is the machine after n ticks, so sample 0 is the start. A contact cuts the last tick
  // short, at the end of the step in which it happened.
  samples: List<Sample>,
}

// Runs a scenario until its last tick, or until the ring touches the wall.
//
// `controller` is called at the start of each tick from `delay_ticks` on. It gets the tick's
// number, the sensors' readings from `delay_ticks` earlier, and a voltage for each coil, which it
// may change. Those hold what it last asked for, which at first is each coil's start voltage.
export fn run(
  machine: Machine,
  scenario: Scenario,
  controller: fn(Int, [F64], edit [F64]),
) -> Report fails Problem {
  scenario.check()
  var simulation = Simulation(machine, scenario)
  var samples: List<Sample> = [simulation.first_sample(machine)]
  var requests = machine.coils.map(coil => coil.start_voltage())
  var contact: Contact? = none
  for tick in 0..scenario.ticks {
    if tick >= scenario.delay_ticks {
      controller(tick, samples[tick - scenario.delay_ticks].readings, edit requests)
    }

    sample = simulation.advance(machine, scenario, tick, samples[tick], requests)
    contact = machine.travel.contact(sample.height)
    samples.push(sample)
    if contact is not none { break }
  }

  Report { contact, limits: limits_reached(samples), samples }
}

// Says what's wrong, in a sentence.
export fn explain(problem: Problem) -> Text { "{problem}" }
