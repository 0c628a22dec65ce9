// Simulates a plasma ring that drifts up or down among coils and conducting walls, for a C program
// that wants to try its controller.

import ./src/limits { LimitReached, limits_reached }
import ./src/machine { Machine }
import ./src/plant { Motion }
import ./src/problem { Problem }
import ./src/rules {
  has_current, has_kept_clear, has_kept_current, obeys_limits, obeys_sags, shows_requests,
  shows_whole_strings,
}
import ./src/sample { Sample }
import ./src/scenario { Scenario }
import ./src/simulation { Simulation, is_quench }
import ./src/wall { Contact }
import ./src/wiring { series_resistance }

// What happened in a run.
pub data Report {
  // Where the ring touched the wall, at the last sample. There's none if it was held to the end.
  contact: Contact?,
  // Each limit that a coil reached before the run ended, earliest first. If the ring was lost and
  // this is empty, the supplies gave all that they were asked for.
  limits: List<LimitReached>,
  // Sample n is the machine after n ticks, so sample 0 is the start. A contact cuts the last tick
  // short, at the end of the step in which it happened. If the ring jumped to the wall as that tick
  // began, the last two samples have the same time.
  samples: List<Sample>,
  // How many steps each tick got. Asking for this many gives the same report again.
  steps_per_tick: Int,
}

// Runs a scenario until its last tick, or until the ring touches the wall. It fails if it first
// reaches a tick whose disturbances take away all of the ring's current, or reverse it.
//
// `controller` is called at the start of each tick from `delay_ticks` on. It gets the tick's
// number, the sensors' readings from `delay_ticks` earlier, and a voltage for each coil, which it
// may change. Those hold what it last asked for, which at first is each coil's start voltage.
// A string's voltage is asked for at its lead's place. Its other places are handed the same, and
// what's written there has no effect.
export fn run(
  machine: Machine,
  scenario: Scenario,
  controller: fn(Int, [F64], edit [F64]),
) -> Report fails Problem uses nothing {
  spec delay = scenario.delay_ticks
  spec floor = machine.travel.floor
  spec ceiling = machine.travel.ceiling

  // **Delay.** The controller is called once in each tick from the delay on, in order, with the
  // readings that are exactly that old.
  claim before consult(tick: now) { now == delay + consult.calls.size }
  claim if succeeds {
    consult.calls.size == max(result.samples.size - 1 - delay, 0)
  }

  claim if succeeds {
    every consult(tick: now, readings: seen) returned _ {
      0 <= now - delay < result.samples.size
        and identical(seen, result.samples[now - delay].readings)
    }
  }

  // Until its first call, each supply is asked to hold its start current, through all of its coils.
  spec leads = machine.wiring.leads
  spec start_voltages = leads.map(lead => {
    machine.coils[lead].start_current * series_resistance(machine.coils, leads, lead, leads.size)
  })

  claim if succeeds {
    every n, sample in result.samples {
      if n <= delay { shows_requests(sample, start_voltages) }
    }
  }

  // The supplies start at those voltages, so the first tick's slew is measured from there.
  claim if succeeds {
    result.samples[0].coils.all(coil => identical(coil.output.voltage, coil.output.request))
  }

  // **Strings.** Each is one circuit.
  claim if succeeds {
    every sample in result.samples { shows_whole_strings(machine, sample) }
  }

  // **Supply limits**, the **Current limit** and **Trips**, for every coil in every tick.
  claim if succeeds {
    result.samples[0].coils.all(coil => not coil.is_tripped and coil.output.limit is none)
  }

  claim if succeeds {
    every n in 1..result.samples.size {
      obeys_limits(machine, result.samples[n - 1], result.samples[n], scenario.tick_seconds)
    }
  }

  // **Sags**, for every supply in every tick.
  claim if succeeds {
    every n in 1..result.samples.size {
      obeys_sags(machine, scenario, n - 1, result.samples[n - 1], result.samples[n])
    }
  }

  // A run with a bad sag never starts, and it's the first that's named.
  claim if scenario.sags.any(sag => not sag.is_valid(machine.coils.size)) {
    fails and consult.calls.size == 0
  }

  claim if fails Problem.bad_sag(named) {
    scenario.sags.find_where(sag => not sag.is_valid(machine.coils.size)) == named
  }

  // **Contact.** The ring is clear of the wall until the last sample, and only a contact ends a run
  // early.
  claim if succeeds { 1 <= result.samples.size <= scenario.ticks + 1 }
  claim if succeeds {
    every n in 0..result.samples.size - 1 {
      floor.height < result.samples[n].height < ceiling.height
    }
  }

  claim if succeeds {
    spec height = result.samples[result.samples.size - 1].height
    if result.contact is some(touched) {
      (identical(touched, ceiling) and height >= ceiling.height)
        or (identical(touched, floor) and height <= floor.height)
    } else {
      floor.height < height < ceiling.height and result.samples.size == scenario.ticks + 1
    }
  }

  // A ring that's held didn't touch the wall between its samples either.
  claim if succeeds and result.contact is none { has_kept_clear(machine.travel) }

  // No time passes once the ring has touched the wall.
  claim before Motion.step(motion) { machine.travel.contact(motion.now.height) is none }

  // **Quench.** No report shows a ring whose current has gone or reversed.
  claim if succeeds { has_kept_current(machine) }

  // A run that fails for that names one of its ticks, and the controller is only called before it.
  claim if fails Problem.ring_current_gone(named) {
    0 <= named < scenario.ticks and consult.calls.size == max(named - delay, 0)
  }

  // **Steps.** A tick gets at least the steps that were asked for, and never over 10,000 unasked.
  spec asked = scenario.steps_per_tick
  claim if succeeds { asked <= result.steps_per_tick <= max(asked, 10_000) }
  claim if succeeds {
    every Simulation.drive(steps: given) returned _ { given == result.steps_per_tick }
  }

  claim if fails Problem.too_few_steps(needed) {
    needed > max(asked, 10_000) and consult.calls.size == 0
  }

  // What `limits_reached` claims is true of this report.
  claim if succeeds {
    result.limits == limits_reached(result.samples, machine.wiring.leads)
  }

  scenario.check(machine.coils.size)
  var simulation = Simulation(machine, scenario)
  var samples: List<Sample> = [simulation.first_sample(machine)]
  var requests = copy machine.start_voltages
  for tick in 0..scenario.ticks {
    invariant samples.size == tick + 1 and consult.calls.size == max(tick - delay, 0)
    invariant simulation.is_ready_for(machine, scenario, tick)

    // The prover can find these too, but it takes minutes. A height of NaN would touch nothing.
    invariant samples[tick].height.is_finite()
    invariant every n in 0..tick { floor.height < samples[n].height < ceiling.height }
    invariant every sample in samples { shows_whole_strings(machine, sample) }
    invariant every n, sample in samples {
      if n <= delay { shows_requests(sample, start_voltages) }
    }

    invariant every n in 1..samples.size {
      obeys_limits(machine, samples[n - 1], samples[n], scenario.tick_seconds)
        and obeys_sags(machine, scenario, n - 1, samples[n - 1], samples[n])
    }

    // If the ring is clear now, it has been after every step, or that tick would have ended there.
    invariant if machine.travel.contact(samples[tick].height) is none {
      has_kept_clear(machine.travel)
    }

    invariant has_kept_current(machine) and has_current(machine, simulation.motion)

    // The requests are the last tick's, which until the controller's first call are the start's.
    invariant shows_requests(samples[tick], requests)

    invariant every i, lead in leads { identical(requests[i], requests[lead]) }

    // Without this, the proof needs a much longer search.
    invariant if tick <= delay { identical(requests, start_voltages) }

    if machine.travel.contact(samples[tick].height) is not none { break }

    // A ring with no current feels no force, and so would pass for one that was held.
    upset = simulation.upset(tick)
    if is_quench(machine, upset) { fail :ring_current_gone(tick) }
    if tick >= scenario.delay_ticks {
      consult(controller, tick, samples[tick - scenario.delay_ticks].readings, edit requests)
      machine.wiring.follow_leads(edit requests)
    }

    samples.push(simulation.advance(machine, scenario, tick, upset, samples[tick], requests))
  }

  contact = machine.travel.contact(samples[samples.size - 1].height)
  Report {
    contact,
    limits: limits_reached(samples, machine.wiring.leads),
    samples,
    steps_per_tick: simulation.steps_per_tick,
  }
}

// A claim can't name a callback's calls, so they all go through here. proved.stet shows that they
// do, and that the controller gets what this is given.
fn consult(
  controller: fn(Int, [F64], edit [F64]),
  tick: Int,
  readings: [F64],
  edit voltages: [F64],
) {
  controller(tick, readings, edit voltages)
}

// Says what's wrong, in a sentence.
export fn explain(problem: Problem) -> Text { "{problem}" }
