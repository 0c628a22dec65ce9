// Takes a machine through one tick at a time.

import random { Rng }
import ./coil { CoilState, Load }
import ./disturbances { Schedule }
import ./machine { Machine }
import ./plant { Motion, Upset }
import ./problem { Problem }
import ./rows { are_finite }
import ./rules {
  has_current, has_kept_clear, has_kept_current, leaves_current, obeys_limits, obeys_sags,
  shows_leads_requests, shows_whole_strings,
}
import ./sags { SagQueue, is_share_in, sags_on }
import ./sample { Sample }
import ./scenario { Scenario }
import ./steps { choose_steps, steps_needed }
import ./supply { Output }

// The part of a run's state that isn't in its samples.
pub type Simulation {
  pub readonly steps_per_tick: Int,
  pub readonly motion: Motion,
  kelvins_per_watt: List<F64>,
  rng: Rng,
  schedule: Schedule,
  // For each coil's supply, its sags, and the share of its range that they left it in the last
  // tick.
  sags: List<SagQueue>,
  shares: List<F64>,
}

// Whether each supply has the scenario's sags, and hasn't gone past this tick in them.
pub spec fn Simulation.is_ready_for(self, machine: Machine, scenario: Scenario, tick: Int) -> Bool {
  @sags.size == @shares.size == machine.coils.size and every i, queue in @sags {
    identical(queue.given, sags_on(scenario.sags, machine.wiring.leads, i)) and queue.now <= tick
  }
}

pub fn Simulation.new(machine: Machine, scenario: Scenario) -> Simulation fails Problem {
  proved require every sag in scenario.sags { sag.is_valid(machine.coils.size) }

  claim if succeeds {
    result.is_ready_for(machine, scenario, 0) and has_current(machine, result.motion)
  }

  claim succeeds or fails Problem.overflow or fails Problem.too_few_steps(_)
  claim if fails Problem.too_few_steps(needed) { needed > max(scenario.steps_per_tick, 10_000) }

  var schedule = Schedule(scenario.disturbances)
  needed = steps_needed(machine.plant, machine.coils, scenario.tick_seconds, schedule.upset(0))
  steps_per_tick = choose_steps(scenario.steps_per_tick, needed else fail :overflow)
  step_seconds = scenario.tick_seconds / F64(steps_per_tick)
  var sags = List<SagQueue>()
  for i in 0..machine.coils.size { sags.push(SagQueue(scenario.sags, machine.wiring.leads, i)) }
  Simulation {
    steps_per_tick,
    motion: machine.plant.start(step_seconds),
    kelvins_per_watt: machine.coils.map(coil => coil.thermal.kelvins_per_watt(step_seconds)),
    rng: random.new(scenario.seed),
    schedule,
    sags,
    shares: List.filled(machine.coils.size, 1.0),
  }
}

pub fn Simulation.first_sample(edit self, machine: Machine) -> Sample fails Problem {
  voltages = machine.start_voltages
  @sample(machine, 0.0, List.filled_by(voltages.size, i => machine.coils[i].start(voltages[i])))
}

// The sum of a tick's disturbances. Ask for the ticks in order.
pub fn Simulation.upset(edit self, tick: Size) -> Upset { @schedule.upset(tick) }

// Whether an upset takes away all of the ring's current, or reverses it.
pub fn is_quench(machine: Machine, upset: Upset) -> Bool {
  claim result == not leaves_current(machine, upset)

  (designed, current) = (machine.plant.ring.current, machine.plant.ring_current(upset))
  designed != 0.0 and designed.sign() * current <= 0.0
}

// Runs the tick that begins with the sample `last`, and returns the one that it ends with.
pub fn Simulation.advance(
  edit self,
  machine: Machine,
  scenario: Scenario,
  tick: Size,
  upset: Upset,
  last: Sample,
  requests: [F64],
) -> Sample fails Problem {
  require last.coils.size == requests.size == machine.coils.size
  proved require @is_ready_for(machine, scenario, tick)

  claim if succeeds { @is_ready_for(machine, scenario, tick + 1) }
  claim if succeeds { obeys_sags(machine, scenario, tick, last, result) }
  claim if succeeds { obeys_limits(machine, last, result, scenario.tick_seconds) }
  claim if succeeds { shows_leads_requests(machine, result, requests) }
  claim if succeeds { shows_whole_strings(machine, result) }
  claim if succeeds { result.height.is_finite() }
  claim before Motion.step(motion) { machine.travel.contact(motion.now.height) is none }
  claim if succeeds and machine.travel.contact(result.height) is none {
    has_kept_clear(machine.travel)
  }

  claim if has_current(machine, old @motion) and leaves_current(machine, upset) {
    has_kept_current(machine) and has_current(machine, @motion)
  }

  claim succeeds or fails Problem.overflow

  for i in 0..@sags.size {
    invariant @is_ready_for(machine, scenario, tick)
    invariant every k in 0..i { is_share_in(@shares[k], @sags[k].given, tick) }

    @shares[i] = @sags[i].share(tick)
  }

  outputs = supply_outputs(machine, last.coils, requests, @shares, scenario.tick_seconds)
  var loads = last.coils.map(coil => coil.load())
  passed = @drive(machine, outputs, upset, @steps_per_tick, edit loads)
  coils = List.filled_by(machine.coils.size, i => {
    machine.coils[i].after(last.coils[i], outputs[i], loads[i])
  })

  @sample(machine, (F64(tick) + passed) * scenario.tick_seconds, coils)
}

// What each coil's supply does in the tick that starts from these states.
fn supply_outputs(
  machine: Machine,
  last: [CoilState],
  requests: [F64],
  shares: [F64],
  seconds: F64,
) -> List<Output> {
  require last.size == machine.wiring.leads.size

  leads = machine.wiring.leads
  var is_off = List.filled(last.size, false)
  for i, state in last {
    invariant every lead, off in is_off {
      off == any j in 0..i { leads[j] == lead and last[j].is_tripped }
    }

    if state.is_tripped { is_off[leads[i]] = true }
  }

  leads.map(lead => {
    (voltage, current) = (last[lead].output.voltage, last[lead].current)
    machine.coils[lead].supply.respond(
      shares[lead],
      requests[lead],
      voltage,
      current,
      is_off[lead],
      seconds,
    )
  })
}

// Takes a tick's steps, and returns the share of the tick that passed, which is less than 1 if the
// ring touched the wall before its last step.
fn Simulation.drive(
  edit self,
  machine: Machine,
  outputs: [Output],
  upset: Upset,
  steps: Int,
  edit loads: [Load],
) -> F64 {
  require loads.size == machine.coils.size

  claim before Motion.step(motion) { machine.travel.contact(motion.now.height) is none }
  claim if machine.travel.contact(@motion.now.height) is none { has_kept_clear(machine.travel) }
  claim if has_current(machine, old @motion) and leaves_current(machine, upset) {
    has_kept_current(machine) and has_current(machine, @motion)
  }

  claim every i, load in loads {
    identical(load.current, loads[machine.wiring.leads[i]].current)
  }

  // Each of a string's coils shows its whole voltage, which mustn't be applied more than once.
  leads = machine.wiring.leads
  @motion.apply(machine.plant, i => if leads[i] == i { outputs[i].voltage } else { 0.0 })
  @motion.jump(machine.plant, upset)
  for i in 0..loads.size {
    invariant every k in 0..i {
      identical(loads[k].current, @motion.coil_current(machine.plant, leads[k]))
    }

    loads[i].current = @motion.coil_current(machine.plant, leads[i])
  }

  var taken = 0
  while taken < steps and machine.travel.contact(@motion.now.height) is none {
    invariant every k, load in loads { identical(load.current, loads[leads[k]].current) }

    @motion.step(machine.plant, upset)
    taken += 1
    for i in 0..loads.size {
      invariant every k in 0..i {
        identical(loads[k].current, @motion.coil_current(machine.plant, leads[k]))
      }

      current = @motion.coil_current(machine.plant, leads[i])
      loads[i] = machine.coils[i].carry(loads[i], current, @kelvins_per_watt[i])
    }
  }

  F64(taken) / F64(steps)
}

fn Simulation.sample(edit self, machine: Machine, time: F64, take coils: List<CoilState>) -> Sample
    fails Problem {
  readings = machine.instruments.read(@motion, edit @rng)
  is_finite = time.is_finite()
    and @motion.now.height.is_finite()
    and coils.all(coil => coil.current.is_finite() and coil.temperature.is_finite())
    and are_finite(readings)

  // A NaN would never touch the wall or trip a coil, and so would pass for a ring that was held.
  if not is_finite { fail :overflow }
  Sample { time, height: @motion.now.height, coils, readings }
}
