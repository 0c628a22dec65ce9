// The rules that a run and its report obey, in the words that the claims use. Nothing here is
// built, and none of it should be shared with the code that it judges.

import ./machine { Machine }
import ./plant { Motion, Upset }
import ./sags { is_share_in, sags_on }
import ./sample { Sample }
import ./scenario { Scenario }
import ./wall { Travel }

// Whether these are the voltages that were requested for the tick that ends with this sample.
pub spec fn shows_requests(sample: Sample, requests: [F64]) -> Bool {
  sample.coils.size == requests.size
    and every i, state in sample.coils { identical(state.output.request, requests[i]) }
}

// Whether each coil shows the request that was made at its lead's place.
pub spec fn shows_leads_requests(machine: Machine, sample: Sample, requests: [F64]) -> Bool {
  sample.coils.size == requests.size == machine.wiring.leads.size
    and every i, lead in machine.wiring.leads {
      identical(sample.coils[i].output.request, requests[lead])
    }
}

// Whether each coil shows its lead's request, voltage, limit and current.
pub spec fn shows_whole_strings(machine: Machine, sample: Sample) -> Bool {
  sample.coils.size == machine.wiring.leads.size and every i, lead in machine.wiring.leads {
    identical(sample.coils[i].output, sample.coils[lead].output)
      and sample.coils[i].current == sample.coils[lead].current
  }
}

// Whether a lead's supply is off in the tick that starts from this sample, which it is once any
// coil that it drives has tripped.
spec fn is_supply_off(machine: Machine, sample: Sample, lead: Int) -> Bool {
  any i, state in sample.coils { machine.wiring.leads[i] == lead and state.is_tripped }
}

// What holds for each coil and each supply from one sample to the next, whatever was requested.
pub spec fn obeys_limits(machine: Machine, before: Sample, after: Sample, seconds: F64) -> Bool {
  opaque
  before.coils.size == after.coils.size == machine.coils.size and every i, coil in machine.coils {
    leads = machine.wiring.leads
    is_off = is_supply_off(machine, before, i)
    coil.obeys_trip(before.coils[i], after.coils[i])
      and if leads[i] == i {
        coil.obeys_supply(before.coils[i], after.coils[i], is_off, seconds)
      }
  }
}

// Whether each supply had the share of its range that the scenario's sags leave it in this tick.
pub spec fn obeys_sags(
  machine: Machine,
  scenario: Scenario,
  tick: Int,
  before: Sample,
  after: Sample,
) -> Bool {
  opaque
  before.coils.size == after.coils.size == machine.coils.size and every i, coil in machine.coils {
    leads = machine.wiring.leads
    is_off = is_supply_off(machine, before, i)
    (last, current) = (before.coils[i].output.voltage, before.coils[i].current)
    leads[i] != i or any share: F64 {
      is_share_in(share, sags_on(scenario.sags, leads, i), tick)
        and coil.supply.follows_share(
          share,
          after.coils[i].output,
          last,
          current,
          is_off,
          scenario.tick_seconds,
        )
    }
  }
}

// Whether the ring has been clear of the wall after every jump and every step so far.
pub spec fn has_kept_clear(travel: Travel) -> Bool {
  (every Motion.jump(motion) returned _ { travel.contact(motion.now.height) is none })
    and every Motion.step(motion) returned _ { travel.contact(motion.now.height) is none }
}

// Whether the ring has had a current of the design's sign after every jump and every step so far.
pub spec fn has_kept_current(machine: Machine) -> Bool {
  (every Motion.jump(motion) returned _ { has_current(machine, motion) })
    and every Motion.step(motion) returned _ { has_current(machine, motion) }
}

pub spec fn has_current(machine: Machine, motion: Motion) -> Bool {
  not is_gone(machine.plant.ring.current, motion.now.ring_current)
}

pub spec fn leaves_current(machine: Machine, upset: Upset) -> Bool {
  not is_gone(machine.plant.ring.current, machine.plant.ring_current(upset))
}

// A ring that was designed with no current has none to lose.
spec fn is_gone(designed: F64, current: F64) -> Bool {
  (designed > 0.0 and current <= 0.0) or (designed < 0.0 and current >= 0.0)
}
