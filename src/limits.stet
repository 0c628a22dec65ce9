// Sums up which limits a run reached.

import ./coil { CoilState }
import ./sample { Sample }
import ./supply { Limit }

// A limit that one coil reached, and the samples that show it. Overheating counts from the sample
// at which the coil trips. A string's supply has its limits under its lead.
pub data LimitReached {
  coil: Size,
  limit: Limit,
  first_sample: Size,
  last_sample: Size,
  sample_count: Size,
}

// Lists each coil's limits once, earliest first. Within a tick, a supply's limits hold from its
// start, and trips come at its end. Other ties are in the order of the coils. `leads` has each
// coil's lead.
pub fn limits_reached(samples: [Sample], leads: [Size]) -> List<LimitReached> {
  // Nothing is made up, nothing is left out or dated too late, and the earliest comes first.
  claim every entry in result { is_shown(samples, leads, entry) }
  claim every n, sample in samples {
    lists_coils(result, sample.coils, leads, sample.coils.size, sample.coils.size, n)
  }

  claim is_in_order(result)
  claim has_no_repeats(result)

  var reached = List<LimitReached>()
  for n, sample in samples {
    for coil, state in sample.coils {
      invariant every entry in reached {
        is_shown(samples, leads, entry) and moment(entry) <= 2 * n
      }

      // The earlier coils' supplies are done, and none of the sample's trips.
      invariant lists_coils(reached, sample.coils, leads, coil, 0, n)

      if state.output.limit is some(limit) and limit is not :overheating and leads[coil] == coil {
        record(edit reached, coil, limit, n)
      }
    }

    for coil, state in sample.coils {
      invariant every entry in reached {
        is_shown(samples, leads, entry) and moment(entry) <= 2 * n + 1
      }

      // All of the sample's supplies are done by now.
      invariant lists_coils(reached, sample.coils, leads, sample.coils.size, coil, n)

      if state.is_tripped { record(edit reached, coil, :overheating, n) }
    }
  }

  reached
}

spec fn is_shown(samples: [Sample], leads: [Size], entry: LimitReached) -> Bool {
  entry.first_sample < samples.size
    and entry.coil < samples[entry.first_sample].coils.size
    and is_at(
      samples[entry.first_sample].coils[entry.coil],
      leads.get(entry.coil) == entry.coil,
      entry.limit,
    )
}

// Whether sample n's limits are listed, from then or earlier, for so many of its supplies and so
// many of its trips.
spec fn lists_coils(
  reached: [LimitReached],
  states: [CoilState],
  leads: [Size],
  supplies: Int,
  trips: Int,
  n: Int,
) -> Bool {
  every coil, state in states {
    every limit: Limit {
      count = if limit is :overheating { trips } else { supplies }
      if coil < count and is_at(state, leads.get(coil) == coil, limit) {
        lists(reached, coil, limit, n)
      }
    }
  }
}

spec fn lists(reached: [LimitReached], coil: Int, limit: Limit, n: Int) -> Bool {
  any entry in reached {
    entry.coil == coil and entry.limit == limit and entry.first_sample <= n
  }
}

spec fn is_in_order(reached: [LimitReached]) -> Bool {
  every i in 1..reached.size { moment(reached[i - 1]) <= moment(reached[i]) }
}

// When a limit was first reached. It's even for the start of a tick, and odd for its end.
spec fn moment(entry: LimitReached) -> Int {
  2 * entry.first_sample + if entry.limit is :overheating { 1 } else { 0 }
}

spec fn has_no_repeats(reached: [LimitReached]) -> Bool {
  every i, a in reached {
    every j, b in reached {
      if a.coil == b.coil and a.limit == b.limit { i == j }
    }
  }
}

spec fn is_at(state: CoilState, is_lead: Bool, limit: Limit) -> Bool {
  if limit is :overheating { state.is_tripped } else { is_lead and state.output.limit == limit }
}

fn record(edit reached: List<LimitReached>, coil: Size, limit: Limit, sample: Size) {
  claim every other: Int {
    every kind: Limit {
      every n: Int {
        if lists(old reached, other, kind, n) { lists(reached, other, kind, n) }
      }
    }
  }

  if edit reached.first_where(entry => entry.coil == coil and entry.limit == limit) is some(entry) {
    entry.last_sample = sample
    entry.sample_count += 1
  } else {
    reached.push(LimitReached {
      coil,
      limit,
      first_sample: sample,
      last_sample: sample,
      sample_count: 1,
    })
  }
}
