// Sums up which limits a run reached.

import ./coil { CoilState }
import ./simulation { Sample }
import ./supply { Limit }

// A limit that one coil reached, and the samples that show it. Overheating counts from the sample
// at which the coil trips.
pub data LimitReached {
  coil: Size,
  limit: Limit,
  first_sample: Size,
  last_sample: Size,
  sample_count: Size,
}

// Lists each coil's limits once, earliest first. Ties are in the order of the coils, and then of
// Limit's cases.
pub fn limits_reached(samples: [Sample]) -> List<LimitReached> {
  var reached = List<LimitReached>()
  for n, sample in samples {
    for coil, state in sample.coils {
      for limit in Limit.all {
        if is_at(state, limit) { record(edit reached, coil, limit, n) }
      }
    }
  }

  reached
}

fn is_at(state: CoilState, limit: Limit) -> Bool {
  if limit is :overheating { state.is_tripped } else { state.output.limit == limit }
}

fn record(edit reached: List<LimitReached>, coil: Size, limit: Limit, sample: Size) {
  if edit reached.first_where(entry => entry.coil == coil and entry.limit == limit) is some(entry) {
    entry.last_sample = sample
    entry.sample_count += 1
  } else {
    reached.push(LimitReached {
      coil,
      limit,
      first_sample: sample,
      last_sample: sample,
      sample_count: 1,
    })
  }
}
