// What upsets the ring during a run.

import ./plant { Upset }

// Something that acts on the ring for a while. Any that overlap add up, and they can be in any
// order.
pub data Disturbance {
  first_tick: Int,
  // How many ticks it lasts. It may outlast the run.
  ticks: Int,
  // Upward, in newtons.
  force: F64,
  // Added to the ring's current, in amperes. A run fails if these leave it none, or reverse it.
  extra_current: F64,
}

pub fn Disturbance.is_valid(self) -> Bool {
  @first_tick >= 0 and @ticks >= 0 and @force.is_finite() and @extra_current.is_finite()
}

// The first tick that it no longer covers. No run gets as far as the largest Int.
fn Disturbance.end_tick(self) -> Int { @first_tick.saturating_add(@ticks) }

// A recorded waveform has a disturbance for every tick, and they may all overlap. So a tick only
// looks at those that begin or end in it.
pub type Schedule {
  // In the order that they begin, and then their indexes in the order that they end.
  disturbances: List<Disturbance>,
  ending_order: List<Size>,
  begun: Size = 0,
  ended: Size = 0,

  // A tree with a leaf for each disturbance, in which node k is the sum of nodes 2k and 2k + 1. A
  // running total would keep the rounding of those that had ended.
  sums: List<Upset>,
}

pub fn Schedule.new(given: [Disturbance]) -> Schedule {
  disturbances = given.sorted_by(disturbance => disturbance.first_tick)
  var ending_order: List<Size> = List.filled_by(disturbances.size, i => i)
  ending_order.sort_by_int(i => disturbances[i].end_tick())
  Schedule { disturbances, ending_order, sums: List.filled(2 * max(given.size, 1), Upset {}) }
}

// The sum of the disturbances in a tick. Ask for the ticks in order.
pub fn Schedule.upset(edit self, tick: Size) -> Upset {
  while @disturbances.get(@begun) is some(next) and next.first_tick <= tick {
    @set(@begun, Upset { force: next.force, extra_current: next.extra_current })
    @begun += 1
  }

  while @ending_order.get(@ended) is some(next) and @disturbances[next].end_tick() <= tick {
    @set(next, Upset {})
    @ended += 1
  }

  @sums[1]
}

// Sets what one disturbance adds.
fn Schedule.set(edit self, index: Size, upset: Upset) {
  var node = @disturbances.size + index
  @sums[node] = upset
  while node > 1 {
    node /= 2
    (a, b) = (@sums[2 * node], @sums[2 * node + 1])
    @sums[node] = Upset {
      force: a.force + b.force,
      extra_current: a.extra_current + b.extra_current,
    }
  }
}
