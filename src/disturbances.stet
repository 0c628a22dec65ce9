// What upsets the ring during a run.

import ./plant { Upset }

// Something that acts on the ring for a while. Any that overlap add up, and they can be in any
// order.
pub data Disturbance {
  first_tick: Int,
  // How many ticks it lasts. It may outlast the run.
  ticks: Int,
  // Upward, in newtons.
  force: F64,
  // Added to the ring's current, in amperes.
  extra_current: F64,
}

pub fn Disturbance.is_valid(self) -> Bool {
  @first_tick >= 0 and @ticks >= 0 and @force.is_finite() and @extra_current.is_finite()
}

// A recorded waveform has a disturbance for every tick, so a tick only looks at those that have
// begun and haven't ended. `waiting` has the next to begin at its end.
pub type Schedule { waiting: List<Disturbance>, active: List<Disturbance> = [] }

pub fn Schedule.new(disturbances: [Disturbance]) -> Schedule {
  Schedule { waiting: disturbances.sorted_by(disturbance => disturbance.first_tick).reversed() }
}

// The sum of the disturbances in a tick. Ask for the ticks in order.
pub fn Schedule.upset(edit self, tick: Size) -> Upset {
  while @waiting.last() is some(next) and next.first_tick <= tick {
    @active.push(next)
    _ = @waiting.pop()
  }

  @active.retain(disturbance => tick - disturbance.first_tick < disturbance.ticks)
  var upset = Upset {}
  for disturbance in @active {
    upset.force += disturbance.force
    upset.extra_current += disturbance.extra_current
  }

  upset
}
