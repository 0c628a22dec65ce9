// What weakens the supplies during a run.

// A time in which a supply has only part of its voltage. Sags can be in any order, and where
// several cover one supply, the smallest share counts.
pub data Sag {
  // The index of any coil on that supply.
  coil: Int,
  first_tick: Int,
  // How many ticks it lasts. It may outlast the run.
  ticks: Int,
  // From 0 to 1. A request is cut down to this share of the supply's lowest or highest voltage, and
  // the slew rate still applies.
  share: F64,
}

pub fn Sag.is_valid(self, coil_count: Size) -> Bool {
  0 <= @coil < coil_count and @first_tick >= 0 and @ticks >= 0 and 0.0 <= @share <= 1.0
}

// The sags of one supply. A recorded dip has one for every tick, and they may all overlap. So a
// tick only looks at those that begin in it, and at the deepest.
pub type SagQueue {
  // The last of these is the next to begin.
  waiting: List<Sag>,
  // One that has ended stays here until it's the deepest.
  begun: Heap<Sag>,
}

// `leads` has each coil's lead. A coil that follows another has no supply in use, and so no sags.
pub fn SagQueue.new(sags: [Sag], leads: [Size], lead: Size) -> SagQueue {
  var waiting = sags.filter(sag => leads[sag.coil] == lead)
  waiting.sort_with((a, b) => a.first_tick > b.first_tick)
  SagQueue { waiting, begun: Heap() }
}

// The share of its range that the supply has in a tick. Ask for the ticks in order.
pub fn SagQueue.share(edit self, tick: Size) -> F64 {
  while @waiting.last() is some(next) and next.first_tick <= tick {
    @begun.push(next, is_deeper)
    _ = @waiting.pop()
  }

  while @begun.peek() is some(deepest) {
    if tick - deepest.first_tick < deepest.ticks { return deepest.share }
    @begun.pop(is_deeper)
  }

  1.0
}

fn is_deeper(a: Sag, b: Sag) -> Bool { a.share < b.share }
