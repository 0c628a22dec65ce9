// What weakens the supplies during a run.

// A time in which a supply has only part of its voltage. Sags can be in any order, and where
// several cover one supply, the smallest share counts.
pub data Sag {
  // The index of any coil on that supply.
  coil: Int,
  first_tick: Int,
  // How many ticks it lasts. It may outlast the run.
  ticks: Int,
  // From 0 to 1. A request is cut down to this share of the supply's lowest or highest voltage, and
  // the slew rate still applies.
  share: F64,
}

pub fn Sag.is_valid(self, coil_count: Size) -> Bool {
  0 <= @coil < coil_count and @first_tick >= 0 and @ticks >= 0 and 0.0 <= @share <= 1.0
}

// Those that name a lead, or a coil that follows it. `leads` has each coil's lead.
pub spec fn sags_on(sags: [Sag], leads: [Size], lead: Int) -> [Sag] {
  sags.filter(sag => leads.get(sag.coil) is some(its) and its == lead)
}

// Whether this is the smallest share of the sags that cover a tick, or 1 if none does.
pub spec fn is_share_in(share: F64, sags: [Sag], tick: Int) -> Bool {
  (share == 1.0 or any sag in sags { covers(sag, tick) and sag.share == share })
    and every sag in sags {
      if covers(sag, tick) { share <= sag.share }
    }
}

spec fn covers(sag: Sag, tick: Int) -> Bool { sag.first_tick <= tick < sag.first_tick + sag.ticks }

// The sags of one supply. A recorded dip has one for every tick, and they may all overlap. So a
// tick only looks at those that begin in it, and at the deepest.
pub type SagQueue {
  // The last of these is the next to begin.
  waiting: List<Sag>,
  // One that has ended stays here until it's the deepest.
  begun: Heap<Sag>,
  // All that it was given, and the last tick that was asked for.
  pub readonly given: ProofOnly<List<Sag>>,
  pub readonly now: ProofOnly<Int>,
}
  claim is_queue_of(@given, @waiting, @begun.items(), @now)

// Whether the two parts are in order, and have all the sags that haven't ended, and no others.
spec fn is_queue_of(given: [Sag], waiting: [Sag], begun: [Sag], now: Int) -> Bool {
  (every sag in given { 0.0 <= sag.share <= 1.0 })
    and (every sag in given {
      is_among(sag, waiting) or is_among(sag, begun) or sag.first_tick + sag.ticks <= now
    })
    and (every sag in waiting { is_among(sag, given) })
    and (every sag in begun { is_among(sag, given) and sag.first_tick <= now })
    and waiting.sorted(begins_later)
    and is_heap(begun, is_deeper)
}

spec fn is_among(sag: Sag, sags: [Sag]) -> Bool {
  any other in sags { identical(other, sag) }
}

// A coil that follows another has no supply in use, and so no sags.
pub fn SagQueue.new(sags: [Sag], leads: [Size], lead: Size) -> SagQueue {
  proved require every sag in sags { sag.is_valid(leads.size) }

  claim identical(result.given, sags_on(sags, leads, lead)) and result.now == 0

  var waiting = sags.filter(sag => leads[sag.coil] == lead)
  waiting.sort_with(begins_later)
  SagQueue {
    waiting,
    begun: Heap(),
    given: proof_only(sags_on(sags, leads, lead)),
    now: proof_only(0),
  }
}

// The share of its range that the supply has in a tick. Ask for the ticks in order.
pub fn SagQueue.share(edit self, tick: Size) -> F64 {
  proved require @now <= tick

  claim is_share_in(result, @given, tick)
  claim identical(@given, old @given) and @now == tick

  @now = proof_only(tick)
  while @waiting.last() is some(next) and next.first_tick <= tick {
    @begun.push(next, is_deeper)
    _ = @waiting.pop()
  }

  while @begun.peek() is some(deepest) {
    invariant is_queue_of(@given, @waiting, @begun.items(), tick)

    if tick - deepest.first_tick < deepest.ticks { return deepest.share }
    @begun.pop(is_deeper)
  }

  1.0
}

fn begins_later(a: Sag, b: Sag) -> Bool { a.first_tick > b.first_tick }
fn is_deeper(a: Sag, b: Sag) -> Bool { a.share < b.share }
