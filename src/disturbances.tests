type Ticks = Int where 0 <= it <= 12

test "each tick gets the sum of the disturbances that cover it" (
  drawn: List<(Ticks, Ticks, i8, i8)>,
) {
  disturbances = drawn.map(((first_tick, ticks, force, extra)) => {
    Disturbance { first_tick, ticks, force: F64(force), extra_current: F64(extra) }
  })

  var schedule = Schedule(disturbances)
  for tick in 0..25 {
    covering = drawn.filter(row => row.0 <= tick < row.0 + row.1)
    upset = schedule.upset(tick)
    expect upset.force == F64(covering.sum(row => Int(row.2)))
    expect upset.extra_current == F64(covering.sum(row => Int(row.3)))
  }
}

test "a disturbance may last forever, or never begin" {
  endless = Disturbance { first_tick: 1, ticks: Int.max_value(), force: 2.0, extra_current: 0.0 }
  var schedule = Schedule([Disturbance { ..endless, first_tick: Int.max_value() }, endless])
  expect schedule.upset(0).force == 0.0 and schedule.upset(1 << 50).force == 2.0
}

// A test's steps are limited, so this fails if a tick's work grows with the list.
test "a long list is summed quickly, however its disturbances overlap" {
  count = 100_000
  (spacing, length, shrink) = (each(0, 1, 3), each(1, 2 * count, 1 << 60), each(0, 2))
  disturbances = List.filled_by(count, i => {
    ticks = max(length - shrink * i, 0)
    Disturbance { first_tick: spacing * i, ticks, force: 1.0, extra_current: 0.0 }
  })

  var schedule = Schedule(disturbances), impulse = 0.0
  for tick in 0..count { impulse += schedule.upset(tick).force }
  expect impulse == F64(disturbances.sum(it => (count - it.first_tick).clamp(0, it.ticks)))
}

test "a disturbance leaves nothing behind when it ends, however large it was" {
  lasting = Disturbance { first_tick: each(0, 1), ticks: 9, force: 0.1, extra_current: 0.3 }
  huge = Disturbance { first_tick: each(0, 1), ticks: 1, force: 1e30, extra_current: -1e30 }
  var schedule = Schedule([lasting, huge])
  upsets = List.filled_by(11, tick => schedule.upset(tick))
  expect upsets[2] == Upset { force: 0.1, extra_current: 0.3 } and upsets[10] == Upset {}
}
