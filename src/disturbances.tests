type Ticks = Int where 0 <= it <= 12

test "each tick gets the sum of the disturbances that cover it" (
  drawn: List<(Ticks, Ticks, i8, i8)>,
) {
  disturbances = drawn.map(((first_tick, ticks, force, extra)) => {
    Disturbance { first_tick, ticks, force: F64(force), extra_current: F64(extra) }
  })

  var schedule = Schedule(disturbances)
  for tick in 0..25 {
    covering = drawn.filter(row => row.0 <= tick < row.0 + row.1)
    upset = schedule.upset(tick)
    expect upset.force == F64(covering.sum(row => Int(row.2)))
    expect upset.extra_current == F64(covering.sum(row => Int(row.3)))
  }
}

test "a disturbance may last forever, or never begin" {
  endless = Disturbance { first_tick: 1, ticks: Int.max_value(), force: 2.0, extra_current: 0.0 }
  var schedule = Schedule([Disturbance { ..endless, first_tick: Int.max_value() }, endless])
  expect schedule.upset(0).force == 0.0 and schedule.upset(1 << 50).force == 2.0
}
