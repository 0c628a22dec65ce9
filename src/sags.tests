type Place = Int where 0 <= it <= 3
type Ticks = Int where 0 <= it <= 12

test "each tick gets the smallest share of the sags that cover a supply" (
  drawn: List<(Place, Ticks, Ticks, Ticks)>,
) {
  leads = each<List<Size>>([0, 1, 2, 3], [0, 3, 2, 3], [1, 1, 1, 1])
  sags = drawn.map(((coil, first_tick, ticks, twelfths)) => {
    Sag { coil, first_tick, ticks, share: F64(twelfths) / 12.0 }
  })

  for lead in 0..4 {
    var queue = SagQueue(sags, leads, lead)
    for tick in 0..25 {
      covering = drawn.filter(row => leads[row.0] == lead and row.1 <= tick < row.1 + row.2)
      expect queue.share(tick) == F64(covering.map(row => row.3).min() else 12) / 12.0
    }
  }
}

test "a sag may last forever, or never begin" {
  endless = Sag { coil: 0, first_tick: 1, ticks: Int.max_value(), share: 0.5 }
  var queue =
    SagQueue([Sag { ..endless, first_tick: Int.max_value(), share: 0.0 }, endless], [0], 0)
  expect queue.share(0) == 1.0 and queue.share(1 << 50) == 0.5
}

// A test's steps are limited, so this fails if a tick's work grows with the list.
test "a long list is gone through quickly, however its sags overlap" {
  count = 100_000
  (length, is_deepening) = (each(1, 1000, 1 << 60), each(true, false))
  sags = List.filled_by(count, i => {
    share = F64(if is_deepening { count - i } else { i }) / F64(count)
    Sag { coil: 0, first_tick: i, ticks: length, share }
  })

  var queue = SagQueue(sags, [0], 0)
  for tick in 0..count {
    deepest = if is_deepening { tick } else { max(tick - length + 1, 0) }
    expect queue.share(tick) == sags[deepest].share
  }
}
