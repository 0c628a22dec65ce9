import ./supply { Output }

// For each of two coils, what held back its supply, and whether it has tripped.
type Row = [(Limit?, Bool); 2]

fn sample_of(row: Row) -> Sample {
  coils = row.map(((limit, is_tripped)) => {
    output = Output { request: 0.0, voltage: 0.0, limit }
    CoilState { output, current: 0.0, temperature: 0.0, peak_temperature: 0.0, is_tripped }
  })

  Sample { time: 0.0, height: 0.0, coils, readings: [] }
}

test "the limits are those that a search for each one finds, earliest first" (rows: List<Row>) {
  leads = each<List<Size>>([0, 1], [0, 0], [1, 1])
  var expected = List<LimitReached>()
  for coil in 0..2 {
    for limit in Limit.all {
      if leads[coil] != coil and limit != :overheating { continue }
      var found = List<Size>()
      for n, row in rows {
        (cause, is_tripped) = row[coil]
        if (if limit == :overheating { is_tripped } else { cause == limit }) { found.push(n) }
      }

      first_sample = found.first() else continue
      last_sample = found[found.size - 1]
      expected.push(LimitReached {
        coil,
        limit,
        first_sample,
        last_sample,
        sample_count: found.size,
      })
    }
  }

  expected.sort_by(entry => (entry.first_sample, entry.limit == :overheating))
  expect limits_reached(rows.map(sample_of), leads) == expected
}
