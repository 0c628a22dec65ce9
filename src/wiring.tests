import ./small_machine { small_design }

fn wiring_of(lists: [List<Int>], coils: [Coil]) -> Wiring {
  Wiring(coils, lists.map(named => CoilString { coils: named }))
}

test "each coil follows the first that its string names" {
  coils = small_design().coils
  expect wiring_of([], coils).leads == [0, 1, 2, 3]
  expect wiring_of([[3, 2]], coils).leads == [0, 1, 3, 3]
  expect wiring_of([[0, 1], [2, 3]], coils).leads == [0, 0, 2, 2]
}

test "the start voltage holds the start current through the whole string" {
  coils = [1.0, 2.0, 4.0, 8.0].map(resistance => Coil {
    ..small_design().coils[2],
    resistance,
    start_current: -10.0,
  })

  wiring = wiring_of([[2, 3, 0]], coils)
  expect List.filled_by(4, i => wiring.start_voltage(coils, i)) == [-130.0, -20.0, -130.0, -130.0]
}
