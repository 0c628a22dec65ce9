import ./small_machine { small_design }

fn wiring_of(lists: [List<Int>], coils: [Coil]) -> Wiring {
  Wiring(coils, lists.map(named => CoilString { coils: named }))
}

test "each coil follows the first that its string names" {
  coils = small_design().coils
  expect wiring_of([], coils).leads == [0, 1, 2, 3]
  expect wiring_of([[3, 2]], coils).leads == [0, 1, 3, 3]
  expect wiring_of([[0, 1], [2, 3]], coils).leads == [0, 0, 2, 2]
}

test "the first string that makes no sense is named" {
  coils = small_design().coils
  bad = each<List<Int>>([], [2], [2, 2], [2, 3, 2], [2, 4], [4, 2], [-1, 2], [2, -1], [0, 2])
  expect wiring_of([bad], coils) fails :bad_string(0)
  expect wiring_of([bad, []], coils) fails :bad_string(0)
  expect wiring_of([[1, 0], bad], coils) fails :bad_string(1)
  expect wiring_of([[2, 3], [3, 2]], coils) fails :bad_string(1)
}

test "a bad number in a string's coil is blamed on that coil" {
  var coils = small_design().coils
  bad = each(2, 3)
  if each(true, false) {
    coils[bad].start_current = F64.nan()
  } else {
    coils[bad].resistance = F64.nan()
  }

  expect wiring_of([[2, 3]], coils) fails :bad_coil(bad)
}

test "the start voltage holds the start current through the whole string" {
  coils = [1.0, 2.0, 4.0, 8.0].map(resistance => Coil {
    ..small_design().coils[2],
    resistance,
    start_current: -10.0,
  })

  wiring = wiring_of([[2, 3, 0]], coils)
  expect List.filled_by(4, i => wiring.start_voltage(coils, i)) == [-130.0, -20.0, -130.0, -130.0]
}
