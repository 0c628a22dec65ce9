import ./closeness { is_within }
import ./magnetics { Winding, inductance }
import ./points { Point }

test "two equal circuits have a slow mode together and a fast one opposed" {
  modes = find_modes([[3.0], [1.0, 3.0]], [8.0, 8.0]).modes.sorted_by(mode => mode.decay_rate)
  expect is_within(modes[0].decay_rate, 2.0, 1e-14) and is_within(modes[1].decay_rate, 4.0, 1e-14)
  expect is_within(modes[0].currents[0], modes[0].currents[1], 1e-14)
  expect is_within(modes[1].currents[0], -modes[1].currents[1], 1e-14)
}

test "a circuit that repeats an earlier one is found" {
  inductances: List<List<F64>> = [[3.0], [1.0, 3.0], [3.0, 1.0, 3.0]]
  expect find_repeat(inductances) == 2 and find_repeat(inductances[..2]) is none
}

test "no circuits have no modes" { expect find_modes([], []).modes.is_empty() }

type Turns = Int where 1 <= it <= 500
type Stack = List<(Turns, u16)> where it.size <= 20

test "modes share no inductance or resistance, even with superconductors" (stack: Stack) {
  resistances = stack.map(((_, microohms)) => 1e-6 * F64(microohms))
  coils = List.filled_by(stack.size, k => {
    Winding.block(Point { r: 1.0, z: 0.1 * F64(k) }, 0.05, 0.05, F64(stack[k].0))
  })

  rows = List.filled_by(coils.size, k => coils[..k + 1].map(other => inductance(coils[k], other)))
  Basis { modes, inductances: used } = find_modes(rows, resistances)
  fastest = modes.map(mode => mode.decay_rate).max() else 0.0
  expect modes.size == stack.size and used == rows
  for i, a in modes {
    for j, b in modes {
      var henries = 0.0, ohms = 0.0
      for m in 0..coils.size {
        ohms += a.currents[m] * resistances[m] * b.currents[m]
        for n in 0..coils.size {
          henries += a.currents[m] * rows[max(m, n)][min(m, n)] * b.currents[n]
        }
      }

      expect henries.is_near(if i == j { 1.0 } else { 0.0 }, 1e-11)
      expect ohms.is_near(if i == j { a.decay_rate } else { 0.0 }, 1e-11 * fastest)
    }
  }
}

test "a circuit whose inductances are too rough to tell it apart gets more, and no other does" {
  (mutual, added) = each((1.0, 1e-4), (1.01, 0.0402))
  basis = find_modes([[1.0], [mutual, 1.0], [0.5, 0.5, 1.0]], [1.0, 1.0, 1.0])
  rows = basis.inductances
  expect basis.modes.all(mode => 0.0 < mode.decay_rate < 1e5)
  expect rows[0][0] == 1.0 and rows[1][1].is_near(1.0 + added, 1e-12) and rows[2][2] == 1.0
}
