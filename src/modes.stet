// Splits coupled circuits into modes, which are patterns of current that each decay by themselves.
// A step then costs a few operations for each mode, and is stable however stiff the circuits are.

import math
import ./rows { add_scaled, weighted_dot }

// `currents` has one entry for each circuit. It's scaled so that the mode has an inductance of 1,
// which makes its resistance its `decay_rate`, per second.
pub data Mode { currents: List<F64>, decay_rate: F64 }

// All the modes of some circuits.
pub type Basis {
  pub readonly modes: List<Mode>,
  // Those that the modes are exact for, which may have a little more than was given.
  inductances: List<List<F64>>,
}

// The amplitude of each mode that together give the circuits these currents.
pub fn Basis.amplitudes(self, currents: [F64]) -> List<F64> {
  fluxes = List.filled_by(currents.size, k => {
    math.dot(List.filled_by(currents.size, j => @inductances[max(j, k)][min(j, k)]), currents)
  })

  @modes.map(mode => math.dot(mode.currents, fluxes))
}

// Finds as many modes as there are circuits, no two of which share any inductance or resistance.
// Row k of `inductances` has circuit k's inductance with each of the circuits 0 to k. A circuit
// that's too like a mix of the earlier ones for their accuracy is given a little more of its own.
pub fn find_modes(take inductances: List<List<F64>>, resistances: [F64]) -> Basis {
  require inductances.size == resistances.size

  patterns = without_shared_inductance(inductances, least_leakage)
  for k, pattern in patterns { inductances[k][k] += pattern.added }
  var modes = patterns.map(it => {
    Mode { currents: it.currents, decay_rate: weighted_dot(it.currents, it.currents, resistances) }
  })

  // This is Jacobi's one-sided method. A rotation leaves the inductances as they are, and takes
  // away the resistance that two modes share. It settles in about a dozen sweeps.
  for _ in 0..200 {
    var is_settled = true
    for i in 0..modes.size {
      for j in 0..i {
        modes.edit_two(i, j, (a, b) => {
          if separate(edit a, edit b, resistances) { is_settled = false }
        })
      }
    }

    if is_settled { return Basis { modes, inductances } }
  }

  panic("Jacobi's method always settles")
}

// The share of a circuit's inductance that the earlier ones can't cancel is at least this. Any less
// could be an error in the inductances, which would then be magnified in all the later circuits.
const least_leakage = 1e-4

// The first circuit whose flux is the same as that of some mix of the earlier ones.
pub fn find_repeat(inductances: [List<F64>]) -> Size? {
  without_shared_inductance(inductances, 1e-9).find_where(pattern => pattern.added != 0.0)
}

// `added` is the inductance that its circuit had to be given.
data Pattern { currents: List<F64>, added: F64 }

// Makes one pattern for each circuit, by the Gram-Schmidt process. Each keeps at least `leakage` of
// its circuit's inductance.
fn without_shared_inductance(inductances: [List<F64>], leakage: F64) -> List<Pattern> {
  var patterns = List<Pattern>()
  for circuit, row in inductances {
    var currents = List.filled(inductances.size, 0.0), left = row[circuit]
    currents[circuit] = 1.0
    for earlier in patterns {
      shared = math.dot(earlier.currents[..row.size], row)
      left -= shared * shared
      add_scaled(edit currents, earlier.currents, -shared)
    }

    // If what's left is negative, the inductances are out by at least that much.
    kept = max(left.abs(), leakage * row[circuit].abs())
    scale = kept.sqrt()
    patterns.push(Pattern {
      currents: currents.map(current => current / scale),
      added: kept - left,
    })
  }

  patterns
}

// Per second. A superconductor's mode has a rate that only nears 0, so the search needs a floor.
// One that was scaled by the fastest mode would let a poor conductor blur all the slow ones.
const negligible_rate = 1e-30

// Rotates two modes so that they share no resistance. Returns false if they already share no more
// than rounding accounts for.
simd fn separate(edit a: Mode, edit b: Mode, resistances: [F64]) -> Bool {
  require a.currents.size == resistances.size, b.currents.size == resistances.size

  shared = weighted_dot(a.currents, b.currents, resistances)
  rounding = 1e-13 * a.decay_rate.sqrt() * b.decay_rate.sqrt()
  if not (shared.abs() > rounding + negligible_rate) { return false }

  cotangent = (b.decay_rate - a.decay_rate) / (2.0 * shared)
  tangent = F64(1.0).copysign(cotangent) / (cotangent.abs() + cotangent.hypot(1.0))
  cosine = 1.0 / tangent.hypot(1.0)
  sine = tangent * cosine
  for k in 0..resistances.size {
    (x, y) = (a.currents[k], b.currents[k])
    a.currents[k] = cosine * x - sine * y
    b.currents[k] = sine * x + cosine * y
  }

  a.decay_rate = weighted_dot(a.currents, a.currents, resistances)
  b.decay_rate = weighted_dot(b.currents, b.currents, resistances)
  true
}
