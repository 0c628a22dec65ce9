// How the circuits answer a sudden change, and how quickly that answer fades.

// A sum of parts that each decay by themselves, less an amount that stays.
pub data Response { parts: List<Part>, opposed: F64 }

// What one mode adds to a response. Its rate is per second.
pub data Part { size: F64, decay_rate: F64 }

// A lag doesn't matter if it's this share of both the tick and the response's time scale.
const negligible_lag = 0.01

// The share of the response that it starts out losing each second. A poor conductor would swamp
// that, however little it did, so the quickest parts are left out if together they only amount to
// a negligible lag.
pub fn Response.fading_rate(self, tick_seconds: F64) -> F64 {
  parts = @parts.sorted_by(part => part.decay_rate)

  // Item k is the sum over time of the parts after part k.
  var tails = List.filled(parts.size, 0.0)
  for k in reverse 1..parts.size {
    tails[k - 1] = tails[k] + parts[k].size / parts[k].decay_rate
  }

  var size = -@opposed, loss = 0.0
  for k, part in parts {
    size += part.size
    loss += part.size * part.decay_rate
    (rate, lag) = (loss / size, tails[k] / size)
    if size > 0.0 and lag <= negligible_lag * min(tick_seconds, 1.0 / rate) { return rate }
  }

  0.0
}
