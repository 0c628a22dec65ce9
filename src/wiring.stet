// Which coils are in series, and so whose supply each one is on.

import ./blocks { Block }
import ./coil { Coil }
import ./magnetics { Winding }

// Coils that are in series, as one circuit. Opposite turns put them in anti-series.
pub data CoilString {
  // The indexes of two or more coils, which have the same start current. The first is the lead,
  // whose supply drives them all. The others' supplies are ignored, and may be blank.
  coils: List<Int>,
}

// Each coil's lead. A coil that's in no string is its own.
pub type Wiring { pub readonly leads: List<Size> }
  claim every lead in @leads { lead < @leads.size and @leads[lead] == lead }

// Whether each string's coils follow its first, and no other coil follows another.
pub spec fn are_leads_of(leads: [Size], strings: [CoilString]) -> Bool {
  (every string in strings {
    string.coils.size >= 2
      and every i in string.coils { 0 <= i < leads.size and leads[i] == string.coils[0] }
  })
    and every i, lead in leads {
      lead == i or any string in strings { string.coils.has(i) }
    }
}

// Whether every coil has a lead, whose start current it shares.
pub spec fn start_alike(leads: [Size], coils: [Coil]) -> Bool {
  leads.size == coils.size and every i, lead in leads {
    lead == i or (lead < coils.size and coils[i].start_current == coils[lead].start_current)
  }
}

// Whether each string has two or more coils that can be in it, and no two strings share one.
pub spec fn are_sound(strings: [CoilString], coils: [Coil]) -> Bool {
  every s, string in strings {
    string.coils.size >= 2 and every i in string.coils {
      can_join(i, string, coils) and every earlier in strings[..s] { not earlier.coils.has(i) }
    }
  }
}

// Whether a coil exists, and has the start current of a string's lead.
spec fn can_join(coil: Int, string: CoilString, coils: [Coil]) -> Bool {
  lead = string.coils.first() else return false
  0 <= coil < coils.size
    and 0 <= lead < coils.size
    and coils[coil].start_current == coils[lead].start_current
}

pub fn Wiring.new(coils: [Coil], strings: [CoilString]) -> Wiring {
  proved require are_sound(strings, coils)

  claim are_leads_of(result.leads, strings) and start_alike(result.leads, coils)

  var leads: List<Size> = List.filled_by(coils.size, i => i)
  for string in strings {
    for i in string.coils { leads[i] = string.coils[0] }
  }

  Wiring { leads }
}

pub fn Wiring.is_lead(self, coil: Size) -> Bool { @leads[coil] == coil }

// How many of the coils before this one have a supply in use.
pub fn Wiring.leads_before(self, coil: Size) -> Size {
  var count: Size = 0
  for i in 0..coil {
    if @is_lead(i) { count += 1 }
  }

  count
}

// All the turns of a lead's circuit.
pub fn Wiring.winding(self, coils: [Coil], lead: Size) -> Winding {
  var blocks = List<Block>()
  for i, coil in coils {
    if @leads[i] == lead { blocks.extend(coil.winding().blocks) }
  }

  Winding { blocks }
}

// The resistance of a lead's whole circuit.
pub fn Wiring.resistance(self, coils: [Coil], lead: Size) -> F64 {
  claim identical(result, series_resistance(coils, @leads, lead, coils.size))

  var total = coils[lead].resistance
  for i, coil in coils {
    if i != lead and @leads[i] == lead { total += coil.resistance }
  }

  total
}

// A lead's resistance, plus that of each coil that follows it among the first `count`.
pub spec fn series_resistance(coils: [Coil], leads: [Size], lead: Int, count: Int) -> F64 {
  last = coils.get(count - 1) else return coils.get(lead)?.resistance else 0.0
  before = series_resistance(coils, leads, lead, count - 1)
  if count - 1 != lead and leads.get(count - 1) is some(its) and its == lead {
    before + last.resistance
  } else {
    before
  }
}

// Whether each coil has the voltage that holds its lead's start current through its whole circuit.
pub spec fn are_start_voltages(voltages: [F64], leads: [Size], coils: [Coil]) -> Bool {
  voltages.size == leads.size and every i, lead in leads {
    lead < coils.size
      and identical(
        voltages[i],
        coils[lead].start_current * series_resistance(coils, leads, lead, coils.size),
      )
  }
}

// The voltage that holds the start current of the circuit that a coil is in.
pub fn Wiring.start_voltage(self, coils: [Coil], coil: Size) -> F64 {
  lead = @leads[coil]
  coils[lead].start_current * @resistance(coils, lead)
}

// Gives each coil the request that was made at its lead's place.
pub fn Wiring.follow_leads(self, edit requests: [F64]) {
  require requests.size == @leads.size

  claim every i, lead in @leads { identical(requests[i], (old requests)[lead]) }

  for i, lead in @leads {
    invariant every k, its in @leads {
      identical(requests[k], (old requests)[if k < i { its } else { k }])
    }

    requests[i] = requests[lead]
  }
}
