// Which coils are in series, and so whose supply each one is on.

import ./coil { Coil }
import ./magnetics { Filament, Winding }
import ./problem { Problem }

// Coils that are in series, as one circuit. Opposite turns put them in anti-series.
pub data CoilString {
  // The indexes of two or more coils, which have the same start current. The first is the lead,
  // whose supply drives them all. The others' supplies are ignored, and may be blank.
  coils: List<Int>,
}

// Each coil's lead. A coil that's in no string is its own.
pub type Wiring { pub readonly leads: List<Size> }

pub fn Wiring.new(coils: [Coil], strings: [CoilString]) -> Wiring fails Problem {
  var leads: List<Size> = List.filled_by(coils.size, i => i)
  var is_named = List.filled(coils.size, false)
  for s, string in strings {
    if string.coils.size < 2 { fail :bad_string(s) }
    lead = string.coils[0]
    for i in string.coils {
      if not (0 <= i < coils.size) or is_named[i] { fail :bad_string(s) }

      // A bad number would otherwise be blamed on the string, or on its lead's supply.
      if not coils[i].is_valid() { fail :bad_coil(i) }
      if coils[i].start_current != coils[lead].start_current { fail :bad_string(s) }
      (leads[i], is_named[i]) = (lead, true)
    }
  }

  Wiring { leads }
}

pub fn Wiring.is_lead(self, coil: Size) -> Bool { @leads[coil] == coil }

// How many of the coils before this one have a supply in use.
pub fn Wiring.leads_before(self, coil: Size) -> Size {
  var count: Size = 0
  for i in 0..coil {
    if @is_lead(i) { count += 1 }
  }

  count
}

// All the turns of a lead's circuit.
pub fn Wiring.winding(self, coils: [Coil], lead: Size) -> Winding {
  var filaments = List<Filament>()
  for i, coil in coils {
    if @leads[i] == lead { filaments.extend(coil.winding().filaments) }
  }

  Winding { filaments }
}

// The resistance of a lead's whole circuit.
pub fn Wiring.resistance(self, coils: [Coil], lead: Size) -> F64 {
  var total = coils[lead].resistance
  for i, coil in coils {
    if i != lead and @leads[i] == lead { total += coil.resistance }
  }

  total
}

// The voltage that holds the start current of the circuit that a coil is in.
pub fn Wiring.start_voltage(self, coils: [Coil], coil: Size) -> F64 {
  lead = @leads[coil]
  coils[lead].start_current * @resistance(coils, lead)
}

// Gives each coil the request that was made at its lead's place.
pub fn Wiring.follow_leads(self, edit requests: [F64]) {
  for i, lead in @leads { requests[i] = requests[lead] }
}
