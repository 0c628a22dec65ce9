// The reasons to refuse a design. Only its first fault is named, so their order is a rule that
// callers can see.

import ./circuits { inductances_among }
import ./coil { Coil }
import ./design { Design }
import ./filaments { Filament }
import ./magnetics { Winding, midpoints }
import ./modes { find_repeat }
import ./patches { spread_ratio }
import ./points { Point }
import ./problem { Problem }
import ./ring { Ring }
import ./wall { Travel, find_overlap, find_travel }
import ./wiring { CoilString, Wiring, are_sound }

// What checking a design finds out about it.
pub data Layout { wiring: Wiring, travel: Travel }

// Each check takes for granted those before it. Once they've all passed, building the machine can
// only fail with `overflow`.
pub fn check_design(design: Design) -> Layout fails Problem {
  if not design.ring.is_valid() { fail :bad_ring }
  if design.wall.find_where(it => not it.is_valid()) is some(i) { fail :bad_wall_segment(i) }

  // Strings come before supplies, so a mistake in one isn't blamed on a supply that was left blank.
  check_strings(design.coils, design.strings)
  wiring = Wiring(design.coils, design.strings)
  check_coils(design.coils, wiring)
  if design.sensors.find_where(it => not it.is_valid(design.coils.size)) is some(i) {
    fail :bad_sensor(i)
  }

  // This fails if the wall touches the ring, or doesn't enclose it.
  travel = find_travel(design.ring, design.wall)
  check_path(design, travel)

  // Far beyond this the force on a runaway ring underflows, so it would stop and pass for held.
  if travel.ceiling.height - travel.floor.height > 1e50 * design.ring.center.r { fail :overflow }
  if find_overlap(design.wall) is some(segment) { fail :wall_segment_overlaps(segment) }
  check_distinct(design)
  Layout { wiring, travel }
}

fn check_strings(coils: [Coil], strings: [CoilString]) fails Problem {
  claim if succeeds { are_sound(strings, coils) }

  var is_named = List.filled(coils.size, false)
  for s, string in strings {
    invariant are_sound(strings[..s], coils)
    invariant every done in strings[..s] {
      every j in done.coils { is_named[j] }
    }

    if string.coils.size < 2 { fail :bad_string(s) }
    for i in string.coils {
      invariant every done in strings[..s] {
        every j in done.coils { is_named[j] }
      }

      if not (0 <= i < coils.size) or is_named[i] { fail :bad_string(s) }

      // A bad number would otherwise be blamed on the string, or on its lead's supply.
      if not coils[i].is_valid() { fail :bad_coil(i) }
      if coils[i].start_current != coils[string.coils[0]].start_current { fail :bad_string(s) }
      is_named[i] = true
    }
  }
}

// Every coil heats by itself, but only a lead's supply is used.
fn check_coils(coils: [Coil], wiring: Wiring) fails Problem {
  for i, coil in coils {
    if not coil.is_valid() { fail :bad_coil(i) }
    if not coil.thermal.is_valid() { fail :bad_thermal(i) }
    if not wiring.is_lead(i) { continue }
    if not coil.supply.is_valid() { fail :bad_supply(i) }
    if not coil.supply.can_give(wiring.start_voltage(coils, i)) { fail :start_beyond_supply(i) }
    if coil.supply.is_at_limit(coil.start_current) { fail :start_beyond_supply(i) }
  }
}

// Fails if the ring could run into anything before it reached the wall.
fn check_path(design: Design, travel: Travel) fails Problem {
  ring = design.ring
  for i, coil in design.coils {
    // The ring would meet a rectangle first along its upright line that's nearest to the center.
    r = ring.center.r.clamp(coil.center.r - coil.width / 2.0, coil.center.r + coil.width / 2.0)
    bottom = Point { r, z: coil.center.z - coil.height / 2.0 }
    top = Point { r, z: coil.center.z + coil.height / 2.0 }
    if is_in_path(ring, travel, bottom, top) { fail :coil_in_path(i) }
  }

  for i, sensor in design.sensors {
    at = sensor.position() else continue
    if is_in_path(ring, travel, at, at) { fail :sensor_in_path(i) }
  }
}

fn is_in_path(ring: Ring, travel: Travel, from: Point, to: Point) -> Bool {
  span = ring.heights_touching(from, to) else return false

  // A part may be mounted right on the wall, whichever way its position is rounded.
  slack = 1e-9 * ring.half_height
  span.low < travel.ceiling.height - slack and span.high > travel.floor.height + slack
}

// Refuses the first conductor that can't be told from the earlier ones. That's judged on sketches
// of the parts as they were given, so it doesn't depend on strings, or on how finely a run cuts
// them.
pub fn check_distinct(design: Design) fails Problem {
  var sketches = design.coils.map(overlap_sketch)
  var refusals = List.filled_by(design.coils.size, i => Problem.coil_overlaps(i))
  for i, segment in design.wall {
    if not segment.conducts() { continue }
    sketches.push(segment.winding())
    refusals.push(:wall_segment_overlaps(i))
  }

  rows = inductances_among(sketches)
  if not rows.all(row => row[row.size - 1] > 0.0) { fail :overflow }
  if find_repeat(rows) is some(k) { fail refusals[k] }
}

// A rough likeness that only serves to refuse overlaps. No run uses it, since its field is far from
// the truth near the coil. But true fields can't tell a coil from its own pieces, or from one
// that's a hair away, and those are accepted.
//
// It has some nine loops, or up to 64 if the coil is long and thin, so that their patches are about
// square.
fn overlap_sketch(coil: Coil) -> Winding {
  Coil { center, width, height, turns, .. } = coil
  aspect = (width / height).sqrt()
  columns = (3.0 * aspect).round().to_int_clamped(1, 64)
  rows = (3.0 / aspect).round().to_int_clamped(1, 64)
  spread = spread_ratio * (width / F64(columns) + height / F64(rows))
  var filaments = List<Filament>()
  for across in midpoints(columns) {
    for up in midpoints(rows) {
      at = Point { r: center.r + (across - 0.5) * width, z: center.z + (up - 0.5) * height }
      filaments.push(Filament { at, turns: turns / F64(columns * rows), spread })
    }
  }

  Winding { filaments }
}
