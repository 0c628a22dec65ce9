import ./coil { Coil }
import ./points { Point }
import ./refusals { check_distinct }
import ./small_machine { shaping_coil, small_design, steel }
import ./wall { WallSegment }
import ./wiring { CoilString }

// Some of these walls don't enclose the ring, so this only checks that the conductors are distinct.
fn circuits_of(design: Design) -> Circuits {
  check_distinct(design)
  Circuits(design, Wiring(design.coils, design.strings))
}

test "a limiter has no circuit" {
  var design = small_design()

  // There are four coils, six short segments, and four that are cut in two.
  expect circuits_of(design).modes.size == 18
  design.wall[0].thickness = 0.0
  expect circuits_of(design).modes.size == 17
}

test "a coil's flux, split among the modes, adds up to a current in that coil alone" {
  design = small_design()
  circuits = circuits_of(design)
  (driven, other) = (each(0..4), each(0..4))
  current = math.dot(circuits.coupling(design.coils[driven].winding()), circuits.coil_shares(other))
  expect current.is_near(if driven == other { 1.0 } else { 0.0 }, 1e-11)
}

test "a part that's given twice is named by its own index" {
  var design = small_design()
  design.wall[0].thickness = 0.0
  design.wall.push(design.wall[4])
  expect circuits_of(design) fails :wall_segment_overlaps(10)
  design.coils[3].center = design.coils[2].center
  expect circuits_of(design) fails :coil_overlaps(3)
}

test "a string hides no overlap, and changes no part's index" {
  var design = small_design()
  design.strings = [CoilString { coils: each<List<Int>>([2, 3], [3, 2], [0, 1]) }]
  expect circuits_of(design).modes.size == 17
  design.wall.push(design.wall[4])
  expect circuits_of(design) fails :wall_segment_overlaps(10)
  (design.coils[3].center, design.coils[3].turns) = (design.coils[2].center, each(4.0, -4.0, 7.0))
  expect circuits_of(design) fails :coil_overlaps(3)
  design.coils[2] = Coil { ..design.coils[0], start_current: 0.0 }
  expect circuits_of(design) fails :coil_overlaps(2)
}

test "coils may partly overlap, as interleaved windings do" {
  var design = small_design()
  design.coils[3].center = design.coils[2].center
  design.coils[3].center.z += each(0.001, 0.01, 0.02, 0.039)
  expect circuits_of(design) succeeds
}

test "numbers that overflow aren't mistaken for an overlap" {
  var design = small_design()
  match each(0..3) {
    0 => design.coils[2].turns = 1e200
    1 => design.coils[2].turns = 1e-200
    else => design.wall[2].resistivity = 1e305
  }

  expect circuits_of(design) fails :overflow
}

test "resistances that underflow still give modes" {
  var design = small_design()
  for edit coil in design.coils { coil.resistance = 0.0 }
  resistivity = each(5e-324, 1e-320, 1e-315)
  for edit segment in design.wall { segment.resistivity = resistivity }
  expect circuits_of(design).modes.size == 18
}

test "a segment that's nearly an insulator leaves the other modes as a limiter would" {
  var insulated = small_design(), limited = small_design()
  insulated.wall[2].resistivity = each(1e6, 1e14, 1e100)
  limited.wall[2].thickness = 0.0
  found = circuits_of(insulated).modes.map(mode => mode.decay_rate).sorted_by(rate => rate)
  for i, rate in circuits_of(limited).modes.map(mode => mode.decay_rate).sorted_by(rate => rate) {
    expect found[i].is_near(rate, 1e-6)
  }
}

// An upright plate, 0.6 m tall, in equal segments.
fn plate(r: F64, count: Size, thickness: F64) -> List<WallSegment> {
  edges = List.filled_by(count + 1, i => Point { r, z: 0.6 * F64(i) / F64(count) })
  List.filled_by(count, i => steel(edges[i], edges[i + 1], thickness))
}

test "a wall may be cut into segments that are shorter than it's thick" {
  design = Design { ..small_design(), wall: plate(0.6, 60, each(0.03, 0.2)) }
  expect circuits_of(design).modes.size == 64
}

test "a wall may have a liner close beside it" {
  liner = plate(0.6 + each(0.002, 0.005, 0.02), each(3, 6, 7, 24), 0.002)
  design = Design { ..small_design(), wall: plate(0.6, 6, 0.002) + liner }
  expect circuits_of(design) succeeds
}

test "a tall, thin coil may stand close to the wall" {
  var solenoid = shaping_coil(0.3)
  (solenoid.center.r, solenoid.width, solenoid.height) = (0.585, 0.02, each(0.3, 0.6, 2.0))
  design = Design { ..small_design(), coils: [solenoid], wall: plate(0.6, each(3, 10, 40), 0.005) }
  expect circuits_of(design) succeeds
}

test "coils that the sketches only just tell apart are accepted, with their own start currents" {
  var design = small_design()
  coil = design.coils[0]
  if each(true, false) {
    design.coils[2] = Coil { ..coil, start_current: -70.0 }
    design.coils[2].center.z += each(1e-8, 1e-6, 1e-4)
  } else {
    // Their true fields add up to just the whole coil's.
    for (i, up) in [(2, 0.25), (3, -0.25)] {
      design.coils[i] = Coil { ..coil, height: coil.height / 2.0, start_current: 80.0 * up }
      design.coils[i].center.z += up * coil.height
    }
  }

  circuits = circuits_of(design)
  for i, other in design.coils {
    current = math.dot(circuits.start_amplitudes, circuits.coil_shares(i))
    expect current.is_near(other.start_current, 1e-6)
  }
}
