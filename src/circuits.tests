import ./small_machine { small_design }

test "a limiter has no circuit" {
  var design = small_design()
  expect Circuits(design).modes.size == 14
  design.wall[0].thickness = 0.0
  expect Circuits(design).modes.size == 13
}

test "a coil's flux, split among the modes, adds up to a current in that coil alone" {
  design = small_design()
  circuits = Circuits(design)
  (driven, other) = (each(0..4), each(0..4))
  current = math.dot(circuits.coupling(design.coils[driven].winding()), circuits.coil_shares(other))
  expect current.is_near(if driven == other { 1.0 } else { 0.0 }, 1e-11)
}

test "a part that's given twice is named by its own index" {
  var design = small_design()
  design.wall[0].thickness = 0.0
  design.wall.push(design.wall[4])
  expect Circuits(design) fails :wall_segment_overlaps(10)
  design.coils[3].center = design.coils[2].center
  expect Circuits(design) fails :coil_overlaps(3)
}
