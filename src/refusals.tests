import ./machine { Machine }
import ./sensors { Probe, Quantity, Sensor }
import ./small_machine { small_design }

// Builds the small machine after a change.
fn check_changed(change: fn(edit Design)) {
  var design = small_design()
  change(edit design)
  _ = Machine(design)
}

test "a sound design passes, with or without its optional limits" {
  expect check_changed((edit _) => {}) succeeds
  expect check_changed((edit d) => { d.coils[2].supply.slew_rate = F64.infinity() }) succeeds
  expect check_changed((edit d) => {
    d.coils[2].thermal.trip_temperature = F64.infinity()
  }) succeeds
}

test "a number that isn't finite is refused" {
  x = each(F64.nan(), F64.infinity(), -F64.infinity())
  expect check_changed((edit d) => { d.ring.center.z = x }) fails :bad_ring
  expect check_changed((edit d) => { d.ring.half_height = x }) fails :bad_ring
  expect check_changed((edit d) => { d.ring.current = x }) fails :bad_ring
  expect check_changed((edit d) => { d.wall[3].to.r = x }) fails :bad_wall_segment(3)
  expect check_changed((edit d) => { d.wall[2].from.z = x }) fails :bad_wall_segment(2)
  expect check_changed((edit d) => { d.wall[3].resistivity = x }) fails :bad_wall_segment(3)
  expect check_changed((edit d) => { d.coils[1].width = x }) fails :bad_coil(1)
  expect check_changed((edit d) => { d.coils[1].turns = x }) fails :bad_coil(1)
  expect check_changed((edit d) => { d.coils[2].center.z = x }) fails :bad_coil(2)
  expect check_changed((edit d) => { d.coils[2].height = x }) fails :bad_coil(2)
  expect check_changed((edit d) => { d.coils[2].resistance = x }) fails :bad_coil(2)
  expect check_changed((edit d) => { d.coils[2].start_current = x }) fails :bad_coil(2)
  expect check_changed((edit d) => { d.coils[1].thermal.cooling = x }) fails :bad_thermal(1)
  expect check_changed((edit d) => { d.coils[2].thermal.heat_capacity = x }) fails :bad_thermal(2)
  expect check_changed((edit d) => {
    d.coils[2].thermal.coolant_temperature = x
  }) fails :bad_thermal(2)

  expect check_changed((edit d) => { d.coils[1].supply.max_voltage = x }) fails :bad_supply(1)
  expect check_changed((edit d) => { d.coils[2].supply.min_voltage = x }) fails :bad_supply(2)
  expect check_changed((edit d) => { d.sensors[0].noise = x }) fails :bad_sensor(0)
  expect check_changed((edit d) => {
    d.sensors[0].measures = :field(Probe { at: Point { r: 2.0, z: x }, angle: 0.0 })
  }) fails :bad_sensor(0)
}

test "a part that couldn't be built is refused" {
  expect check_changed((edit d) => { d.ring.half_width = 0.0 }) fails :bad_ring
  expect check_changed((edit d) => { d.ring.half_width = 1.0 }) fails :bad_ring
  expect check_changed((edit d) => { d.ring.half_height = 0.0 }) fails :bad_ring
  expect check_changed((edit d) => { d.wall[1].to = d.wall[1].from }) fails :bad_wall_segment(1)
  expect check_changed((edit d) => { d.wall[1].thickness = -0.01 }) fails :bad_wall_segment(1)
  expect check_changed((edit d) => { d.coils[2].resistance = -1.0 }) fails :bad_coil(2)
  expect check_changed((edit d) => { d.coils[2].turns = 0.0 }) fails :bad_coil(2)
  expect check_changed((edit d) => { d.coils[2].width = 2.9 }) fails :bad_coil(2)
  expect check_changed((edit d) => { d.coils[2].height = 0.0 }) fails :bad_coil(2)
  expect check_changed((edit d) => { d.coils[2].thermal.cooling = -1.0 }) fails :bad_thermal(2)
  expect check_changed((edit d) => { d.coils[2].thermal.heat_capacity = 0.0 }) fails :bad_thermal(2)
  expect check_changed((edit d) => {
    d.coils[2].thermal.trip_temperature = each(20.0, F64.nan())
  }) fails :bad_thermal(2)

  expect check_changed((edit d) => { d.coils[2].supply.min_voltage = 1.0 }) fails :bad_supply(2)
  expect check_changed((edit d) => { d.coils[2].supply.slew_rate = 0.0 }) fails :bad_supply(2)
  expect check_changed((edit d) => {
    d.coils[2].start_current = 5001.0
  }) fails :start_beyond_supply(2)
}

test "a current limit has to be above 0" {
  amperes = each(0.0, -1.0, F64.nan())
  expect check_changed((edit d) => { d.coils[2].supply.current_limit = amperes }) fails :bad_supply(
    2
  )
  expect check_changed((edit d) => { d.coils[2].supply.current_limit = F64.infinity() }) succeeds
}

test "a start current has to be under the current limit, either way" {
  (sign, amperes) = (each(1.0, -1.0), each(99.9, 100.0, 100.1))
  var design = small_design()
  (design.coils[2].start_current, design.coils[2].supply.current_limit) = (sign * amperes, 100.0)
  if amperes < 100.0 {
    expect Machine(design) succeeds
  } else {
    expect Machine(design) fails :start_beyond_supply(2)
  }
}

test "the wall has to enclose the ring" {
  expect check_changed((edit d) => d.wall.truncate(2)) fails :no_wall_below
}

test "a coil may be inside the vessel, but not in the ring's way" {
  expect check_changed((edit d) => { d.coils[3].center = Point { r: 1.25, z: 0.3 } }) succeeds
  expect check_changed((edit d) => { d.coils[3].center = Point { r: 1.0, z: 0.72 } }) succeeds
  center = each(Point { r: 1.23, z: 0.3 }, Point { r: 1.0, z: -0.71 }, Point { r: 1.0, z: 0.0 })
  expect check_changed((edit d) => { d.coils[3].center = center }) fails :coil_in_path(3)
  expect check_changed((edit d) => { d.coils[2].center.r = 1.0 }) fails :coil_in_path(2)
}

test "a long coil is in the ring's way if any of its four ends is" {
  (center, width, height) = each(
    (Point { r: 1.0, z: 0.9 }, 0.04, 0.42),
    (Point { r: 1.0, z: -0.9 }, 0.04, 0.42),
    (Point { r: 1.42, z: 0.0 }, 0.42, 0.04),
    (Point { r: 0.58, z: 0.0 }, 0.42, 0.04),
  )

  expect check_changed((edit d) => {
    d.coils[3] = Coil { ..d.coils[3], center, width, height }
  }) fails :coil_in_path(3)

  expect check_changed((edit d) => {
    d.coils[3] = Coil { ..d.coils[3], center, width: 0.9 * width, height: 0.9 * height }
  }) succeeds
}

fn check_sensor(measures: Quantity, noise: F64 = 0.0) {
  check_changed((edit d) => d.sensors.push(Sensor { measures, noise }))
}

test "a sensor needs something to measure, and may be on the wall but not in the ring's way" {
  expect check_sensor(:coil_current(3)) succeeds
  expect check_sensor(:flux(Point { r: 1.0, z: 0.7 })) succeeds
  expect check_sensor(:flux(Point { r: 1.0, z: 0.69 })) fails :sensor_in_path(1)
  expect check_sensor(:field(Probe {
    at: Point { r: 1.2, z: 0.3 },
    angle: 0.0,
  })) fails :sensor_in_path(1)

  expect check_sensor(:coil_current(each(-1, 4))) fails :bad_sensor(1)
  expect check_sensor(:flux(Point { r: 0.0, z: 0.0 })) fails :bad_sensor(1)
  expect check_sensor(:field(Probe {
    at: Point { r: 2.0, z: 0.0 },
    angle: F64.nan(),
  })) fails :bad_sensor(1)

  expect check_sensor(:height, each(-1.0, F64.nan())) fails :bad_sensor(1)
}

fn check_lists(lists: [List<Int>], coils: [Coil]) {
  check_strings(coils, lists.map(named => CoilString { coils: named }))
}

test "the first string that makes no sense is named" {
  coils = small_design().coils
  bad = each<List<Int>>([], [2], [2, 2], [2, 3, 2], [2, 4], [4, 2], [-1, 2], [2, -1], [0, 2])
  expect check_lists([bad], coils) fails :bad_string(0)
  expect check_lists([bad, []], coils) fails :bad_string(0)
  expect check_lists([[1, 0], bad], coils) fails :bad_string(1)
  expect check_lists([[2, 3], [3, 2]], coils) fails :bad_string(1)
}

test "a bad number in a string's coil is blamed on that coil" {
  var coils = small_design().coils
  bad = each(2, 3)
  if each(true, false) {
    coils[bad].start_current = F64.nan()
  } else {
    coils[bad].resistance = F64.nan()
  }

  expect check_lists([[2, 3]], coils) fails :bad_coil(bad)
}
