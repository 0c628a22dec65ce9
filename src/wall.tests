import ./closeness { is_within }

const tall = Ring {
  center: Point { r: 2.0, z: 0.0 },
  half_width: 0.5,
  half_height: 1.0,
  current: 1e6,
}

fn shelf(z: F64, inner: F64 = 1.0) -> WallSegment {
  WallSegment {
    from: Point { r: inner, z },
    to: Point { r: 3.0, z },
    thickness: 0.01,
    resistivity: 1e-6,
  }
}

test "the ring travels to the nearest segment that's in its way" {
  travel =
    find_travel(tall, [shelf(3.0), shelf(1.1, inner: 2.6), shelf(-1.5), shelf(2.0), shelf(-4.0)])
  expect travel.ceiling == Contact { segment: 3, height: 1.0 }
  expect travel.floor == Contact { segment: 2, height: -0.5 }
  expect travel.contact(1.0) == travel.ceiling and travel.contact(-0.5) == travel.floor
  expect travel.contact(0.999) is none and travel.contact(-0.499) is none
}

test "a ring needs room, and a wall on both sides" {
  expect find_travel(tall, [shelf(-2.0), shelf(1.0)]) fails :ring_touches_wall(1)
  expect find_travel(tall, [shelf(-2.0)]) fails :no_wall_above
  expect find_travel(tall, [shelf(2.0)]) fails :no_wall_below
}

test "a segment's resistance is that of its length around the machine" {
  expect is_within(shelf(0.0).resistance(), 1e-6 * (2.0 * pi * 2.0) / (2.0 * 0.01), 1e-14)
}

test "a slanted segment's resistance goes by its length, its mean radius and its thickness" {
  (from, to) = (Point { r: 1.0, z: 0.0 }, Point { r: 1.3, z: -0.4 })
  cone = WallSegment { from, to, thickness: 0.002, resistivity: 3e-8 }
  expect is_within(cone.resistance(), 3e-8 * (2.0 * pi * 1.15) / (0.5 * 0.002), 1e-14)
}
