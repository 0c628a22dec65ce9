// Whole runs with long wall segments, beside the same walls given in short ones.

import /plasma { Report }
import ./closeness { is_within }
import ./design { Design }
import ./disturbances { Disturbance }
import ./points { Point, between }
import ./runs { calm, last_sample, uncontrolled }
import ./scenario { Scenario }
import ./small_machine { small_design, steel }
import ./wall { WallSegment }

// Segment i of the wall becomes `count` of them, from i times that count on.
fn cut_evenly(wall: [WallSegment], count: Size) -> List<WallSegment> {
  wall.flat_map(whole => List.filled_by(count, k => {
    ends = [k, k + 1].map(end => between(whole.from, whole.to, F64(end) / F64(count)))
    WallSegment { ..whole, from: ends[0], to: ends[1] }
  }))
}

// A steady push drives the ring through the wall's drag, with no coils.
fn dragged(wall: [WallSegment], force: F64) -> Report {
  push = Disturbance { first_tick: 0, ticks: 1000, force, extra_current: 0.0 }
  scenario = Scenario { ..calm(1000, 1e-3), steps_per_tick: 10, disturbances: [push] }
  uncontrolled(Design { ..small_design(), coils: [], wall }, scenario)
}

type Tenths = Int where 0 <= it <= 10

test "any vessel of four sides slows the ring as it would if they were cut short" (
  corners: [(Tenths, Tenths); 4],
  is_upward: Bool,
) {
  // Its sides are from 0.3 to 0.6 m from the ring's center, and its ends from 0.6 to 1.6 m.
  points = List.filled_by(4, i => {
    (across, up) = [(-1.0, -1.0), (1.0, -1.0), (1.0, 1.0), (-1.0, 1.0)][i]
    (wide, tall) = (0.3 + 0.03 * F64(corners[i].0), 0.6 + 0.1 * F64(corners[i].1))
    Point { r: 1.0 + across * wide, z: up * tall }
  })

  wall = List.filled_by(4, i => steel(points[i], points[(i + 1) % 4]))
  force = if is_upward { 3e3 } else { -3e3 }
  (whole, fine) = (dragged(wall, force), dragged(cut_evenly(wall, 16), force))
  expect whole.contact?.segment == if is_upward { 2 } else { 0 }
  expect is_within(last_sample(whole).time, last_sample(fine).time, 0.08)
  expect is_within(whole.samples[1].height, fine.samples[1].height, 0.08)
}
