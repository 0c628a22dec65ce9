// A small machine for the tests. Coils 0 and 1 are superconductors above and below the ring, whose
// pull makes it unstable. Coils 2 and 3 are for control, above and below too.

import ./coil { Coil, Thermal }
import ./design { Design }
import ./points { Point }
import ./ring { Ring }
import ./sensors { Sensor }
import ./supply { Supply }
import ./wall { WallSegment }

pub fn control_coil(z: F64) -> Coil {
  Coil {
    center: Point { r: 1.45, z },
    width: 0.04,
    height: 0.04,
    turns: 4.0,
    resistance: 0.02,
    start_current: 0.0,
    supply: Supply { min_voltage: -100.0, max_voltage: 100.0, slew_rate: 4e5 },
    thermal: Thermal {
      heat_capacity: 5e4,
      cooling: 100.0,
      coolant_temperature: 20.0,
      trip_temperature: 90.0,
    },
  }
}

pub fn shaping_coil(z: F64, start_current: F64 = 3e3) -> Coil {
  Coil {
    ..control_coil(z),
    center: Point { r: 1.0, z },
    width: 0.15,
    height: 0.15,
    turns: 50.0,
    resistance: 0.0,
    start_current,
  }
}

pub fn steel(from: Point, to: Point, thickness: F64 = 0.01) -> WallSegment {
  WallSegment { from, to, thickness, resistivity: 7e-7 }
}

// A level limiter at each height, which reaches this far to each side of the ring's center line.
pub fn limiters_at(heights: [F64], reach: F64 = 0.1) -> List<WallSegment> {
  heights.map(z => {
    (from, to) = (Point { r: 1.0 - reach, z }, Point { r: 1.0 + reach, z })
    WallSegment { from, to, thickness: 0.0, resistivity: 0.0 }
  })
}

// Segment 0 is the top, and segment 5 is the bottom.
fn vessel() -> List<WallSegment> {
  corners = [
    (0.85, 0.7),
    (1.15, 0.7),
    (1.35, 0.45),
    (1.35, 0.0),
    (1.35, -0.45),
    (1.15, -0.7),
    (0.85, -0.7),
    (0.65, -0.45),
    (0.65, 0.0),
    (0.65, 0.45),
  ].map(((r, z)) => Point { r, z })

  List.filled_by(corners.size, i => steel(corners[i], corners[(i + 1) % corners.size]))
}

// Its ring can move 0.3 m each way.
pub fn small_design(start_height: F64 = 0.0) -> Design {
  center = Point { r: 1.0, z: start_height }
  Design {
    ring: Ring { center, half_width: 0.22, half_height: 0.4, current: 3e5 },
    coils: [shaping_coil(1.0), shaping_coil(-1.0), control_coil(0.5), control_coil(-0.5)],
    wall: vessel(),
    sensors: [Sensor { measures: :height, noise: 0.0 }],
  }
}

// Its ring has no current, so that it stays where it is.
pub fn idle_design() -> Design {
  var design = small_design()
  design.ring.current = 0.0
  design
}

// One control coil among limiters, and a ring with no current.
pub fn lone_coil() -> Design {
  var design = idle_design()
  design.coils = [design.coils[2]]
  for edit segment in design.wall { segment.thickness = 0.0 }
  design
}

pub fn noisy(take design: Design) -> Design {
  Design { ..design, sensors: [Sensor { measures: :height, noise: 1e-4 }] }
}
