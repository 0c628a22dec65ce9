// A small machine for the tests. Coils 0 and 1 are superconductors above and below the ring, whose
// pull makes it unstable. Coils 2 and 3 are for control, above and below too.

import ./coil { Coil, Thermal }
import ./design { Design }
import ./magnetics { Point }
import ./ring { Ring }
import ./sensors { Sensor }
import ./supply { Supply }
import ./wall { WallSegment }

pub fn control_coil(z: F64) -> Coil {
  Coil {
    center: Point { r: 1.45, z },
    width: 0.04,
    height: 0.04,
    turns: 4.0,
    resistance: 0.02,
    start_current: 0.0,
    supply: Supply { min_voltage: -100.0, max_voltage: 100.0, slew_rate: 4e5 },
    thermal: Thermal {
      heat_capacity: 5e4,
      cooling: 100.0,
      coolant_temperature: 20.0,
      trip_temperature: 90.0,
    },
  }
}

pub fn shaping_coil(z: F64, start_current: F64 = 3e3) -> Coil {
  Coil {
    ..control_coil(z),
    center: Point { r: 1.0, z },
    width: 0.15,
    height: 0.15,
    turns: 50.0,
    resistance: 0.0,
    start_current,
  }
}

// Segment 0 is the top, and segment 5 is the bottom.
fn vessel() -> List<WallSegment> {
  corners = [
    (0.85, 0.7),
    (1.15, 0.7),
    (1.35, 0.45),
    (1.35, 0.0),
    (1.35, -0.45),
    (1.15, -0.7),
    (0.85, -0.7),
    (0.65, -0.45),
    (0.65, 0.0),
    (0.65, 0.45),
  ].map(((r, z)) => Point { r, z })

  List.filled_by(corners.size, i => {
    to = corners[(i + 1) % corners.size]
    WallSegment { from: corners[i], to, thickness: 0.01, resistivity: 7e-7 }
  })
}

// Its ring can move 0.3 m each way.
pub fn small_design(start_height: F64 = 0.0) -> Design {
  center = Point { r: 1.0, z: start_height }
  Design {
    ring: Ring { center, half_width: 0.22, half_height: 0.4, current: 3e5 },
    coils: [shaping_coil(1.0), shaping_coil(-1.0), control_coil(0.5), control_coil(-0.5)],
    wall: vessel(),
    sensors: [Sensor { measures: :height, noise: 0.0 }],
  }
}
