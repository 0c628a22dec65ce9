// The description of a machine, as its caller gives it.

import ./coil { Coil }
import ./magnetics { Point }
import ./problem { Problem }
import ./ring { Ring }
import ./sensors { Sensor }
import ./wall { Travel, WallSegment }
import ./wiring { CoilString, Wiring }

// The parts of a machine. Each is a full circle around the same vertical axis.
pub data Design {
  ring: Ring,
  coils: List<Coil>,
  wall: List<WallSegment>,
  sensors: List<Sensor>,
  // It may be empty. A coil that's in no string has a supply of its own.
  strings: List<CoilString> = [],
}

pub fn Design.wiring(self) -> Wiring fails Problem { Wiring(@coils, @strings) }

// Fails unless each part makes sense by itself.
pub fn Design.check_parts(self) fails Problem {
  if not @ring.is_valid() { fail :bad_ring }
  for i, segment in @wall {
    if not segment.is_valid() { fail :bad_wall_segment(i) }
  }

  wiring = @wiring()
  for i, coil in @coils {
    if not coil.is_valid() { fail :bad_coil(i) }
    if not coil.thermal.is_valid() { fail :bad_thermal(i) }
    if not wiring.is_lead(i) { continue }
    if not coil.supply.is_valid() { fail :bad_supply(i) }
    if not coil.supply.can_give(wiring.start_voltage(@coils, i)) { fail :start_beyond_supply(i) }
    if coil.supply.is_at_limit(coil.start_current) { fail :start_beyond_supply(i) }
  }

  for i, sensor in @sensors {
    if not sensor.is_valid(@coils.size) { fail :bad_sensor(i) }
  }
}

// Fails if the ring could run into anything before it reached the wall.
pub fn Design.check_path(self, travel: Travel) fails Problem {
  for i, coil in @coils {
    // The ring would meet a rectangle first along its upright line that's nearest to the center.
    r = @ring.center.r.clamp(coil.center.r - coil.width / 2.0, coil.center.r + coil.width / 2.0)
    bottom = Point { r, z: coil.center.z - coil.height / 2.0 }
    top = Point { r, z: coil.center.z + coil.height / 2.0 }
    if is_in_path(@ring, travel, bottom, top) { fail :coil_in_path(i) }
  }

  for i, sensor in @sensors {
    at = sensor.position() else continue
    if is_in_path(@ring, travel, at, at) { fail :sensor_in_path(i) }
  }
}

fn is_in_path(ring: Ring, travel: Travel, from: Point, to: Point) -> Bool {
  span = ring.heights_touching(from, to) else return false

  // A part may be mounted right on the wall, whichever way its position is rounded.
  slack = 1e-9 * ring.half_height
  span.low < travel.ceiling.height - slack and span.high > travel.floor.height + slack
}
