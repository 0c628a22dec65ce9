// The description of a machine, as its caller gives it.

import ./coil { Coil }
import ./ring { Ring }
import ./sensors { Sensor }
import ./wall { WallSegment }
import ./wiring { CoilString }

// The parts of a machine. Each is a full circle around the same vertical axis.
pub data Design {
  ring: Ring,
  coils: List<Coil>,
  wall: List<WallSegment>,
  sensors: List<Sensor>,
  // It may be empty. A coil that's in no string has a supply of its own.
  strings: List<CoilString> = [],
}
