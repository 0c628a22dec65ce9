// Why a machine or a run was refused, or a run failed. A number is the index of the part that's at
// fault.
pub type Problem =
  | bad_ring
  | bad_wall_segment(Size)
  | bad_coil(Size)
  | bad_thermal(Size)
  | bad_supply(Size)
  | start_beyond_supply(Size)
  | bad_sensor(Size)
  | ring_touches_wall(Size)
  | no_wall_above
  | no_wall_below
  | coil_in_path(Size)
  | sensor_in_path(Size)
  | coil_overlaps(Size)
  | wall_segment_overlaps(Size)
  | bad_timing
  | bad_disturbance(Size)
  | overflow
  | too_few_steps(Int)  // This number is how many steps a tick needs.
  | bad_string(Size)
  | bad_sag(Size)
  | ring_current_gone(Int)  // This number is the tick in which it goes.

pub Problem is Shown {
  fn text(self) -> Text {
    match self {
      :bad_ring => "the ring needs finite numbers, and a positive size that clears the axis"
      :bad_wall_segment(i) =>
        "wall segment {i} needs finite numbers, two different ends off the axis, "
          + "and no negative thickness or resistivity"
      :bad_coil(i) => "coil {i} needs finite numbers, a positive size that clears the axis, "
        + "some turns, and no negative resistance"
      :bad_thermal(i) => "coil {i} needs a finite, positive heat capacity, no negative cooling, "
        + "and a trip temperature above its coolant's"
      :bad_supply(i) =>
        "coil {i}'s supply needs a finite range that includes 0 V, and a positive slew rate, "
          + "and any current limit has to be above 0"
      :start_beyond_supply(i) => "coil {i}'s supply can't give the voltage for its start current, "
        + "or that current is at or beyond its limit"
      :bad_sensor(i) => "sensor {i} needs finite numbers, no negative noise, "
        + "and a place off the axis or a coil that exists"
      :ring_touches_wall(i) => "the ring starts out touching wall segment {i}"
      :no_wall_above => "the ring needs a wall segment or a limiter above it"
      :no_wall_below => "the ring needs a wall segment or a limiter below it"
      :coil_in_path(i) => "the ring could run into coil {i} before it reached the wall"
      :sensor_in_path(i) => "the ring could run into sensor {i} before it reached the wall"
      :coil_overlaps(i) => "coil {i} lies on top of an earlier coil"
      :wall_segment_overlaps(i) => "wall segment {i} lies on top of a coil or an earlier segment"
      :bad_timing => "a run needs a finite, positive tick of at least one step, "
        + "and no negative length or delay"
      :bad_disturbance(i) => "disturbance {i} needs finite numbers, and no negative start or length"
      :overflow => "the numbers are too large or too small to compute with"
      :too_few_steps(needed) => "a tick this long needs {needed} steps on this machine, "
        + "so ask for that many, or shorten the tick"
      :bad_string(i) => "string {i} needs two or more coils that exist, aren't already named, "
        + "and have the same start current"
      :bad_sag(i) => "sag {i} needs a coil that exists, no negative start or length, "
        + "and a share from 0 to 1"
      :ring_current_gone(tick) =>
        "the disturbances in tick {tick} leave the ring with no current, or reverse it"
    }
  }
}
