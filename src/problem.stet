// Why a machine or a run was refused. A number is the index of the part that's at fault.
pub type Problem = ring_touches_wall(Size) | no_wall_above | no_wall_below

Problem is Shown {
  fn text(self) -> Text {
    match self {
      :ring_touches_wall(i) => "the ring starts out touching wall segment {i}"
      :no_wall_above => "the ring needs a wall segment or a limiter above it"
      :no_wall_below => "the ring needs a wall segment or a limiter below it"
    }
  }
}
