// A floor for tests, on which there's only one way to go.
import ../floor/floor { Floor }
import ../floor/grid
import ../floor/layout { cell }
import ../floor/station { Station }
import ../rules/recipes { Stage }

pub const oven = 3

// One of each station in a row, with five cells of belt between them, but `gap` before the oven.
pub fn one_line(gap: Int = 5) -> Floor {
  var floor = Floor(), left = 1
  for stage in Stage.all {
    station = Station.centered(stage, 0, 10)
    _ = floor.add(Station { ..station, left })
    left += station.shape().width + (if stage == :rise { gap } else { 5 })
  }

  floor.lay_belt(grid.path_between(cell(1, 10), cell(99, 10)))
  floor
}
