// Where things are in the picture, whose unit is a cell, with (0, 0) at the floor's corner.
import shading { Vec2, vec2 }
import ../floor/grid

pub const floor_size = vec2(F32(grid.width), F32(grid.height))

pub fn middle_of(cell: Int) -> Vec2 {
  vec2(F32(grid.column_of(cell)) + 0.5, F32(grid.row_of(cell)) + 0.5)
}
