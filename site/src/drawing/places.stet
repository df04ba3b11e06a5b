// Where things are in the picture, whose unit is a cell, with (0, 0) at the floor's corner.
import shading { Vec2, vec2 }
import ../floor/grid
import ../floor/station { Station }

pub const floor_size = vec2(F32(grid.width), F32(grid.height))

pub fn middle_of(cell: Int) -> Vec2 {
  vec2(F32(grid.column_of(cell)) + 0.5, F32(grid.row_of(cell)) + 0.5)
}

pub fn cell_under(point: Vec2) -> Int? {
  grid.cell_at(point.x.floor().to_int_clamped(), point.y.floor().to_int_clamped())
}

pub fn nearest_cell(point: Vec2) -> Int {
  point.y.floor().to_int_clamped(0, grid.height - 1) * grid.width
    + point.x.floor().to_int_clamped(0, grid.width - 1)
}

pub fn size_of(station: Station) -> Vec2 {
  vec2(F32(station.shape().width), F32(station.shape().height))
}

pub fn center_of(station: Station) -> Vec2 {
  vec2(F32(station.left), F32(station.top)) + size_of(station) / 2
}

// Where a mixer's bowls are, from its center.
pub fn bowl_offset(slot: F32) -> Vec2 { vec2(-1.65 + slot * 2.55, 0) }

// A cooling spiral winds in to its center and out again, like two arms of a galaxy.
pub const spiral_radius: F32 = 4
pub const spiral_pitch: F32 = 0.8
