// The tiled floor, the walls round it, and the cobbled yard outside.
import shading { Rgb, Vec2, floor, mix, saturate, srgb, vec2 }
import ./ink { Ink, box, speckle, stripes }
import ./places { floor_size }

const cobble = srgb(0x8b8a90)
const brick = srgb(0x8a4634)
const mortar = srgb(0x542a24)
const grout = srgb(0x8a5a30)
const wall_thickness: F32 = 0.7

// The tiles are laid on the diagonal, so that they aren't mistaken for the belts' grid.
const tile_diagonal: F32 = 1

fn to_tiles(point: Vec2) -> Vec2 { vec2(point.x + point.y, point.x - point.y) / tile_diagonal }

// Each tile is toasted evenly, by the heat at its middle.
pub fn middle_of_tile(point: Vec2) -> Vec2 {
  middle = to_tiles(point).map(floor) + 0.5
  vec2(middle.x + middle.y, middle.x - middle.y) * (tile_diagonal / 2)
}

// The distance to the inside of the walls.
pub fn indoors(point: Vec2) -> F32 { box(point - floor_size / 2, floor_size / 2, 0.3) }

pub fn paint(edit ink: Ink, point: Vec2, toast: F32) {
  if indoors(point) > 0 { paint_yard(edit ink, point) } else { paint_tiles(edit ink, point, toast) }
  paint_walls(edit ink, point)
}

fn paint_tiles(edit ink: Ink, point: Vec2, toast: F32) {
  at = to_tiles(point)
  ink.wash(tile_color(toast + speckle(at.map(floor)) * 0.05), 1)
  ink.tint(min(stripes(at.x, 1), stripes(at.y, 1)) * 0.7 - 0.012, grout, 0.2)
}

// These are duller than the bread's own colors, so that it stands out against them.
const cream = srgb(0xfcf2dc)
const biscuit = srgb(0xe6c592)
const caramel = srgb(0xb57e48)
const chestnut = srgb(0x63361e)

fn tile_color(toast: F32) -> Rgb {
  cream
    .mix(biscuit, saturate(toast * 3))
    .mix(caramel, saturate(toast * 3 - 1))
    .mix(chestnut, saturate(toast * 2.2 - 1.47))
}

fn paint_yard(edit ink: Ink, point: Vec2) {
  row = floor(point.y / 0.7)
  at = vec2(point.x + row * 0.37, point.y / 0.7)
  stone = box(at - at.map(floor) - 0.5, vec2(0.47, 0.45), 0.25)
  ink.wash(cobble * 0.7, 1)
  ink.fill(stone, cobble * mix(0.8, 1.1, speckle(at.map(floor))))
}

fn paint_walls(edit ink: Ink, point: Vec2) {
  wall = (indoors(point) - wall_thickness / 2).abs() - wall_thickness / 2
  ink.shadow(wall - 0.2, 0.7, 0.4)
  ink.fill(wall, mortar)

  is_side = (point.x - floor_size.x / 2).abs() > floor_size.x / 2
  along = if is_side { point.y } else { point.x }
  ink.fill(max(wall + 0.08, 0.04 - stripes(along, 1.2)), brick)
}
