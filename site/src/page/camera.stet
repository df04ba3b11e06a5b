// Which part of the bakery the canvas shows.
import shading { Camera2d, Vec2, vec2 }
import extra/gestures { Motion, Placement }
import ../floor/grid

// The floor, its walls and the vans' yard, in cells.
const left = -1.5
const top = -1.5
const width = F64(grid.width) + 11.0
const height = F64(grid.height) + 3.0

// In pixels to a cell.
const closest = 90.0

// This is near enough that the signs on the north wall don't reach the first row.
const close_up = 32.0

// Unless someone has moved it, the camera has no placement of its own, and fits the canvas.
type Shot = opening | whole | over(Vec2) | moved(Placement)

pub type Camera { canvas_width: F64 = 1.0, canvas_height: F64 = 1.0, shot: Shot = :opening }

pub fn Camera.new() -> Camera { Camera {} }

pub fn Camera.resize(edit self, canvas_width: F64, canvas_height: F64) {
  (@canvas_width, @canvas_height) = (max(canvas_width, 1.0), max(canvas_height, 1.0))
}

pub fn Camera.placement(self) -> Placement {
  match @shot {
    // An upright phone would make the whole floor too small to see, so it starts on the ovens.
    // The bars may leave a small one's canvas a little wider than it's tall.
    :opening if @canvas_width < @canvas_height + 60.0 => @centered(@canvas_height / height)
    :opening | :whole => @centered(@farthest())
    :over(point) => Placement {
      x: @canvas_width / 2.0 - F64(point.x) * close_up,
      y: @canvas_height / 2.0 - F64(point.y) * close_up,
      scale: close_up,
    }
    :moved(place) => place
  }
}

fn Camera.farthest(self) -> F64 { min(@canvas_width / width, @canvas_height / height) }

fn Camera.centered(self, scale: F64) -> Placement {
  Placement {
    x: @canvas_width / 2.0 - (left + width / 2.0) * scale,
    y: @canvas_height / 2.0 - (top + height / 2.0) * scale,
    scale,
  }
}

// The middle of the canvas stays over the bakery, so it can't be lost. A scale of 0 shows it all.
pub fn Camera.follow(edit self, motion: Motion) {
  if motion.scale == 0.0 {
    @shot = :whole
    return
  }

  var place = @placement()
  place.follow(motion, min_scale: min(@farthest(), closest), max_scale: closest)
  (middle_x, middle_y) = (@canvas_width / 2.0, @canvas_height / 2.0)
  place.x = place.x.clamp(middle_x - (left + width) * place.scale, middle_x - left * place.scale)
  place.y = place.y.clamp(middle_y - (top + height) * place.scale, middle_y - top * place.scale)
  @shot = :moved(place)
}

// Zooms about the middle of the canvas.
pub fn Camera.zoom(edit self, factor: F64) {
  @follow(Motion { x: @canvas_width / 2.0, y: @canvas_height / 2.0, scale: factor })
}

// Moves just far enough to show a point and the cells round it.
pub fn Camera.bring_into_view(edit self, point: Vec2) {
  place = @placement()
  margin = min(1.5 * place.scale, min(@canvas_width, @canvas_height) / 2.0)
  (x, y) = (place.x + F64(point.x) * place.scale, place.y + F64(point.y) * place.scale)
  dx = x.clamp(margin, @canvas_width - margin) - x
  dy = y.clamp(margin, @canvas_height - margin) - y
  if dx != 0.0 or dy != 0.0 { @follow(Motion { x, y, dx, dy }) }
}

// Goes in close, and keeps a point in the middle even if the canvas changes size.
pub fn Camera.center_on(edit self, point: Vec2) { @shot = :over(point) }

pub fn Camera.middle(self) -> Vec2 { @point_under(@canvas_width / 2.0, @canvas_height / 2.0) }

pub fn Camera.can_zoom_in(self) -> Bool { @placement().scale < closest }

pub fn Camera.can_zoom_out(self) -> Bool { @placement() != @centered(@farthest()) }

pub fn Camera.point_under(self, x: F64, y: F64) -> Vec2 {
  (across, down) = @placement().point_under(x, y)
  vec2(F32(across), F32(down))
}

pub fn Camera.rectangle(self) -> Camera2d {
  top_left = @point_under(0.0, 0.0)
  Camera2d { top_left, size: @point_under(@canvas_width, @canvas_height) - top_left }
}

test "however far it's dragged, the camera still looks at the bakery" {
  var camera = Camera()
  camera.resize(1110.0, 560.0)
  expect camera.point_under(15.0, 15.0) == vec2(0, 0)
  camera.follow(Motion { x: 0.0, y: 0.0, dx: 9000.0, dy: -9000.0 })
  expect camera.point_under(555.0, 280.0) == vec2(-1.5, 54.5)
}
