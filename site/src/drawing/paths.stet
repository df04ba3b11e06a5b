// Where a tray is at any moment. It's all worked out from the batch's bookings, so what's drawn
// can't drift from what was planned.
import math { pi }
import shading { Vec2, direction, saturate, sign, sqrt, vec2 }
import ../floor/floor { Floor }
import ../floor/station { Station }
import ../rules/batch { Batch, Step }
import ../rules/recipes { Stage, trays_per_batch }
import ./places { middle_of, spiral_pitch, spiral_radius }

// `scale` is 1 for a tray that fills a cell.
pub data Pose { at: Vec2, scale: F32 = 1, angle: F32 = 0 }

const east = vec2(1, 0)

// It's none until the tray comes out of the mixer, and once it's in the van.
pub fn pose_of(batch: Batch, tray: Int, floor: Floor, time: F64) -> Pose? {
  own_time = time - F64(tray)
  stage = try Stage.all.first_where(it => own_time < F64(batch.step(it).to))
  step = batch.step(stage)
  if own_time < F64(step.from) { return on_route(step, F32(own_time - F64(step.departure()))) }

  station = floor.station(step.station)
  (elapsed, left) = (F32(own_time - F64(step.from)), F32(F64(step.to) - own_time))
  match stage {
    :mix => if left < 1 {
      Pose { at: way_out(station) - east * left, scale: 1 - left * 0.7 }
    } else {
      none
    }
    :rise | :bake => Pose { at: on_shelf(station, step.slot, tray, elapsed, left) }
    :cool => in_spiral(station, elapsed, left)
    :ship => Pose { at: way_in(station) + east * elapsed * 0.6 }
  }
}

fn on_route(step: Step, ridden: F32) -> Pose? {
  index = ridden.floor().to_int_clamped()
  here = middle_of(try step.route.get(index))
  next = step.route.get(index + 1).map(middle_of) else (here + east)
  Pose { at: here.mix(next, ridden - F32(index)) }
}

// The first cell inside a station.
fn way_in(station: Station) -> Vec2 { vec2(F32(station.left), F32(station.door_row())) + 0.5 }

// The first cell beyond it.
fn way_out(station: Station) -> Vec2 { way_in(station) + east * F32(station.shape().width) }

// Shelves fill from the door's row outward. The first tray goes farthest along, so a train comes to
// rest all at once, and sets off again all at once.
fn on_shelf(station: Station, slot: Int, tray: Int, elapsed: F32, left: F32) -> Vec2 {
  aside = vec2(0, F32(if slot % 2 == 1 { (slot + 1) / 2 } else { -slot / 2 }))
  (entrance, exit) = (way_in(station), way_out(station) - east)
  rest = entrance + aside + east * F32(trays_per_batch - tray)
  if elapsed < left {
    along([entrance, entrance + aside, rest], elapsed)
  } else {
    along([exit + east, exit, exit + aside, rest], left)
  }
}

// The point that's some way along a line of corners, or its end if the line is shorter than that.
fn along(corners: [Vec2], distance: F32) -> Vec2 {
  var remaining = distance
  for i in 1..corners.size {
    length = (corners[i] - corners[i - 1]).length()
    if remaining < length { return corners[i - 1].mix(corners[i], remaining / length) }
    remaining -= length
  }

  corners[corners.size - 1]
}

fn in_spiral(station: Station, elapsed: F32, left: F32) -> Pose {
  scale = 1 - 0.2 * saturate(min(elapsed, left - 1))
  if left < 1 { return Pose { at: way_out(station) - east * left } }

  // This runs from -1 to 1. A spiral's length grows as the square of its radius.
  progress = elapsed / (elapsed + left - 1) * 2 - 1
  radius = spiral_radius * sqrt(progress.abs())
  angle = (radius - spiral_radius) / spiral_pitch * pi
  Pose { at: places.center_of(station) + direction(angle) * radius * sign(progress), scale, angle }
}
