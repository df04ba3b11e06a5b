// The belts. Each cell draws an arm toward every side that it's linked to.
import shading { Quad, Rgba, Vec2, fract, srgb, transparent, vec2 }
import ../bakery { Bakery }
import ./ink { Figure, Ink, circle, outline, stroke }
import ./places
import ./tints { tint_for }

const rail = srgb(0x8e9aa3)
pub const rubber = srgb(0x333b47)
const tread = srgb(0x4e5967)

pub data Belt { at: Vec2, exits: u32, entries: u32, closed_sides: u32, is_closed: Bool, tint: Rgba }

pub fn belts_of(bakery: Bakery, shows_traffic: Bool) -> List<Belt> {
  var belts = List<Belt>()
  for cell, tile in bakery.floor.tiles {
    if tile.is_belt() {
      belts.push(Belt {
        at: places.middle_of(cell),
        exits: tile.exits,
        entries: tile.entries,
        closed_sides: tile.closed_sides,
        is_closed: tile.is_closed,
        tint: if shows_traffic { tint_for(bakery.belt_percent(cell)) } else { transparent },
      })
    }
  }

  belts
}

// The arm that's nearest to a point, the way that it runs, and how many arms there are.
data Arm { distance: F32 = 9, heading: Vec2 = vec2(1, 0), count: F32 = 0, is_closed: Bool = false }

fn Belt.nearest_arm(self, at: Vec2) -> Arm {
  var arm = Arm {}, side = vec2(1, 0), bit: u32 = 1
  for _ in 0..4 {
    if ((@exits | @entries) & bit) != 0 {
      arm.count += 1
      distance = stroke(at, Vec2.zero(), side, 0)
      if distance < arm.distance {
        arm.distance = distance
        arm.heading = if (@exits & bit) != 0 { side } else { -side }
        arm.is_closed = (@closed_sides & bit) != 0
      }
    }

    side = vec2(-side.y, side.x)
    bit = bit <<% 1
  }

  arm
}

pub Belt is Figure {
  fn quad(self) -> Quad { Quad.square(@at, 0.5) }

  fn paint(self, edit ink: Ink, point: Vec2, ticks: F32) {
    at = point - @at
    arm = @nearest_arm(at)
    (surface, marks) = (rubber.mix(@tint.rgb(), @tint.a), tread.mix(@tint.rgb() * 0.5, @tint.a))
    ink.fill(arm.distance - 0.42, rail)
    ink.fill(arm.distance - 0.34, surface)

    if arm.count > 2.5 {
      ink.fill(circle(at, 0.3), marks)
      ink.fill(outline(circle(at, 0.17), 0.05), surface)
    } else {
      chevron = fract(at.dot(arm.heading) + at.cross(arm.heading).abs() * 0.8 - ticks)
      ink.fill(max((chevron - 0.5).abs() - 0.09, arm.distance - 0.26), marks)
    }

    if @is_closed or arm.is_closed { ink.tape_off(point) }
  }
}
