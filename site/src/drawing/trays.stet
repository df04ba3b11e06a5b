// Every tray on the floor, and the dough that's still in the mixers.
import shading { Quad, Vec2, direction, mix, noise, saturate, sin, smoothstep, srgb, vec2 }
import ../bakery { Bakery }
import ../rules/batch { Batch, Step }
import ../rules/recipes { trays_per_batch }
import ./bread { Dough }
import ./ink { Figure, Ink, box, circle, outline, stroke, toasted }
import ./paths { Pose }
import ./places

const pan = srgb(0x23262e)
const pan_rim = srgb(0x69737f)

pub const rush_pink = srgb(0xff3fb4)

pub data Tray { pose: Pose, dough: Dough, is_rush: Bool = false }

pub fn trays_of(bakery: Bakery, time: F64) -> List<Tray> {
  var trays = List<Tray>()
  for _, batch in bakery.schedule.batches {
    if batch.start() > bakery.now() { continue }
    for tray in 0..trays_per_batch {
      pose = paths.pose_of(batch, tray, bakery.floor, time) else continue
      trays.push(Tray { pose, dough: dough_of(batch, time - F64(tray)), is_rush: batch.is_rush })
    }
  }

  trays
}

// Dough rises all the way from the mixer to the oven, on the belts as well as in the room.
fn dough_of(batch: Batch, time: F64) -> Dough {
  bake = batch.step(:bake)
  Dough {
    recipe: batch.recipe,
    risen: progress(batch.step(:mix).to, bake.from, time),
    baked: progress(bake.from, bake.to, time),
  }
}

fn progress(from: Int, to: Int, time: F64) -> F32 {
  saturate(F32((time - F64(from)) / F64(to - from)))
}

pub Tray is Figure {
  fn quad(self) -> Quad {
    Quad.rectangle(
      @pose.at,
      vec2(1, 1) * (@pose.scale * (if @is_rush { 1.6 } else { 1.1 })),
      @pose.angle,
    )
  }

  fn paint(self, edit ink: Ink, point: Vec2, _: F32) {
    at = (point - @pose.at).rotate(direction(-@pose.angle)) / @pose.scale
    edge = box(at, vec2(0.47, 0.47), 0.1)
    if @is_rush { ink.wash(rush_pink, smoothstep(0.3, 0, edge) * 0.6) }
    ink.fill(edge, if @is_rush { rush_pink } else { pan_rim })
    ink.fill(edge + 0.035, if @is_rush { rush_pink * 0.6 } else { pan })
    @dough.paint(edit ink, at)
  }
}

// `kneaded` goes from 0 to 1, and then `amount` goes from 1 to 0 as the trays are filled.
pub data Bowl { center: Vec2, kneaded: F32, amount: F32 }

pub fn bowls_of(bakery: Bakery, time: F64) -> List<Bowl> {
  var bowls = List<Bowl>()
  for _, batch in bakery.schedule.batches {
    step = batch.step(:mix)
    if not (step.from <= bakery.now() < step.cleared()) { continue }
    mixer = bakery.floor.station(step.station)
    bowls.push(Bowl {
      center: places.center_of(mixer) + places.bowl_offset(F32(step.slot)),
      kneaded: progress(step.from, step.to, time),
      amount: progress(step.from, step.from + 2, time)
        - progress(step.to - 1, step.cleared(), time),
    })
  }

  bowls
}

const flour = srgb(0xffffff)
const hook = srgb(0xb9c4cc)

pub Bowl is Figure {
  fn quad(self) -> Quad { Quad.square(@center, 1.1) }

  // Loose flour fills the bowl at first, and gathers into a ball that the hook drags round.
  fn paint(self, edit ink: Ink, point: Vec2, ticks: F32) {
    at = (point - @center).rotate(direction(ticks * 1.1 + @center.y))
    ball = at - vec2(0.16 * @kneaded, 0)
    twisted = ball.rotate(direction(ball.length() * 2.5))
    lumps = noise(twisted * mix(7, 2.5, @kneaded) + @center)
    edge = circle(ball, (mix(0.9, 0.68, @kneaded) + lumps * 0.14) * max(@amount, 0).sqrt())
    ink.shadow(edge, 0.08, 0.4 * @amount)
    ink.fill(edge, flour.mix(toasted(0.12), @kneaded) * (0.72 + lumps * 0.3))
    ink.tint(stroke(at, Vec2.zero(), vec2(-0.5, 0), 0.1), pan_rim, @amount)
    ink.tint(circle(at, 0.17), hook, @amount)
  }
}
