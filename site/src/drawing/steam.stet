// The steam that hot bread gives off, from the oven's door until it has cooled a little.
import shading { Quad, Vec2, noise, random, smoothstep, vec2, white }
import ../bakery { Bakery }
import ../rules/recipes { trays_per_batch }
import ./ink { Figure, Ink }
import ./paths

const steaming_ticks = 50.0
const puff_ticks = 9.0

// `age` runs from 0 to 1.
pub data Puff { center: Vec2, age: F32, strength: F32 }

// Each tray has one puff at a time, which stays behind where the tray was when it let that go.
pub fn puffs_of(bakery: Bakery, time: F64) -> List<Puff> {
  var puffs = List<Puff>()
  for id, batch in bakery.schedule.batches {
    for tray in 0..trays_per_batch {
      phase = F64(random(id * trays_per_batch + tray)) * puff_ticks
      elapsed = (time + phase).floor_mod(puff_ticks)
      cooled = time - elapsed - F64(batch.step(:bake).to + tray)
      if not (0.0 <= cooled < steaming_ticks) { continue }
      pose = paths.pose_of(batch, tray, bakery.floor, time - elapsed) else continue
      age = F32(elapsed / puff_ticks)
      center = pose.at + vec2(0.5, -1.3) * age
      puffs.push(Puff { center, age, strength: F32(1.0 - cooled / steaming_ticks) })
    }
  }

  puffs
}

fn Puff.radius(self) -> F32 { 0.45 + @age * 0.9 }

pub Puff is Figure {
  fn quad(self) -> Quad { Quad.square(@center, @radius()) }

  fn paint(self, edit ink: Ink, point: Vec2, _: F32) {
    wisps = 0.4 + noise(point * 2.2 + vec2(0, @age * 2))
    fade = smoothstep(0, 0.15, @age) * (1 - @age) * @strength
    ink.wash(white, smoothstep(@radius(), 0, (point - @center).length()) * wisps * fade * 0.45)
  }
}
