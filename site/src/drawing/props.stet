// The night staff, their flour and their cat. They're only there to be looked at, and keep to the
// edges of the floor.
import shading { Quad, Vec2, cos, direction, sin, smoothstep, srgb, vec2, white }
import ../floor/floor { Floor }
import ./ink { Figure, Ink, box, circle, stripes, stroke }
import ./places

type Kind = sack | baker | cat

pub data Prop { kind: Kind, at: Vec2, angle: F32 }

const sack_piles = [vec2(1.2, 1.1), vec2(1.2, 50.4), vec2(26.2, 1.1), vec2(26.2, 50.4)]

// Each baker strolls back and forth between two points.
const rounds = [
  (vec2(1.5, 5), vec2(1.5, 22)),
  (vec2(1.5, 47), vec2(1.5, 27)),
  (vec2(38, 0.95), vec2(70, 0.95)),
  (vec2(72, 52), vec2(50, 52)),
  (vec2(77, 49), vec2(85, 49)),
  (vec2(76, 2.5), vec2(85, 2.5)),
]

// Whatever is built on a prop's cell hides it.
pub fn props_of(floor: Floor, ticks: F32) -> List<Prop> {
  var props: List<Prop> = [Prop { kind: :cat, at: vec2(43.5, 50.6), angle: 0 }]
  for corner in sack_piles {
    for k in 0..9 {
      at = corner + vec2(F32(k / 2) * 1.15 + F32(k % 2) * 0.5, F32(k % 2) * 1.4)
      props.push(Prop { kind: :sack, at, angle: sin(at.x * 5 + at.y) * 0.22 })
    }
  }

  for (from, to) in rounds {
    phase = ticks * 0.6 / (to - from).length() + from.y
    heading = (to - from).y.atan2((to - from).x) + smoothstep(0.2, -0.2, sin(phase)) * 3.14
    props.push(Prop { kind: :baker, at: from.mix(to, 0.5 - cos(phase) * 0.5), angle: heading })
  }

  props.filter(prop => places.cell_under(prop.at) is some(cell) and floor.tiles[cell].is_bare())
}

pub Prop is Figure {
  fn quad(self) -> Quad { Quad.square(@at, 1.2) }

  fn paint(self, edit ink: Ink, point: Vec2, ticks: F32) {
    at = (point - @at).rotate(direction(-@angle))
    ink.shadow(circle(point - @at - vec2(-0.08, 0.15), 0.62), 0.3, 0.45)
    match @kind {
      :sack => paint_sack(edit ink, at)
      :baker => paint_baker(edit ink, at, sin(ticks * 1.4) * 0.2)
      :cat => paint_cat(edit ink, at, ticks)
    }
  }
}

const burlap = srgb(0xe9dcc0)
const dye = srgb(0x3f6fb0)
const skin = srgb(0xc98a5e)
const ginger = srgb(0xe07f2c)

fn paint_sack(edit ink: Ink, at: Vec2) {
  edge = box(at, vec2(0.52, 0.7), 0.2)
  ink.fill(edge, burlap * 0.3)
  ink.fill(edge + 0.05, burlap * (0.6 + smoothstep(0, -0.4, edge) * 0.45))
  ink.tint(max(edge + 0.05, (at.y.abs() - 0.14).abs() - 0.06), dye, 0.85)
}

fn paint_baker(edit ink: Ink, at: Vec2, swing: F32) {
  ink.fill(
    min(circle(at - vec2(0.15 + swing, 0.6), 0.14), circle(at - vec2(0.15 - swing, -0.6), 0.14)),
    skin,
  )
  ink.fill(stroke(at, vec2(swing * 0.4, 0.42), vec2(-swing * 0.4, -0.42), 0.28), dye)
  ink.fill(circle(at - vec2(0.38, 0), 0.11), skin)

  // A chef's hat, with its pleats.
  hat = circle(at, 0.38 + cos(at.y.atan2(at.x + 0.0001) * 7) * 0.025)
  ink.shadow(hat, 0.08, 0.5)
  ink.fill(hat, white * (0.75 + smoothstep(0, -0.25, hat) * 0.25))
}

// It's asleep, but for the tip of its tail.
fn paint_cat(edit ink: Ink, at: Vec2, ticks: F32) {
  ink.fill(
    stroke(at, vec2(-0.4, 0.4), vec2(0.35, 0.66 + sin(ticks * 0.5) * 0.1), 0.1),
    ginger * 0.7,
  )
  body = circle(at * vec2(0.85, 1), 0.52 + sin(ticks * 0.4) * 0.015)
  ink.fill(body, ginger)
  ink.tint(max(body, max(stripes(at.x + at.y * 0.3, 0.24) - 0.04, at.y - 0.05)), ginger * 0.35, 0.8)

  face = vec2((at.x - 0.42).abs(), at.y - 0.18)
  head = min(circle(face, 0.29), stroke(face, vec2(0.12, -0.12), vec2(0.22, -0.32), 0.07))
  ink.shadow(head, 0.06, 0.5)
  ink.fill(head, ginger * 1.15)
  ink.fill(stroke(face, vec2(0.07, 0.04), vec2(0.17, 0.01), 0.018), ginger * 0.1)
}
