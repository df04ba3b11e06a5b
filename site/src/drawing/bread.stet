// The six recipes. Each is painted on a tray that's one unit wide, with the origin in its middle.
import math { tau }
import shading { Rgb, Vec2, fract, mix, noise, saturate, smoothstep, srgb, vec2, white }
import ../rules/recipes { Recipe }
import ./ink { Ink, box, circle, stripes, stroke, toasted }

// `risen` and `baked` each go from 0 to 1.
pub data Dough { recipe: Recipe, risen: F32, baked: F32 }

const cinnamon = srgb(0x5e2410)
const tin = srgb(0x9aa5ad)

pub fn Dough.paint(self, edit ink: Ink, at: Vec2) {
  match @recipe {
    :sourdough => @sourdough(edit ink, at)
    :baguette => @baguettes(edit ink, at)
    :tin_loaf => @tin_loaves(edit ink, at)
    :croissant => @croissants(edit ink, at * 1.12 + vec2(0, 0.03))
    :milk_bun => @milk_buns(edit ink, at.abs() - 0.21, at)
    :swirl => @swirls(edit ink, at - at.map(x => if x < 0 { -0.21 } else { 0.21 }))
  }
}

// Dough swells as it rises, and springs a little more in the oven.
fn Dough.size(self) -> F32 { 0.6 + @risen * 0.3 + smoothstep(0, 0.4, @baked) * 0.1 }

// A rounded piece, which is darkest at its top once it's baked. `depth` is how far its top is from
// its edge, and `darkest` is how brown it gets.
fn Dough.piece(self, edit ink: Ink, edge: F32, depth: F32, darkest: F32) {
  height = saturate(-edge / depth)
  ink.shadow(edge - 0.02, 0.04, 0.5)
  ink.fill(
    edge,
    toasted(@baked * (darkest - 0.22 + height * 0.22)) * mix(0.72, 1, smoothstep(0, 0.6, height)),
  )
}

// A cut opens in the oven, and shows the paler crumb.
fn Dough.score(self, edit ink: Ink, distance: F32, width: F32) {
  ink.fill(distance - width * (0.25 + @baked * 0.75), toasted(0.3 - @baked * 0.05) * 0.95)
}

fn Dough.sourdough(self, edit ink: Ink, at: Vec2) {
  edge = circle(at, 0.43 * @size())
  @piece(edit ink, edge, 0.3, 1)
  ink.tint(edge + 0.06, white, smoothstep(0.55, 1, noise(at * 22)) * 0.22)
  folded = at.abs() / @size()
  @score(edit ink, stroke(folded, Vec2.zero(), vec2(0.2, 0.2), 0), 0.05 - folded.length() * 0.1)
}

fn Dough.baguettes(self, edit ink: Ink, at: Vec2) {
  one = vec2(at.x, at.y - (at.y / 0.28).round().clamp(-1, 1) * 0.28)
  edge = stroke(one, vec2(-0.31, 0), vec2(0.31, 0), 0.125 * @size())
  @piece(edit ink, edge, 0.1, 0.78)
  @score(edit ink, max(stripes(one.x + one.y * 1.8, 0.2) * 0.5, edge + 0.075), 0.022)
}

fn Dough.tin_loaves(self, edit ink: Ink, at: Vec2) {
  one = vec2(at.x.abs() - 0.21, at.y)
  ink.fill(box(one, vec2(0.195, 0.41), 0.05), tin * 0.5)
  edge = box(one, vec2(0.185 * @size(), 0.3 + 0.1 * @size()), 0.1)
  @piece(edit ink, edge, 0.14, 0.96)
  @score(edit ink, stroke(one, vec2(0, -0.26), vec2(0, 0.26), 0), 0.018)
}

// A crescent is the part of a ring that's near its top, tapering toward both horns.
fn Dough.croissants(self, edit ink: Ink, at: Vec2) {
  one = at - vec2(0, if at.y < 0.02 { 0.12 } else { 0.53 })
  around = one.x.atan2(-one.y + 0.0001)
  ridge = stripes(around - 0.22, 0.44)
  thickness = (0.165 - around * around * 0.075 + min(ridge, 0.08) * 0.2) * @size()
  edge = (one.length() - 0.37).abs() - thickness
  @piece(edit ink, edge, 0.12, 0.8)
  ink.tint(max(edge + 0.01, ridge * 0.37 - 0.014), toasted(0.28), 0.8)
}

fn Dough.milk_buns(self, edit ink: Ink, one: Vec2, at: Vec2) {
  @piece(edit ink, circle(one, 0.205 * @size()), 0.17, 0.74)

  // The light catches each bun's glaze from the same side.
  shine = one * at.map(shading.sign) - vec2(0.05, -0.06)
  ink.wash(white, smoothstep(0.08, 0.01, shine.length()) * 0.4 * @baked)
}

fn Dough.swirls(self, edit ink: Ink, one: Vec2) {
  edge = circle(one, 0.205 * @size())
  @piece(edit ink, edge, 0.1, 0.62)
  turns = one.length() / (0.08 * @size()) - one.y.atan2(one.x + 0.0001) / tau
  ink.tint(max(edge + 0.025, stripes(turns, 1) * 0.08 - 0.012), cinnamon, 0.6 + @baked * 0.4)
}
