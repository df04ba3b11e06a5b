// What every shader paints with. A shape is given as the distance to its edge, which is negative
// inside it, and all lengths are in cells of the floor.
import shading { Quad, Rgb, Rgba, Vec2, black, saturate, smoothstep, srgb, transparent, vec2 }

// Layers of paint, premultiplied. `pixel` is how wide a pixel is, and edges fade over that.
pub data Ink { pixel: F32, paint: Rgba = transparent }

// Something that's drawn inside a quad. `point` is on the floor, and `ticks` are since dusk.
pub trait Figure {
  quad(self) -> Quad
  paint(self, edit ink: Ink, point: Vec2, ticks: F32)
}

// The color that `artist` leaves, starting from this ink.
pub inline fn Ink.painted(self, artist: fn(edit Ink)) -> Rgba {
  var ink = self
  artist(edit ink)
  ink.paint
}

pub fn Ink.coverage(self, distance: F32) -> F32 { saturate(0.5 - distance / @pixel) }

pub fn Ink.wash(edit self, color: Rgb, alpha: F32) { @paint = @paint.mix(color.opaque(), alpha) }

pub fn Ink.fill(edit self, distance: F32, color: Rgb) { @wash(color, @coverage(distance)) }

pub fn Ink.tint(edit self, distance: F32, color: Rgb, alpha: F32) {
  @wash(color, @coverage(distance) * alpha)
}

pub fn Ink.shadow(edit self, distance: F32, blur: F32, alpha: F32) {
  @wash(shade, smoothstep(blur, -blur, distance) * alpha)
}

pub fn Ink.glow(edit self, light: Rgb) { @paint += light.with_alpha(0) }

// Gives a shape one color, and keeps a little of its light and shade. A clear color does nothing.
pub fn Ink.dye(edit self, distance: F32, color: Rgba) {
  lightness = max(@paint.r * 0.2 + @paint.g * 0.7 + @paint.b * 0.1, 0).sqrt()
  @tint(distance, color.rgb() * (0.6 + lightness * 0.7), color.a)
}

// Stripes whatever has been painted, to show that it's closing.
pub fn Ink.tape_off(edit self, point: Vec2) {
  stripe = @coverage(stripes(point.x + point.y, 1) - 0.22)
  @paint = @paint.mix(tape.opaque() * @paint.a, stripe * 0.55)
}

const tape = srgb(0xffe14a)
const shade = srgb(0x24121a)

pub fn circle(at: Vec2, radius: F32) -> F32 { at.length() - radius }

pub fn box(at: Vec2, half_size: Vec2, rounding: F32) -> F32 {
  outside = at.abs() - half_size + rounding
  outside.max(Vec2.zero()).length() + min(max(outside.x, outside.y), 0) - rounding
}

pub fn stroke(at: Vec2, from: Vec2, to: Vec2, radius: F32) -> F32 {
  along = saturate((at - from).dot(to - from) / (to - from).length_squared())
  (at - from.mix(to, along)).length() - radius
}

pub fn outline(distance: F32, width: F32) -> F32 { distance.abs() - width / 2 }

// The distance to the nearest of a row of lines, one of which passes through 0.
pub fn stripes(x: F32, spacing: F32) -> F32 { (x - (x / spacing).round() * spacing).abs() }

// The same random number from 0 to 1 for a point with whole coordinates, each time that it's asked.
pub fn speckle(point: Vec2) -> F32 {
  shading.random(point.x.to_int_clamped(-999, 999) + point.y.to_int_clamped(-999, 999) * 2003)
}

const cream = srgb(0xfbf0d6)
const straw = srgb(0xf2cf8a)
const golden = srgb(0xdb8c2e)
const crust = srgb(0x8a3f14)

// The color of dough as it goes from raw at 0 to well baked at 1.
pub fn toasted(amount: F32) -> Rgb {
  cream
    .mix(straw, saturate(amount / 0.33))
    .mix(golden, saturate((amount - 0.33) / 0.33))
    .mix(crust, saturate((amount - 0.66) / 0.34))
}
