// Numbers for a shader to show, as on an oven's panel.
import shading { Vec2, floor, modulo, vec2 }
import ./ink { box }

// A bit for each of the seven segments: the three bars from the top down, then the two uprights on
// the left, and then the two on the right.
const segments: [u32; 10] = [0x7d, 0x60, 0x37, 0x67, 0x6a, 0x4f, 0x5f, 0x61, 0x7f, 0x6f]

// The distance to a number of three digits, which is 1 high and centered on the origin.
pub fn number(at: Vec2, value: F32) -> F32 {
  place = (at.x / 0.8).round().clamp(-1, 1)
  unit: F32 = if place < -0.5 { 100 } else if place < 0.5 { 10 } else { 1 }
  if value < unit { return 9 }
  digit(at - vec2(place * 0.8, 0), modulo(floor((value + 0.5) / unit), 10).to_int_clamped(0, 9))
}

fn digit(at: Vec2, value: Int) -> F32 {
  // A one is drawn in the middle of its place, or 210 would read as two numbers.
  if value == 1 { return box(at, vec2(0.085, 0.5), 0.07) }
  lit = segments[value]
  var distance: F32 = 9
  for k in 0..3 {
    bar = box(at - vec2(0, F32(k) * 0.42 - 0.42), vec2(0.28, 0.085), 0.07)
    if (lit & (u32(1) << k)) != 0 { distance = min(distance, bar) }
  }

  for k in 0..4 {
    middle = vec2(F32(k / 2) * 0.42 - 0.21, F32(k % 2) * 0.42 - 0.21)
    upright = box(at - middle, vec2(0.085, 0.28), 0.07)
    if (lit & (u32(8) << k)) != 0 { distance = min(distance, upright) }
  }

  distance
}

expect number(vec2(0, 0), 180) < 0 and number(vec2(0.8, 0), 180) > 0
expect number(vec2(-1.01, 0.21), 240) < 0 and number(vec2(-1.01, -0.21), 240) > 0
