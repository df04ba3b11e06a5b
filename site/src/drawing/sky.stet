// The time of day, as the picture shows it.
import shading { Rgb, Vec2, saturate, smoothstep, srgb, vec2, white }
import ../rules/clock
import ./ground
import ./ink { stripes }
import ./places { floor_size }

// These all go from 0 to 1. `night` is how much of it has gone, `sunrise` peaks at dawn, and
// `mopped` is how far across the floor the day's cleaners have got.
pub data Sky { night: F32, sunrise: F32, daylight: F32, mopped: F32 }

pub fn sky_at(ticks: F32) -> Sky {
  hours_past_dawn = (ticks - F32(clock.night_length)) / F32(clock.hour)
  Sky {
    night: saturate(ticks / F32(clock.night_length)),
    sunrise: smoothstep(-2.2, -0.2, hours_past_dawn) * smoothstep(3.5, 0.8, hours_past_dawn),
    daylight: smoothstep(-1.2, 1.5, hours_past_dawn) * smoothstep(14.8, 12, hours_past_dawn),
    mopped: saturate((hours_past_dawn - 4) / 8),
  }
}

expect sky_at(0) == Sky { night: 0, sunrise: 0, daylight: 0, mopped: 0 }
expect sky_at(F32(clock.night_length)).sunrise == 1
expect sky_at(F32(clock.day - 1)) == Sky { night: 1, sunrise: 0, daylight: 0, mopped: 1 }

// How brown the floor is. It starts round the ovens, where `warmth` is high, and spreads.
pub fn Sky.toast(self, point: Vec2, warmth: F32) -> F32 {
  unmopped = smoothstep(-8, 0, point.x + point.y * 0.3 - @mopped * (floor_size.x + 40) + 8)
  saturate(@night * (1 + saturate(warmth) * 0.3) - 0.27) * 0.85 * unmopped
}

const moonlight = srgb(0x4c5c9c)
const first_light = srgb(0xffc8a4)
const lamplight = srgb(0xffd58a)
const dim_room = srgb(0xe4d5c8)
const firelight = srgb(0xffead0)
const sunbeam = srgb(0xffd898)

// What every color is multiplied by. `glow` is the light from the ovens nearby.
pub fn Sky.light(self, point: Vec2, glow: F32) -> Rgb {
  from_lamp = vec2(stripes(point.x - 10, 20), stripes(point.y - 9, 17.5)).length()
  inside =
    dim_room.mix(white, smoothstep(14, 2, from_lamp) * 0.8).mix(firelight, saturate(glow) * 0.8)

  // There's a lamp over each loading bay.
  nearest_bay = ((point.y - 5.5) / 5).round().clamp(0, 8) * 5 + 5.5
  from_bay = vec2((point.x - floor_size.x - 3.5) * 0.45, point.y - nearest_bay)
  outside = moonlight.mix(first_light, @sunrise * 0.9)
    + lamplight * smoothstep(3.6, 0.9, from_bay.length()) * 0.9 * (1 - @sunrise)
  outside.mix(inside, smoothstep(1, 0.4, ground.indoors(point))).mix(white, @daylight).min(white)
}

// The low sun comes through the east windows, and reaches farther in as it grows stronger.
pub fn Sky.sunbeams(self, point: Vec2) -> Rgb {
  depth = floor_size.x - point.x
  blur = 0.2 + max(depth, 0) * 0.02
  beam = smoothstep(1.3 + blur, 1.3 - blur, stripes(point.y - depth * 0.22 - 3, 10))
  reach = smoothstep(1 + 95 * @sunrise, 0, depth) * smoothstep(0.3, -0.3, ground.indoors(point))
  sunbeam * (reach * @sunrise * beam)
}
