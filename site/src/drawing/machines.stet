// The stations, as they look from above with their lids off. Each painter is given a point that's
// measured from the station's center.
import math { pi }
import shading {
  Quad, Rgb, Rgba, Vec2, fract, mix, modulo, noise, saturate, sin, smoothstep, srgb, transparent,
  vec2,
}
import ../bakery { Bakery }
import ../floor/station { Station }
import ../rules/recipes { Stage }
import ./belts { rubber }
import ./digits
import ./ink { Figure, Ink, box, circle, stripes }
import ./places { spiral_pitch, spiral_radius }
import ./tints { tint_for }

pub data Machine {
  stage: Stage,
  center: Vec2,
  half_size: Vec2,
  celsius: F32,
  is_closed: Bool,
  opacity: F32 = 1,
  tint: Rgba = transparent,
}

pub fn machine_of(station: Station, celsius: Int) -> Machine {
  Machine {
    stage: station.stage,
    center: places.center_of(station),
    half_size: places.size_of(station) / 2,
    celsius: F32(celsius),
    is_closed: station.is_closed,
  }
}

pub fn machines_of(bakery: Bakery, shows_traffic: Bool) -> List<Machine> {
  bakery.floor.stations.map((id, station) => Machine {
    ..machine_of(station, bakery.celsius(id)),
    tint: if shows_traffic { tint_for(bakery.stations_percent([id])) } else { transparent },
  })
}

fn Machine.footprint(self, at: Vec2) -> F32 {
  if @stage == :cool { circle(at, 4.5) } else { box(at, @half_size, 0.6) }
}

pub Machine is Figure {
  fn quad(self) -> Quad { Quad.rectangle(@center, @half_size * 2 + 2, 0) }

  fn paint(self, edit ink: Ink, point: Vec2, ticks: F32) {
    at = point - @center
    ink.shadow(@footprint(at - vec2(-0.15, 0.3)), 0.45, 0.5)
    match @stage {
      :mix => paint_mixer(edit ink, at)
      :rise => paint_room(edit ink, at, noise(point * 0.45 + vec2(ticks * 0.03, 0)))
      :bake => paint_oven(edit ink, at, @celsius, noise(point * 1.3 + vec2(0, ticks * 0.3)))
      :cool => paint_spiral(edit ink, at, ticks)
      :ship => paint_dock(edit ink, at)
    }

    ink.dye(@footprint(at), @tint)
    if @stage == :bake { paint_panel(edit ink, at, @celsius) }
    if @is_closed { ink.tape_off(point) }
    ink.paint = ink.paint * @opacity
  }
}

const mint = srgb(0x5fb8a6)
const steel = srgb(0xd5dde2)
const dull_steel = srgb(0x56636f)
const brass = srgb(0xe0ac4e)

fn paint_mixer(edit ink: Ink, at: Vec2) {
  body = box(at, vec2(3, 1.5), 1)
  ink.fill(body, mint * 0.35)
  ink.fill(body + 0.1, mint * (1 - at.y * 0.14))
  ink.fill(box(at - vec2(2.6, 0), vec2(0.42, 0.42), 0.05), rubber)

  from_bowl = at - places.bowl_offset(if at.x < -0.375 { 0 } else { 1 })
  ink.shadow(circle(from_bowl, 1.2), 0.15, 0.6)
  ink.fill(circle(from_bowl, 1.16), steel)
  ink.fill(
    circle(from_bowl, 1.02),
    dull_steel * (0.7 + from_bowl.length_squared() + from_bowl.y * 0.4),
  )
}

const cedar = srgb(0xcf9455)
const room_dusk = srgb(0x1f4a42)
const room_lamp = srgb(0x6fae7c)

fn paint_room(edit ink: Ink, at: Vec2, mist: F32) {
  walls = box(at, vec2(4.12, 4.68), 0.5)
  ink.fill(walls, cedar * 0.35)
  ink.fill(walls + 0.06, cedar)
  ink.fill(walls + 0.24, room_dusk.mix(room_lamp, mist * 0.5 * smoothstep(6, 0, at.length())))

  // Each shelf has six rests for trays.
  shelves = max(stripes(at.y, 1) - 0.4, box(at, vec2(3.02, 4.42), 0))
  ink.tint(shelves, room_lamp, 0.2)
  ink.tint(max(shelves, stripes(at.x, 1) - 0.04), room_dusk, 0.8)
  ink.fill(box(vec2(at.x.abs() - 3.9, at.y), vec2(0.24, 0.4), 0), rubber)
}

const iron = srgb(0x2b2428)
const firebrick = srgb(0x8c3526)
const embers = srgb(0xff9070)
const amber = srgb(0xffb02e)
const orange = srgb(0xff6a1a)
const crimson = srgb(0xf5233c)

// The page's styles give the three heats these same colors.
pub fn fire_color(celsius: F32) -> Rgb {
  amber.mix(orange, saturate((celsius - 180) / 30)).mix(crimson, saturate((celsius - 210) / 30))
}

pub fn warmth(celsius: F32) -> F32 { smoothstep(30, 180, celsius) }

fn paint_oven(edit ink: Ink, at: Vec2, celsius: F32, flicker: F32) {
  body = box(at - vec2(0, 0.05), vec2(4.15, 2.7), 0.5)
  ink.fill(body, iron)
  ink.fill(max(body + 0.08, 0.04 - stripes(at.x + 0.5, 1)), firebrick * 0.8)

  fire = fire_color(celsius) * warmth(celsius)
  chamber = box(at - vec2(0, 0.5), vec2(3.9, 2.02), 0.3)
  ink.fill(chamber - 0.08, iron)
  ink.fill(
    chamber,
    iron * 1.2
      + fire * (embers * (0.1 + flicker * 0.3) + smoothstep(-0.7, 0, chamber).powi(2) * 0.8),
  )

  // A heating element runs along each deck.
  element = (stripes(at.y + sin(at.x * 4 * pi) * 0.16, 1) - 0.06)
  ink.fill(
    max(element, box(at - vec2(0, 0.5), vec2(3, 1.9), 0)),
    iron * 4 + fire * 1.2 + fire.r * 0.06,
  )
  ink.fill(box(vec2(at.x.abs() - 4, at.y), vec2(0.16, 0.4), 0), rubber)
}

// It goes over any tint, so that the heat can still be read.
fn paint_panel(edit ink: Ink, at: Vec2, celsius: F32) {
  fire = fire_color(celsius) * warmth(celsius)
  panel = at - vec2(0, -2.22)
  ink.fill(box(panel, vec2(1.5, 0.66), 0.25), brass * 0.8)
  ink.fill(box(panel, vec2(1.42, 0.58), 0.2), iron * 0.4)
  ink.fill(digits.number(panel / 0.84, celsius) * 0.84, fire + mix(0.25, 0.3, warmth(celsius)))
  knob = vec2(stripes(panel.x.abs() - 2.2, 1), panel.y - 0.14)
  ink.fill(max(circle(knob, 0.22), (panel.x.abs() - 2.7).abs() - 0.9), brass)
}

const frost = srgb(0xa9cfe0)
const deep_frost = srgb(0x38637e)

fn paint_spiral(edit ink: Ink, at: Vec2, ticks: F32) {
  ink.fill(circle(at, 4.6), deep_frost * 0.6)
  ink.fill(circle(at, 4.52), frost)
  ink.fill(circle(at, 4.36), frost.mix(deep_frost, smoothstep(5, 0, at.length()) * 0.6))

  // The two arms alternate, so the nearest lap's number says which way the belt runs.
  half_turns = at.y.atan2(at.x + 0.00001) / pi
  lap = (at.length() / spiral_pitch - half_turns).round()
  radius = (lap + half_turns) * spiral_pitch
  belt = if radius <= spiral_radius { (at.length() - radius).abs() - 0.31 } else { 9 }
  doors = box(vec2(at.x.abs() - 4.2, at.y), vec2(0.5, 0.34), 0.2)
  ink.fill(min(belt, doors), rubber.mix(deep_frost, 0.45))

  direction = modulo(lap, 2) * 2 - 1
  slat = fract(direction * (radius / spiral_radius).powi(2) * 29.5 - ticks)
  ink.tint(max(belt + 0.06, (slat - 0.5).abs() - 0.05), frost, 0.3)
}

fn paint_dock(edit ink: Ink, at: Vec2) {
  ink.fill(box(at - vec2(0.4, 0), vec2(1.4, 1.5), 0.2), dull_steel)
  ink.fill(box(at - vec2(0.4, 0), vec2(1.4, 0.36), 0), rubber)
}
