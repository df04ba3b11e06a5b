// The vans in the yard, their loads, and the awnings over the docks.
import shading { Quad, Rgb, Vec2, saturate, smoothstep, srgb, vec2, white }
import ../bakery { Bakery }
import ../yard { Van, driving_ticks }
import ./bread { Dough }
import ./ink { Figure, Ink, box, circle, stripes }
import ./paths { Pose }
import ./places
import ./trays { Tray }

const paints: [Rgb; 4] = [srgb(0x4fb3a5), srgb(0xe2574c), srgb(0xf4e6c4), srgb(0x5b8fd9)]

// A van that's this far from its dock has faded into the distance.
const driving_distance: F32 = 22

// `away` is 0 for a van that's at its dock, and 1 for one that's out of sight.
pub data Truck { center: Vec2, color: Rgb, away: F32 }

// All the vans that are in sight, and the trays on them.
pub data Fleet { trucks: List<Truck> = [], loads: List<Tray> = [] }

pub fn fleet_of(bakery: Bakery, time: F64) -> Fleet {
  var fleet = Fleet {}
  for _, van in bakery.yard.waiting {
    fleet.add(bakery, van, F32(2.0 - (time - F64(van.called)) / F64(driving_ticks)))
  }

  for departure in bakery.yard.leaving {
    fleet.add(bakery, departure.van, F32((time - F64(departure.time)) / F64(driving_ticks)))
  }

  fleet
}

// Each batch is a stack of trays, of which only the top one shows.
fn Fleet.add(edit self, bakery: Bakery, van: Van, driven: F32) {
  away = saturate(driven).powi(2)
  center = places.center_of(bakery.floor.station(van.dock)) + vec2(5 + away * driving_distance, 0)
  @trucks.push(Truck { center, color: paints[(van.dock / 2 + van.number) % paints.size], away })
  for i, recipe in van.load {
    at = center + vec2(0.62 - F32(i / 2) * 0.98, F32(i % 2) * 1.04 - 0.52)
    @loads.push(Tray {
      pose: Pose { at, scale: opacity(away) },
      dough: Dough { recipe, risen: 1, baked: 1 },
    })
  }
}

fn opacity(away: F32) -> F32 { max(smoothstep(1, 0.6, away), 0.001) }

const tire = srgb(0x15151a)
const planks = srgb(0x6b4a30)
const glass = srgb(0x20344a)
const headlamp = srgb(0xfff0b8)

pub Truck is Figure {
  fn quad(self) -> Quad { Quad.rectangle(@center + vec2(1.5, 0), vec2(11, 4.6), 0) }

  fn paint(self, edit ink: Ink, point: Vec2, _: F32) {
    at = vec2(point.x - @center.x, (point.y - @center.y).abs())
    ink.shadow(box(point - @center - vec2(0, 0.25), vec2(3.2, 1.4), 0.5), 0.4, 0.6)
    ink.fill(box(vec2(at.x.abs() - 2, at.y - 1.25), vec2(0.45, 0.22), 0.1), tire)

    ink.fill(box(at - vec2(2.2, 0), vec2(1, 1.18), 0.55), @color * 0.8)
    ink.fill(box(at - vec2(2.25, 0), vec2(0.35, 0.98), 0.25), glass)
    ink.fill(box(at - vec2(1.8, 0), vec2(0.45, 1.05), 0.2), @color.mix(white, 0.15))
    ink.fill(circle(at - vec2(3.05, 0.75), 0.16), headlamp * 3)

    bed = box(at + vec2(0.85, 0), vec2(2.25, 1.32), 0.2)
    ink.fill(bed, @color)
    ink.fill(bed + 0.2, planks * (0.6 + 0.4 * smoothstep(0, 0.06, stripes(at.y, 0.45))))

    ahead = at.x - 3.1
    beam = smoothstep(0.3 + ahead * 0.35, 0, (at.y - 0.75).abs()) * smoothstep(3.8, 0, ahead)
    if ahead > 0 { ink.glow(headlamp * beam * smoothstep(0, 0.01, @away) * 2) }
    ink.paint = ink.paint * opacity(@away)
  }
}

// Trays pass under an awning on their way into a van.
pub data Awning { center: Vec2 }

pub fn awnings_of(bakery: Bakery) -> List<Awning> {
  bakery.floor.open_stations(:ship)
    .map(dock => Awning { center: places.center_of(bakery.floor.station(dock)) + vec2(0.9, 0) })
}

const canvas_red = srgb(0xd8443c)
const canvas_white = srgb(0xfff4e0)

pub Awning is Figure {
  fn quad(self) -> Quad { Quad.square(@center, 2.2) }

  fn paint(self, edit ink: Ink, point: Vec2, _: F32) {
    at = point - @center
    scallops = circle(vec2(at.x.abs() - 0.85, stripes(at.y, 0.5)), 0.25)
    edge = max(min(at.x.abs() - 0.85, scallops), at.y.abs() - 1.75)
    ink.shadow(edge, 0.3, 0.5)
    cloth = canvas_white.mix(canvas_red, ink.coverage(0.25 - stripes(at.y, 1)))
    ink.fill(edge, cloth * (if at.x < 0 { 0.75 } else { 1 }))
  }
}
