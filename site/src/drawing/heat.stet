// A small map of the floor's heat. Its red is the warmth of the ovens round about, its green is the
// ripples that they send out, and its blue is their glow.
import gpu
import graphics { Frame, Texture }
import math { tau }
import shading { Camera2d, Quad, Rgb, Vec2, cos, rgb, smoothstep, transparent }
import ../bakery { Bakery }
import ../floor/grid
import ./machines
import ./places { floor_size }

const reach: F32 = 34
const wavelength: F32 = 4
const ripple_ticks: F32 = 64

// `age` runs from 0 to 1.
data Ripple { center: Vec2, age: F32 }

data Hearth { center: Vec2, warmth: F32 }

pub fn draw_map(edit frame: Frame, bakery: Bakery, time: F64) -> Texture {
  frame.render_to_texture(grid.width * 2, grid.height * 2, transparent, (edit pass) => {
    pass.camera = Camera2d { top_left: Vec2.zero(), size: floor_size }
    pass.draw_quads(
      gpu.Buffer.of(hearths_of(bakery)),
      :add,
      hearth => Quad.square(hearth.center, reach),
      (pixel, hearth) => hearth.heat_at(pixel.position_2d()).opaque(),
    )
    pass.draw_quads(
      gpu.Buffer.of(ripples_of(bakery, time)),
      :add,
      ripple => Quad.square(ripple.center, ripple.radius() + 2),
      (pixel, ripple) => ripple.heat_at(pixel.position_2d()).opaque(),
    )
  })
}

fn hearths_of(bakery: Bakery) -> List<Hearth> {
  bakery.floor.open_stations(:bake).map(id => Hearth {
    center: places.center_of(bakery.floor.station(id)),
    warmth: machines.warmth(F32(bakery.celsius(id))),
  })
}

fn Hearth.heat_at(self, point: Vec2) -> Rgb {
  distance = (point - @center).length()
  rgb(smoothstep(reach, 0, distance) * 0.2, 0, smoothstep(9, 2, distance) * @warmth)
}

// A ripple starts when a batch leaves an oven's first deck. With one for every deck, they'd blur.
fn ripples_of(bakery: Bakery, time: F64) -> List<Ripple> {
  var ripples = List<Ripple>()
  for _, batch in bakery.schedule.batches {
    bake = batch.step(:bake)
    age = F32(time - F64(bake.to)) / ripple_ticks
    if bake.slot == 0 and 0 <= age < 1 and bakery.floor.stations.get(bake.station) is some(oven) {
      ripples.push(Ripple { center: places.center_of(oven), age })
    }
  }

  ripples
}

fn Ripple.radius(self) -> F32 { 2 + @age * 56 }

// A fainter ring follows the first.
fn Ripple.heat_at(self, point: Vec2) -> Rgb {
  behind = @radius() - (point - @center).length()
  waves = 0.5 - cos(behind * tau / wavelength) * 0.5
  envelope = smoothstep(-0.1, 0, behind) * smoothstep(wavelength * 2.4, 0, behind)
  rgb(0, waves * envelope * (1 - @age) * 1.2, 0)
}
