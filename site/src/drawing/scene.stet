// Draws the bakery, from the floor up.
import browser
import gpu
import graphics { Frame, RenderPass, Texture }
import shading { Camera2d, black }
import ../bakery { Bakery }
import ../rules/clock
import ./belts
import ./ground
import ./heat
import ./ink { Figure, Ink }
import ./machines
import ./overlay { Overlay }
import ./threads
import ./places { floor_size }
import ./props
import ./sky { Sky, sky_at }
import ./steam
import ./tints
import ./trays
import ./vans

// `time` is in ticks, and runs smoothly between them.
pub fn draw(
  canvas: HTMLCanvasElement,
  camera: Camera2d,
  bakery: Bakery,
  time: F64,
  overlay: Overlay,
) {
  var frame = Frame.new(canvas)
  blank = Ink { pixel: camera.size.y / F32(frame.height) }
  ticks = F32(time.floor_mod(F64(clock.day)))
  fleet = vans.fleet_of(bakery, time)
  heat_map = heat.draw_map(edit frame, bakery, time)
  frame.render_to_screen(black, (edit pass) => {
    pass.camera = camera
    draw_ground(edit pass, sky_at(ticks), heat_map, blank)
    draw_all(edit pass, props.props_of(bakery.floor, ticks), blank, ticks)
    if overlay.shows_traffic { draw_all(edit pass, tints.verges_of(bakery), blank, ticks) }
    draw_all(edit pass, belts.belts_of(bakery, overlay.shows_traffic), blank, ticks)
    draw_all(edit pass, threads.sparks_of(bakery, time) + overlay.stitches, blank, ticks)
    draw_all(edit pass, machines.machines_of(bakery, overlay.shows_traffic), blank, ticks)
    draw_all(edit pass, trays.bowls_of(bakery, time), blank, ticks)
    draw_all(edit pass, fleet.trucks, blank, ticks)
    draw_all(edit pass, trays.trays_of(bakery, time) + fleet.loads, blank, ticks)
    draw_all(edit pass, vans.awnings_of(bakery), blank, ticks)
    draw_all(edit pass, steam.puffs_of(bakery, time), blank, ticks)
    draw_light(edit pass, sky_at(ticks), heat_map)
    draw_all(edit pass, overlay.ghosts, blank, ticks)
    draw_all(edit pass, overlay.sketches, blank, ticks)
    draw_all(edit pass, overlay.halos, blank, ticks)
  })
}

fn draw_ground(edit pass: RenderPass, sky: Sky, heat_map: Texture, blank: Ink) {
  pass.fill(pixel => {
    tile = ground.middle_of_tile(pixel.position_2d())
    here = heat_map.sample(tile / floor_size)
    toast = sky.toast(tile, here.r) + min(here.g, 1.2) * 0.3
    color = blank.painted((edit ink) => ground.paint(edit ink, pixel.position_2d(), toast)).rgb()
    color + sky.sunbeams(pixel.position_2d()) * (color * 0.9 + 0.22)
  })
}

fn draw_light(edit pass: RenderPass, sky: Sky, heat_map: Texture) {
  pass.fill_with_alpha(:multiply, pixel => {
    point = pixel.position_2d()
    sky.light(point, heat_map.sample(point / floor_size).b).opaque()
  })
}

fn draw_all<T: Figure + Plain>(edit pass: RenderPass, figures: [T], blank: Ink, ticks: F32) {
  pass.draw_quads(
    gpu.Buffer.of(figures),
    :premultiplied,
    figure => figure.quad(),
    (pixel, figure) => blank.painted(
      (edit ink) => figure.paint(edit ink, pixel.position_2d(), ticks)
    ),
  )
}
