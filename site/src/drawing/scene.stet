// Draws the bakery, from the floor up.
import browser
import gpu
import graphics { Frame, RenderPass }
import shading { Camera2d, black }
import ../bakery { Bakery }
import ../rules/clock
import ./belts
import ./ground
import ./ink { Figure, Ink }
import ./machines
import ./trays

// `time` is in ticks, and runs smoothly between them.
pub fn draw(canvas: HTMLCanvasElement, camera: Camera2d, bakery: Bakery, time: F64) {
  frame = Frame.new(canvas)
  blank = Ink { pixel: camera.size.y / F32(frame.height) }
  ticks = F32(time.floor_mod(F64(clock.day)))
  frame.render_to_screen(black, (edit pass) => {
    pass.camera = camera
    pass.fill(
      pixel => blank.painted((edit ink) => ground.paint(edit ink, pixel.position_2d(), 0)).rgb()
    )
    draw_all(edit pass, belts.belts_of(bakery.floor), blank, ticks)
    draw_all(edit pass, machines.machines_of(bakery), blank, ticks)
    draw_all(edit pass, trays.bowls_of(bakery, time), blank, ticks)
    draw_all(edit pass, trays.trays_of(bakery, time), blank, ticks)
  })
}

fn draw_all<T: Figure + Plain>(edit pass: RenderPass, figures: [T], blank: Ink, ticks: F32) {
  pass.draw_quads(
    gpu.Buffer.of(figures),
    :premultiplied,
    figure => figure.quad(),
    (pixel, figure) => blank.painted(
      (edit ink) => figure.paint(edit ink, pixel.position_2d(), ticks)
    ),
  )
}
