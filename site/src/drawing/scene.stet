// Draws the bakery, from the floor up.
import browser
import gpu
import graphics { Frame, RenderPass }
import shading { Camera2d, Quad, black }
import ../bakery { Bakery }
import ../rules/clock
import ./belts
import ./ground
import ./ink { Ink }

// `time` is in ticks, and runs smoothly between them.
pub fn draw(canvas: HTMLCanvasElement, camera: Camera2d, bakery: Bakery, time: F64) {
  frame = Frame.new(canvas)
  blank = Ink { pixel: camera.size.y / F32(frame.height) }
  ticks = F32(time.floor_mod(F64(clock.day)))
  frame.render_to_screen(black, (edit pass) => {
    pass.camera = camera
    pass.fill(
      pixel => blank.painted((edit ink) => ground.paint(edit ink, pixel.position_2d(), 0)).rgb()
    )
    pass.draw_quads(
      gpu.Buffer.of(belts.belts_of(bakery.floor)),
      :premultiplied,
      belt => Quad.square(belt.at, 0.5),
      (pixel, belt) => blank.painted(
        (edit ink) => belt.paint(edit ink, pixel.position_2d(), ticks)
      ),
    )
  })
}
