// The canvas: it draws a frame whenever the browser wants one, and passes on what the pointer does.
import browser
import gpu
import graphics
import extra/gestures
import extra/zoomable/buttons
import ../drawing/overlay { Overlay, subject_at }
import ../drawing/scene
import ./cards { Card }
import ./camera { Camera }
import ./game

pub var camera = Camera()

var screen: HTMLCanvasElement? = none
var has_gpu: Bool? = none
var pointers = gestures.Pointers.new()

// A browser may take its GPU away, as after a long sleep, and then have none for a while.
task find_gpu {
  loop {
    @has_gpu = await gpu.start()
    if @has_gpu == true {
      await gpu.lost()
      @has_gpu = none
    }

    await sleep(2s)
  }
}

task play {
  run while @has_gpu == true and @screen is some(canvas)

  var last_frame = await Window.next_frame()
  loop {
    now = await Window.next_frame()

    // A hidden tab gets no frames, so the gap is limited.
    game.advance(min(now - last_frame, 250.0) / 1000.0)
    last_frame = now
    graphics.resize_to_display(canvas)
    @camera.resize(F64(canvas.client_width), F64(canvas.client_height))
    scene.draw(canvas, @camera.rectangle(), game.bakery, game.time(), current_overlay())
  }
}

fn current_overlay() -> Overlay {
  var shown = Overlay {}
  if game.chosen is some(subject) {
    shown.point_out(subject, game.bakery, game.time(), F32(game.seconds_since_chosen))
  }

  shown
}

fn lift(event: PointerEvent) {
  if @pointers.lift(event) {
    game.choose(subject_at(@camera.point_under(event.x, event.y), game.bakery, game.time()))
  }
}

pub view Stage() {
  <div class="stage">
    <canvas
      role="img"
      aria-label="A bakery from above. Trays ride belts from mixers through rising rooms, ovens and cooling spirals to vans."
      on.mount={@screen = element}
      on.pointerdown={@pointers.press(event)}
      on.pointermove={if @pointers.move(event) is some(motion) { @camera.follow(motion) }}
      on.pointerup={lift(event)}
      on.pointercancel={@pointers.cancel(event)}
      on.wheel.prevent={@camera.follow(gestures.wheel(event, always_zooms: true))}
    ></canvas>
    <Signs/>
    <Card/>
    <buttons.Buttons
      can_zoom_in={@camera.can_zoom_in()}
      can_zoom_out={@camera.is_moved()}
      on.zoom={@camera.zoom(value)}
    />
    if @has_gpu == false {
      <p class="no-gpu">"This page needs a browser that has WebGPU."</p>
    }
  </div>
}

data Sign { key text: Str, column: F64 }

const signs = [
  Sign { text: "Mixers", column: 6.0 },
  Sign { text: "Rising rooms", column: 24.0 },
  Sign { text: "Ovens", column: 55.0 },
  Sign { text: "Cooling spirals", column: 86.5 },
  Sign { text: "Vans", column: 104.0 },
]

// These hang on the north wall.
view Signs() {
  live place = @camera.placement()

  for sign in signs {
    <span
      class="sign"
      style.left="{@place.x + sign.column * @place.scale}px"
      style.top="{@place.y - 0.35 * @place.scale}px"
    >
      {sign.text}
    </span>
  }
}
