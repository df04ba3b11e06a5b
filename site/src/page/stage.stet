// The canvas: it draws a frame whenever the browser wants one, and passes on the pointer and keys.
import browser
import gpu
import graphics
import shading { Vec2 }
import extra/gestures
import extra/zoomable/buttons
import ../drawing/overlay { Overlay }
import ../drawing/places { middle_of }
import ../drawing/scene
import ../floor/grid { Direction }
import ./cards { Card }
import ./camera { Camera }
import ./choice
import ./game
import ./legend { Legend }
import ./pace
import ./tools
import ./signs { Signs }

var camera = Camera()

var screen: HTMLCanvasElement? = none
var has_gpu: Bool? = none
var pointers = gestures.Pointers.new()

// A browser may take its GPU away, as after a long sleep, and then have none for a while.
task find_gpu {
  loop {
    @has_gpu = await gpu.start()
    if @has_gpu == true {
      await gpu.lost()
      @has_gpu = none
    }

    await sleep(2s)
  }
}

task play {
  run while @has_gpu == true and @screen is some(canvas)

  var last_frame = await Window.next_frame()
  loop {
    now = await Window.next_frame()

    // A hidden tab gets no frames, so the gap is limited.
    seconds = min(now - last_frame, 250.0) / 1000.0
    choice.advance(seconds)
    pace.advance(seconds)
    last_frame = now
    graphics.resize_to_display(canvas)
    @camera.resize(F64(canvas.client_width), F64(canvas.client_height))
    scene.draw(canvas, @camera.rectangle(), game.bakery, pace.time(), current_overlay())
  }
}

fn current_overlay() -> Overlay {
  var shown = Overlay { shows_traffic: legend.is_on }
  if choice.chosen is some(subject) {
    shown.point_out(subject, game.bakery, pace.time(), F32(choice.seconds_since_chosen))
  }

  shown.mark_loose_doors(game.bakery)
  tools.preview(edit shown)
  shown
}

// Marks a cell of belt in the middle of the view, where the keyboard's cursor will then start.
pub fn show_belt(cell: Int) {
  choice.choose(:belt(cell))
  tools.cancel()
  @camera.center_on(middle_of(cell))
  Window.focus("floor")
}

// ## The pointer
// One finger or the main button works the tool. Anything else moves the camera.

fn point_of(event: PointerEvent) -> Vec2 { @camera.point_under(event.x, event.y) }

fn press(event: PointerEvent) {
  @pointers.press(event)
  if @pointers.count() == 1 and event.button == 0 {
    tools.press(point_of(event))
  } else {
    tools.cancel()
  }
}

fn move(event: PointerEvent) {
  if @pointers.move(event) is some(motion) and not tools.is_dragging() { @camera.follow(motion) }
  tools.move(point_of(event))
}

fn lift(event: PointerEvent) {
  if @pointers.lift(event) {
    if event.button == 0 { tools.tap(point_of(event)) }
  } else if tools.is_dragging() {
    tools.finish_drag()
  }

  // Nothing hovers after a tap, so what was just built isn't covered by a preview of another.
  tools.cancel()
}

// After a tap, the browser would click whatever is then under the finger, such as a card that the
// tap has just opened. That click is also what would have given the floor the focus.
fn end_touch(event: BasicEvent) {
  event.prevent_default()
  if @screen is some(canvas) { canvas.focus(focus_visible: false) }
}

fn cancel(event: PointerEvent) {
  @pointers.cancel(event)
  tools.cancel()
}

// ## The keyboard
// The arrows and Enter work the tool, and the camera follows. The keys +, - and 0 zoom.

const cells_with_shift = 5

table arrow_of(name: Str) -> Direction? {
  "ArrowRight" => :east
  "ArrowDown"  => :south
  "ArrowLeft"  => :west
  "ArrowUp"    => :north
  else         => none
}

fn steer(event: KeyEvent) {
  canvas = @screen else return
  if event.ctrl or event.alt or event.meta { return }
  if arrow_of(event.key) is some(direction) {
    tools.move_cursor(direction, if event.shift { cells_with_shift } else { 1 }, @camera.middle())
  } else if event.key is "Enter" | " " {
    if not event.repeat { tools.use_at_cursor(@camera.middle()) }
  } else if event.key == "Escape" {
    tools.let_go()
  } else {
    motion = gestures.key(event, F64(canvas.client_width), F64(canvas.client_height)) else return
    @camera.follow(motion)
  }

  event.prevent_default()
  if tools.cursor() is some(point) { @camera.bring_into_view(point) }
}

pub view Stage() {
  <div class="stage">
    <canvas
      id="floor"
      role="application"
      aria-label="A bakery from above. Trays ride belts from mixers through rising rooms, ovens and cooling spirals to vans."
      on.mount={@screen = element}
      tabindex="0"
      class.working={tools.tool != :look}
      on.keydown={steer(event)}
      on.pointerdown={press(event)}
      on.pointermove={move(event)}
      on.pointerup={lift(event)}
      on.touchend={end_touch(event)}
      on.pointercancel={cancel(event)}
      on.pointerleave={if not tools.is_dragging() { tools.cancel() }}
      on.contextmenu.prevent={}
      on.wheel.prevent={@camera.follow(gestures.wheel(event, always_zooms: true))}
    ></canvas>
    <Signs place={@camera.placement()}/>
    <Legend/>
    <Card/>
    <buttons.Buttons
      can_zoom_in={@camera.can_zoom_in()}
      can_zoom_out={@camera.can_zoom_out()}
      on.zoom={@camera.zoom(value)}
    />
    if @has_gpu == false {
      <p class="no-gpu">"This page needs a browser that has WebGPU."</p>
    }
  </div>
}
