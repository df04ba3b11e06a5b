// The tool that's in hand, and what it does with a tap or a drag on the floor.
import shading { Vec2, vec2 }
import widgets/toasts
import ../drawing/overlay { Overlay, subject_at }
import ../drawing/places { cell_under, middle_of, nearest_cell }
import ../floor/grid { Direction }
import ../floor/strokes
import ../rules/recipes { Stage }
import ./choice
import ./game
import ./pace

pub table Tool | label: Str | shortcut: Str | builds: Stage? {
  look         | "Look"     | "l"           | none
  belt         | "Belt"     | "b"           | none
  oven         | "Oven"     | "o"           | :bake
  room         | "Room"     | "r"           | :rise
  spiral       | "Spiral"   | "s"           | :cool
  mixer        | "Mixer"    | "m"           | :mix
  erase        | "Remove"   | "x"           | none
}

table hint_for(tool: Tool) -> Str {
  :look   => "Tap a tray to see its bookings. Drag to move, and scroll or pinch to zoom."
  :belt   => "Drag the way that the trays should go. Belts join wherever they cross."
  :oven   => "Tap bare floor to add an oven. It joins itself to belts nearby."
  :room   => "Tap bare floor to add a rising room. You may have to clear a space."
  :spiral => "Tap bare floor to add a cooling spiral. You may have to clear a space."
  :mixer  => "Tap bare floor to add a mixer. It joins itself to belts nearby."
  :erase  => "Tap a station or drag along a belt. It goes once its mixed dough has passed."
}

pub var tool = Tool.look

// The cell that the pointer is over, and the one where a drag began.
var hovered: Int? = none
var anchor: Int? = none

// Whether it was the keyboard that last moved `hovered`.
var is_using_keys = false

pub fn hint() -> Str {
  if not @is_using_keys {
    hint_for(@tool)
  } else if is_dragging() {
    "Go to the other end and press Enter again, or press Escape to let go."
  } else {
    "Arrows move, and go faster with Shift. Enter uses the tool."
  }
}

pub fn pick_up(chosen: Tool) { (@tool, @anchor) = (chosen, none) }

// Whether a drag is the tool's, and not the camera's.
pub fn is_dragging() -> Bool { @anchor is not none }

pub fn press(point: Vec2) {
  (@hovered, @is_using_keys) = (cell_under(point), false)
  if @tool is :belt | :erase { @anchor = @hovered }
}

// A drag that leaves the floor stays at the last cell that it was on.
pub fn move(point: Vec2) {
  @is_using_keys = false
  if cell_under(point) is not none or not is_dragging() { @hovered = cell_under(point) }
}

pub fn cancel() { (@anchor, @hovered, @is_using_keys) = (none, none, false) }

pub fn finish_drag() {
  cells = dragged_cells()
  @anchor = none
  if @tool == :belt { game.lay_belt(cells) } else { game.close_belts(cells) }
}

fn dragged_cells() -> List<Int> {
  (some(from), some(to)) = (@anchor, @hovered) else return []
  if @tool == :erase { return grid.path_between(from, to) }
  if from == to {
    []
  } else {
    strokes.belt_between(from, to, game.bakery.floor, game.bakery.survey.loose_doors)
  }
}

pub fn tap(point: Vec2) {
  @anchor = none
  if @tool == :look {
    return choice.choose(subject_at(point, game.bakery, pace.time()))
  }

  cell = cell_under(point) else return
  if @tool.builds is some(stage) {
    if not game.build(strokes.station_near(cell, stage, game.bakery.floor)) {
      toasts.show("There's no room for a new {stage.station} there.", kind: :warning, duration: 3s)
    }
  } else if @tool == :erase {
    remove(cell)
  }
}

// A second tap on a station that's still closing opens it again.
fn remove(cell: Int) {
  id = game.bakery.floor.tiles[cell].station else return game.close_belts([cell])
  station = game.bakery.floor.station(id)
  if station.stage == :ship {
    return toasts.show("The docks are part of the building.", duration: 3s)
  }

  game.set_closed(id, not station.is_closed)
}

// Adds a picture of what the tool would do.
pub fn preview(edit shown: Overlay) {
  cell = @hovered else return
  if @tool.builds is some(stage) {
    shown.propose_station(strokes.station_near(cell, stage, game.bakery.floor), game.bakery.floor)
  } else if @tool != :look {
    shown.propose_belt(
      if is_dragging() { dragged_cells() } else { [cell] },
      is_removal: @tool == :erase,
    )
  } else if @is_using_keys {
    shown.mark_cursor(cell)
  }
}

// ## The keyboard
// The arrows move a cursor from cell to cell, in place of the pointer.

pub fn cursor() -> Vec2? {
  if @is_using_keys { @hovered.map(middle_of) } else { none }
}

// The cursor goes on from where it or the pointer is, or else from `home`.
pub fn move_cursor(direction: Direction, cells: Int, home: Vec2) {
  from = @hovered.map(middle_of) else home
  @hovered = nearest_cell(from + vec2(F32(direction.dx), F32(direction.dy)) * F32(cells))
  @is_using_keys = true
}

// A drag takes one call at each end. If the cursor isn't showing yet, this only shows it.
pub fn use_at_cursor(home: Vec2) {
  point = cursor() else return move_cursor(:east, 0, home)
  is_on_station = game.bakery.floor.tiles[nearest_cell(point)].station is not none
  if is_dragging() {
    finish_drag()
  } else if @tool == :belt or (@tool == :erase and not is_on_station) {
    @anchor = @hovered
  } else {
    tap(point)
  }
}

pub fn let_go() { @anchor = none }
