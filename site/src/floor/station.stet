// The machines that trays stop in. Trays go in by a door on the west side, and out on the east.
import ../rules/recipes { Stage }
import ./grid

// `slots` is how many batches a station holds at once.
pub data Shape { width: Int, height: Int, slots: Int }

pub table shape_of(stage: Stage) -> Shape {
  :mix  => Shape { width: 6, height: 3, slots: 2 }
  :rise => Shape { width: 8, height: 9, slots: 9 }
  :bake => Shape { width: 8, height: 5, slots: 4 }
  :cool => Shape { width: 9, height: 9, slots: 12 }
  :ship => Shape { width: 2, height: 3, slots: 2 }
}

// A station that's closed takes no more bookings, and is removed once it has honored those it has.
pub data Station { stage: Stage, left: Int, top: Int, is_closed: Bool = false }

pub fn Station.centered(stage: Stage, x: Int, y: Int) -> Station {
  Station { stage, left: x - shape_of(stage).width / 2, top: y - shape_of(stage).height / 2 }
}

pub fn Station.shape(self) -> Shape { shape_of(@stage) }

pub fn Station.door_row(self) -> Int { @top + @shape().height / 2 }

// The cell outside the way in. Dough begins in a mixer, so that has none.
pub fn Station.inlet(self) -> Int? {
  if @stage == :mix { none } else { grid.cell_at(@left - 1, @door_row()) }
}

pub fn Station.outlet(self) -> Int? {
  if @stage == :ship { none } else { grid.cell_at(@left + @shape().width, @door_row()) }
}

pub fn Station.doors(self) -> List<Int> { [@inlet(), @outlet()].filter_map(door => door) }

// The cells that it covers, leaving out any that are off the floor.
pub fn Station.cells(self) -> List<Int> {
  var cells = List<Int>()
  for y in @top..@top + @shape().height {
    for x in @left..@left + @shape().width {
      if grid.cell_at(x, y) is some(cell) { cells.push(cell) }
    }
  }

  cells
}

pub fn Station.is_on_floor(self) -> Bool {
  @cells().size == @shape().width * @shape().height
    and @doors().size == (if @stage is :mix | :ship { 1 } else { 2 })
}
