// The bakery as it's first seen. Work flows east through five bands, and between one kind of
// station and the next, a pair of belts runs north and south to let trays change bands.
import ../rules/recipes { Stage }
import ./floor { Floor }
import ./grid
import ./station { Station, shape_of }

const band_count = 5
const band_height = 10

// Each band has three plots for ovens. An O is an oven, and an o is one that has no belts yet.
const oven_plots: [Str; band_count] = ["OO.", "OOO", "O.o", "OOO", "O.O"]

pub fn first_floor() -> Floor {
  var floor = Floor()
  for band in 0..band_count {
    top = 2 + band * band_height
    is_last = band == band_count - 1
    add_dough_line(edit floor, top + 4, room_left: 15)
    if not is_last { add_dough_line(edit floor, top + 9, room_left: 25) }
    add_ovens(edit floor, top, oven_plots[band])
    add_cooling_line(edit floor, top + 3, spiral_left: 87)
    if not is_last { add_cooling_line(edit floor, top + 8, spiral_left: 77) }
  }

  add_trunks(edit floor, 11, north_end: 6, south_end: 46)
  add_trunks(edit floor, 35, north_end: 2, south_end: 46)
  add_trunks(edit floor, 73, north_end: 5, south_end: 50)
  floor
}

// The rooms stand like bricks, so that each one's belt passes between two of the other column's.
fn add_dough_line(edit floor: Floor, row: Int, room_left: Int) {
  place(edit floor, :mix, 3, row)
  place(edit floor, :rise, room_left, row)
  lay(edit floor, (9, row), (36, row))
}

// Dough comes along the north side of a band's ovens, and bread leaves along the south.
fn add_ovens(edit floor: Floor, top: Int, plots: Str) {
  lay(edit floor, (35, top), (61, top))
  lay(edit floor, (48, top + 8), (74, top + 8))
  for i, plot in plots.bytes {
    left = 40 + 11 * i
    if plot != '.' { place(edit floor, :bake, left, top + 4) }
    if plot == 'O' {
      lay(edit floor, (left - 1, top), (left - 1, top + 4))
      lay(edit floor, (left + 8, top + 4), (left + 8, top + 8))
    }
  }
}

fn add_cooling_line(edit floor: Floor, row: Int, spiral_left: Int) {
  place(edit floor, :cool, spiral_left, row)
  place(edit floor, :ship, 98, row)
  lay(edit floor, (73, row), (97, row))
}

fn add_trunks(edit floor: Floor, column: Int, north_end: Int, south_end: Int) {
  lay(edit floor, (column, north_end), (column, south_end))
  lay(edit floor, (column + 1, south_end), (column + 1, north_end))
}

fn place(edit floor: Floor, stage: Stage, left: Int, door_row: Int) {
  station = Station { stage, left, top: door_row - shape_of(stage).height / 2 }
  _ = floor.add(station) else panic("the layout has no room for a {stage.station}")
}

fn lay(edit floor: Floor, from: (Int, Int), to: (Int, Int)) {
  floor.lay_belt(grid.path_between(cell(from.0, from.1), cell(to.0, to.1)))
}

pub fn cell(x: Int, y: Int) -> Int { grid.cell_at(x, y) else panic("({x}, {y}) is off the floor") }

expect Stage.all.map(stage => first_floor().stations.count((_, it) => it.stage == stage))
  == [9, 9, 12, 9, 9]
