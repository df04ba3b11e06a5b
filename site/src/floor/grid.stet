// The floor's cells, which are numbered in rows from its north-west corner.

pub const width = 100
pub const height = 53
pub const cell_count = width * height

pub table Direction | dx: Int | dy: Int | bit: u32 {
  east              | 1       | 0       | 1
  south             | 0       | 1       | 2
  west              | -1      | 0       | 4
  north             | 0       | -1      | 8
}

pub table opposite(direction: Direction) -> Direction {
  :east  => :west
  :south => :north
  :west  => :east
  :north => :south
}

pub fn cell_at(x: Int, y: Int) -> Int? {
  if 0 <= x < width and 0 <= y < height { y * width + x } else { none }
}

pub fn column_of(cell: Int) -> Int { cell % width }

pub fn row_of(cell: Int) -> Int { cell / width }

pub fn neighbor(cell: Int, direction: Direction) -> Int? {
  cell_at(column_of(cell) + direction.dx, row_of(cell) + direction.dy)
}

pub fn direction_between(from: Int, to: Int) -> Direction? {
  Direction.all.first_where(direction => neighbor(from, direction) == to)
}

// The cells from one to another, both included, along the longer side of the box between them and
// then the shorter.
pub fn path_between(from: Int, to: Int) -> List<Int> {
  (dx, dy) = (column_of(to) - column_of(from), row_of(to) - row_of(from))
  across = List.filled(dx.abs(), if dx > 0 { 1 } else { -1 })
  down = List.filled(dy.abs(), if dy > 0 { width } else { -width })
  var cells: List<Int> = [from]
  for offset in (if dx.abs() >= dy.abs() { across + down } else { down + across }) {
    cells.push(cells[cells.size - 1] + offset)
  }

  cells
}

expect neighbor(width - 1, :east) is none
expect path_between(203, 101) == [203, 202, 201, 101]
expect path_between(5, 5) == [5]
