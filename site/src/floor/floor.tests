import ./layout { cell }

fn line(from: Int, to: Int) -> Floor {
  var floor = Floor()
  floor.lay_belt(grid.path_between(from, to))
  floor
}

test "a belt runs the way that it was drawn" {
  floor = line(cell(5, 5), cell(8, 5))
  expect floor.follow(cell(6, 5), :east, :downstream) == cell(7, 5)
  expect floor.follow(cell(6, 5), :west, :downstream) is none
  expect floor.follow(cell(6, 5), :west, :upstream) == cell(5, 5)
  expect floor.follow(cell(8, 5), :east, :downstream) is none
}

test "drawing against a belt doesn't turn it round under its trays" {
  var floor = line(cell(5, 5), cell(8, 5))
  floor.lay_belt(grid.path_between(cell(8, 5), cell(5, 5)))
  expect floor == line(cell(5, 5), cell(8, 5))
}

test "a belt that's drawn through a station joins its doors, and doesn't cross it" {
  var floor = Floor()
  id = floor.add(Station { stage: :bake, left: 10, top: 10 })
  floor.lay_belt(grid.path_between(cell(5, 12), cell(25, 12)))
  inside = floor.follow(cell(9, 12), :east, :downstream) else panic("no way in")
  expect floor.tiles[inside].station == id
  expect floor.follow(inside, :east, :downstream) is none
  expect floor.follow(cell(18, 12), :west, :upstream) == cell(17, 12)
}

test "a station can't stand on a belt, on another, or with a door off the floor" {
  var floor = line(cell(5, 5), cell(8, 5))
  expect floor.add(Station { stage: :bake, left: 8, top: 5 }) is none
  expect floor.add(Station { stage: :bake, left: 0, top: 20 }) is none
  expect floor.add(Station { stage: :bake, left: 30, top: 49 }) is none
  expect floor.add(Station { stage: :bake, left: 9, top: 3 }) is not none
  expect floor.add(Station { stage: :bake, left: 17, top: 3 }) is none
}
