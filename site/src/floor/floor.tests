import ./layout { cell }

fn line(from: Int, to: Int) -> Floor {
  var floor = Floor()
  floor.lay_belt(grid.path_between(from, to))
  floor
}

test "a belt runs the way that it was drawn" {
  floor = line(cell(5, 5), cell(8, 5))
  expect floor.follow(cell(6, 5), :east, :downstream) == cell(7, 5)
  expect floor.follow(cell(6, 5), :west, :downstream) is none
  expect floor.follow(cell(6, 5), :west, :upstream) == cell(5, 5)
  expect floor.follow(cell(8, 5), :east, :downstream) is none
}

test "drawing against a belt doesn't turn it round under its trays" {
  var floor = line(cell(5, 5), cell(8, 5))
  floor.lay_belt(grid.path_between(cell(8, 5), cell(5, 5)))
  expect floor == line(cell(5, 5), cell(8, 5))
}

test "a belt that's drawn through a station joins its doors, and doesn't cross it" {
  var floor = Floor()
  id = floor.add(Station { stage: :bake, left: 10, top: 10 })
  floor.lay_belt(grid.path_between(cell(5, 12), cell(25, 12)))
  inside = floor.follow(cell(9, 12), :east, :downstream) else panic("no way in")
  expect floor.tiles[inside].station == id
  expect floor.follow(inside, :east, :downstream) is none
  expect floor.follow(cell(18, 12), :west, :upstream) == cell(17, 12)
}

test "a station can't stand on a belt, on another, or with a door off the floor" {
  var floor = line(cell(5, 5), cell(8, 5))
  expect floor.add(Station { stage: :bake, left: 8, top: 5 }) is none
  expect floor.add(Station { stage: :bake, left: 0, top: 20 }) is none
  expect floor.add(Station { stage: :bake, left: 30, top: 49 }) is none
  expect floor.add(Station { stage: :bake, left: 9, top: 3 }) is not none
  expect floor.add(Station { stage: :bake, left: 17, top: 3 }) is none
}

test "a closed cell can't be entered from either side, until a belt is drawn over it again" {
  var floor = line(cell(5, 5), cell(8, 5))
  floor.close_belt(cell(6, 5))
  expect floor.follow(cell(5, 5), :east, :downstream) is none
  expect floor.follow(cell(7, 5), :west, :upstream) is none

  // The closed cell may be either end of the stroke.
  start = each(5, 6)
  floor.lay_belt([cell(start, 5), cell(start + 1, 5)])
  expect floor == line(cell(5, 5), cell(8, 5))
}

test "a cell that's cleared leaves no link that leads to it or from it" {
  var floor = line(cell(5, 5), cell(9, 5)), halves = line(cell(5, 5), cell(6, 5))
  floor.clear(cell(7, 5))
  halves.lay_belt([cell(8, 5), cell(9, 5)])
  expect floor == halves
}

test "a station that's closed can't be entered, and leaves the floor bare when it goes" {
  var floor = Floor()
  id = floor.add(Station { stage: :bake, left: 10, top: 10 }) else panic("no room")
  floor.set_closed(id, true)
  expect floor.follow(cell(9, 12), :east, :downstream) is none
  expect floor.follow(cell(18, 12), :west, :upstream) is none
  floor.remove_station(id)
  expect floor.tiles == Floor().tiles and floor.stations.size == 0
}

test "neither a dock nor the cell outside a door can be closed" {
  first = layout.first_floor()
  var floor = copy first
  for id, station in first.stations {
    for door in station.doors() { floor.close_belt(door) }
    if station.stage == :ship { floor.set_closed(id, true) }
  }

  expect floor == first
}

// ## Closing what's new

// Two belts that run side by side, along rows 5 and 6.
fn pair() -> Floor {
  var floor = line(cell(5, 5), cell(9, 5))
  floor.lay_belt(grid.path_between(cell(5, 6), cell(9, 6)))
  floor
}

test "a new join between old belts is closed by itself, and can be drawn again or taken out" {
  var floor = pair()
  join = Link { from: cell(7, 5), to: cell(7, 6) }
  floor.lay_belt([join.from, join.to])
  joined = copy floor
  floor.close_what_is_new(pair())
  expect floor.closed_links() == [join] and not floor.tiles.any(tile => tile.is_closed)
  expect floor.follow(join.from, :south, :downstream) is none
  expect floor.follow(join.to, :north, :upstream) is none
  expect floor.follow(join.from, :east, :downstream) == cell(8, 5)

  // A tray may still be on it, so it can't be turned round yet.
  expect not floor.lay_belt([join.to, join.from])
  if each(true, false) {
    expect floor.lay_belt([join.from, join.to]) and floor == joined
  } else {
    floor.unlink(join)
    expect floor == pair()
  }
}

test "a new belt's own cells are taped off, and so is one whose tape it lifted" {
  var floor = pair()
  floor.close_belt(cell(7, 6))
  earlier = copy floor
  floor.lay_belt(grid.path_between(cell(7, 4), cell(7, 7)))
  floor.close_what_is_new(earlier)
  expect [4, 5, 6, 7].map(y => floor.tiles[cell(7, y)].is_closed) == [true, false, true, true]

  for y in [4, 7] { floor.clear(cell(7, y)) }
  for link in floor.closed_links() { floor.unlink(link) }
  expect floor == earlier
}

test "what has gone since doesn't come back, as a belt or as tape" {
  var floor = pair()
  floor.close_belt(cell(7, 6))
  earlier = copy floor
  floor.clear(cell(7, 6))
  cleared = copy floor
  floor.close_what_is_new(earlier)
  expect floor == cleared
}

test "a new station is closed with its doors, and they open again with it" {
  var floor = pair()
  id = floor.add(Station { stage: :bake, left: 10, top: 3 }) else panic("no room")
  built = copy floor
  floor.close_what_is_new(pair())
  expect floor.open_stations(:bake) == [] and floor.closed_links() == []

  // Its way in is the end of an old belt.
  expect not floor.tiles[cell(9, 5)].is_closed and floor.tiles[cell(18, 5)].is_closed
  floor.set_closed(id, false)
  expect floor == built
}
