import ./layout { cell, first_floor }

test "a belt that's dragged onto an oven ends at its door, and keeps out of it" {
  floor = first_floor()
  belt = belt_between(cell(58, 24), cell(66, 27), floor, connections.loose_doors(floor))
  expect belt == grid.path_between(cell(58, 24), cell(61, 26))
}

test "a belt that starts beside a loose outlet starts from it" {
  floor = first_floor()
  belt = belt_between(cell(71, 25), cell(70, 30), floor, connections.loose_doors(floor))
  expect belt == grid.path_between(cell(70, 26), cell(70, 30))
}

test "a belt bends the other way to miss a station" {
  belt = belt_between(cell(50, 5), cell(60, 9), first_floor(), [])
  expect belt.has(cell(50, 9)) and not belt.has(cell(55, 5))
}

test "an oven is nudged into a plot that it nearly fits" {
  floor = first_floor()
  expect station_near(cell(55, 29), :bake, floor) == Station { stage: :bake, left: 51, top: 25 }
  expect not floor.has_room_for(station_near(cell(20, 16), :bake, floor))
}
