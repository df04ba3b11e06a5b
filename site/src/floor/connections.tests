import ./layout { cell, first_floor }

test "at first, only the spare oven's doors are loose" {
  expect loose_doors(first_floor()) == [
    LooseDoor { cell: cell(61, 26), is_inlet: true },
    LooseDoor { cell: cell(70, 26), is_inlet: false },
  ]
}

test "a belt that runs the wrong way doesn't mend a loose door" {
  var floor = first_floor()
  floor.lay_belt(grid.path_between(cell(61, 22), cell(61, 26)))
  floor.lay_belt(grid.path_between(cell(70, 30), cell(70, 26)))
  expect loose_doors(floor) == [LooseDoor { cell: cell(70, 26), is_inlet: false }]
}

test "a new oven is fed from the belt that carries dough, though the one for bread is nearer" {
  expect feeders(first_floor(), Station { stage: :bake, left: 51, top: 25 }) == [
    grid.path_between(cell(50, 22), cell(50, 27)),
    grid.path_between(cell(59, 27), cell(59, 30)),
  ]
}

test "a station that's far from the belts it needs gets no feeders" {
  expect feeders(first_floor(), Station { stage: :mix, left: 80, top: 49 }) == [List<Int>()]
}
