import ./layout { cell, first_floor }
import ./samples { has_whole_journey, random_floor, rides_on }

test "at first, only the cold oven's doors are loose" {
  expect loose_doors(first_floor()) == [
    LooseDoor { cell: cell(61, 26), is_inlet: true },
    LooseDoor { cell: cell(70, 26), is_inlet: false },
  ]
}

test "a belt that runs the wrong way doesn't mend a loose door" {
  var floor = first_floor()
  floor.lay_belt(grid.path_between(cell(61, 22), cell(61, 26)))
  floor.lay_belt(grid.path_between(cell(70, 30), cell(70, 26)))
  expect loose_doors(floor) == [LooseDoor { cell: cell(70, 26), is_inlet: false }]
}

test "a new oven is fed from the belt that carries dough, though the one for bread is nearer" {
  expect feeders(first_floor(), Station { stage: :bake, left: 51, top: 25 }) == [
    grid.path_between(cell(50, 22), cell(50, 27)),
    grid.path_between(cell(59, 27), cell(59, 30)),
  ]
}

test "a station that's far from the belts it needs gets no feeders" {
  expect feeders(first_floor(), Station { stage: :mix, left: 80, top: 49 }) == [List<Int>()]
}

test "on any floor, a door is loose unless its shortest ride is one that some recipe allows" {
  set_time_limit(120s)
  var lengths_seen = Set<(Int, Int)>()
  for seed in 0..300 {
    floor = random_floor(seed)
    rides = rides_on(floor)
    var expected = List<LooseDoor>()
    for id, station in floor.stations {
      for is_inlet in [true, false] {
        door = (if is_inlet { station.inlet() } else { station.outlet() }) else continue
        if station.is_closed { continue }
        most = if station.stage == (if is_inlet { Stage.rise } else { Stage.mix }) {
          36
        } else {
          60
        }

        shortest = rides
          .filter(it => id == if is_inlet { it.to } else { it.from })
          .map(it => it.length)
          .min()
        if shortest is some(length) {
          lengths_seen.add((most, length))
          if length <= most { continue }
        }

        expected.push(LooseDoor { cell: door, is_inlet, is_too_far: shortest is not none })
      }
    }

    expect Set.of(loose_doors(floor)) == Set.of(expected)
  }

  expect [(36, 36), (36, 37), (60, 60), (60, 61)].all(it => lengths_seen.has(it))
}

test "on any floor, a recipe can be baked if a chain of rides within its limits reaches a dock" {
  set_time_limit(120s)
  var counts_seen = Set<Int>()
  for seed in 0..300 {
    floor = random_floor(seed)
    rides = rides_on(floor)
    expect bakeable_recipes(floor)
      == Recipe.all.filter(recipe => has_whole_journey(floor, rides, recipe))
    counts_seen.add(bakeable_recipes(floor).size)
  }

  // These are nothing, just the loaves, all but the pastries, and everything.
  expect counts_seen == Set.of([0, 3, 4, 6])
}

test "with one mixer that's 36 cells from a room, the belts to the other eight are too long" {
  var floor = first_floor()
  for id in floor.open_stations(:mix) { floor.set_closed(id, true) }
  _ = floor.add(Station.centered(:mix, 32, 50))
  floor.lay_belt(grid.path_between(cell(35, 50), cell(35, 52)))
  floor.lay_belt(grid.path_between(cell(35, 52), cell(11, 46)))

  too_far = List.filled_by(8, i => LooseDoor {
    cell: cell(14 + i % 2 * 10, 6 + 5 * i),
    is_inlet: true,
    is_too_far: true,
  })

  expect loose_doors(floor) == too_far + loose_doors(first_floor())
  expect bakeable_recipes(floor) == [Recipe.sourdough, :baguette, :tin_loaf]
}
