import random
import ./floor { Tile }
import ./layout { first_floor }

fn reloaded(floor: Floor) -> Floor { json.decode<Plan>(json.encode(plan_of(floor))).built() }

test "the first floor is read back exactly" { expect reloaded(first_floor()) == first_floor() }

// A station's number may change, so this gives the station itself.
fn contents(floor: Floor) -> List<(Tile, Station?)> {
  floor.tiles.map(
    tile => (Tile { ..tile, station: none }, tile.station.map(id => floor.station(id)))
  )
}

test "any floor is read back as it would be once all that's taped off had gone" {
  var rng = random.new(each(0..20)), floor = first_floor()
  for _ in 0..300 {
    stroke = grid.path_between(rng.below(grid.cell_count), rng.below(grid.cell_count))
    id = floor.stations.keys()[rng.below(floor.stations.size)]
    match rng.below(30) {
      0 => floor.lay_belt(stroke)
      1 => for cell in stroke { floor.close_belt(cell) }
      2 => floor.set_closed(id, true)
      3 | 4 => floor.remove_station(id)
      else => _ = floor.add(
        Station.centered(Stage.all[rng.below(4)], rng.below(grid.width), rng.below(grid.height))
      )
    }
  }

  read_back = reloaded(floor)
  expect plan_of(read_back) == plan_of(floor)
  for cell in 0..grid.cell_count {
    if floor.tiles[cell].is_closed { floor.clear(cell) }
  }

  expect contents(read_back) == contents(floor)
}

test "a plan can't have a belt that's off the floor" {
  expect json.decode<Plan>(`{"sites":[],"links":[{"from":5199,"to":5299}]}`) succeeds
  expect json.decode<Plan>(`{"sites":[],"links":[{"from":5300,"to":5200}]}`) fails _
}
