// Floors that are drawn at random, and a slow way to measure their rides, for tests.
import random
import ../rules/recipes { Recipe, Stage, longest_ride }
import ./floor { Floor }
import ./grid { Direction }
import ./layout { cell }
import ./station { Station }

// An even seed gives the first floor with much of it taped off. An odd one gives a few stations
// with belts of any length between them. Either has some joins that have been undone.
pub fn random_floor(seed: Int) -> Floor {
  var rng = random.new(seed)
  var floor = if seed % 2 == 0 { layout.first_floor() } else { scattered(edit rng) }
  for stage in Stage.all {
    var ids = floor.open_stations(stage)
    rng.shuffle(edit ids)
    for id in ids[min(1 + rng.below(3), ids.size)..] { floor.set_closed(id, true) }
  }

  for _ in 0..rng.below(15) { floor.close_belt(rng.below(grid.cell_count)) }
  earlier = copy floor
  for _ in 0..rng.below(8) {
    floor.lay_belt(grid.path_between(rng.below(grid.cell_count), rng.below(grid.cell_count)))
  }

  floor.close_what_is_new(earlier)
  floor
}

fn scattered(edit rng: random.Rng) -> Floor {
  var floor = Floor()
  for stage in Stage.all {
    for _ in 0..3 {
      _ = floor.add(Station.centered(stage, 20 * Int(stage) + rng.below(20), rng.below(53)))
    }
  }

  for stage in Stage.all[..4] {
    for from in floor.open_stations(stage) {
      for to in floor.open_stations(Stage.all[Int(stage) + 1]) {
        (some(outlet), some(inlet)) =
          (floor.station(from).outlet(), floor.station(to).inlet()) else panic("a door is missing")
        bend = cell(grid.column_of(outlet), rng.below(53))
        floor.lay_belt(grid.path_between(outlet, bend))
        floor.lay_belt(grid.path_between(bend, inlet))
      }
    }
  }

  floor
}

// The shortest way by open belts from one open station to one of the next kind. Its length counts
// the cells outside both doors.
pub data Ride { from: Int, to: Int, length: Int }

pub fn rides_on(floor: Floor) -> List<Ride> {
  var rides = List<Ride>()
  for from, start in floor.stations {
    if start.is_closed { continue }
    var ahead: List<Int> = [start.outlet() else continue], passed = Set<Int>(), length = 0
    while not ahead.is_empty() {
      length += 1
      for to, end in floor.stations {
        is_next = not end.is_closed and Int(end.stage) == Int(start.stage) + 1
        if is_next and ahead.any(it => end.inlet() == it) { rides.push(Ride { from, to, length }) }
      }

      for it in ahead { passed.add(it) }
      onward =
        ahead.flat_map(it => Direction.all.filter_map(way => floor.follow(it, way, :downstream)))
      ahead = []
      for it in onward {
        if floor.tiles[it].is_belt() and not passed.has(it) and not ahead.has(it) { ahead.push(it) }
      }
    }
  }

  rides
}

// Whether there's a chain of rides from a mixer to a dock, each within a recipe's limit.
pub fn has_whole_journey(floor: Floor, rides: [Ride], recipe: Recipe) -> Bool {
  floor.open_stations(:mix).any(mixer => leads_to_dock(floor, rides, recipe, mixer))
}

fn leads_to_dock(floor: Floor, rides: [Ride], recipe: Recipe, station: Int) -> Bool {
  floor.station(station).stage == :ship
    or rides.any(
      ride => ride.from == station
        and ride.length <= longest_ride(recipe.family, floor.station(ride.to).stage)
        and leads_to_dock(floor, rides, recipe, ride.to)
    )
}
