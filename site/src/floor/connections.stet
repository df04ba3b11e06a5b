// Which doors lead somewhere, which recipes can go all the way, and the short belts that join a new
// station to the rest.
import ../rules/recipes { Recipe, Stage, longest_ride }
import ./floor { Floor, Flow }
import ./grid { Direction }
import ./station { Station }

// A new station joins itself to belts that are no farther than this from its doors.
const feeder_reach = 6

// The open belts that lead from these stations, going downstream, or to them, going upstream. Each
// cell has the length of its shortest ride, which counts itself and the cell outside the door.
fn ride_lengths(floor: Floor, stations: [Int], flow: Flow) -> Map<Int, Int> {
  var found = stations.filter_map(id => if flow == :downstream {
    floor.station(id).outlet().map(door => (door, 1))
  } else {
    floor.station(id).inlet().map(door => (door, 1))
  })

  var lengths = Map.of(found, it => it), at = 0
  while at < found.size {
    (cell, length) = found[at]
    at += 1
    for direction in Direction.all {
      next = floor.follow(cell, direction, flow) else continue
      if floor.tiles[next].is_belt() and not lengths.has(next) {
        lengths[next] = length + 1
        found.push((next, length + 1))
      }
    }
  }

  lengths
}

// The belts that bring trays for a stage, going downstream from the stage before it, or those that
// take its trays on, going upstream from the stage after it.
fn belts_serving(floor: Floor, stage: Stage, flow: Flow) -> Map<Int, Int> {
  other = (if flow == :downstream { stage.previous() } else { stage.next() }) else return Map()
  ride_lengths(floor, floor.open_stations(other), flow)
}

// One cell can be outside both a station's outlet and its neighbor's inlet. `is_too_far` means that
// belts do link the door, but only by rides that no recipe allows.
pub data LooseDoor { cell: Int, is_inlet: Bool, is_too_far: Bool = false }

fn LooseDoor.belongs_to(self, station: Station) -> Bool {
  (if @is_inlet { station.inlet() } else { station.outlet() }) == @cell
}

fn allows(recipe: Recipe, length: Int?, to: Stage) -> Bool {
  length is some(cells) and cells <= longest_ride(recipe.family, to)
}

fn any_recipe_allows(length: Int?, to: Stage) -> Bool {
  Recipe.all.any(recipe => allows(recipe, length, to))
}

// The doors that no belt links to the stage before or after, by a ride that some recipe allows.
pub fn loose_doors(floor: Floor) -> List<LooseDoor> {
  var doors = List<LooseDoor>()
  for stage in Stage.all {
    (supply, outflow) =
      (belts_serving(floor, stage, :downstream), belts_serving(floor, stage, :upstream))
    for id in floor.open_stations(stage) {
      if floor.station(id).inlet() is some(cell)
          and not any_recipe_allows(supply.get(cell), stage) {
        doors.push(LooseDoor { cell, is_inlet: true, is_too_far: supply.has(cell) })
      }

      if floor.station(id).outlet() is some(cell)
          and stage.next() is some(next)
          and not any_recipe_allows(outflow.get(cell), next) {
        doors.push(LooseDoor { cell, is_inlet: false, is_too_far: outflow.has(cell) })
      }
    }
  }

  doors
}

// The recipes that have a whole journey, by open belts and stations from a mixer to a dock, with
// each ride within their limits.
pub fn bakeable_recipes(floor: Floor) -> List<Recipe> {
  Recipe.all.filter(recipe => {
    var reached = floor.open_stations(:mix)
    for stage in Stage.all[1..] {
      lengths = ride_lengths(floor, reached, :downstream)
      reached = floor.open_stations(stage).filter(
        id => floor.station(id).inlet() is some(door) and allows(recipe, lengths.get(door), stage)
      )
    }

    not reached.is_empty()
  })
}

// What a floor's open belts and stations join up. It's slow to find, so the bakery keeps one.
pub data Survey { loose_doors: List<LooseDoor>, bakeable: List<Recipe> }

pub fn survey_of(floor: Floor) -> Survey {
  Survey { loose_doors: loose_doors(floor), bakeable: bakeable_recipes(floor) }
}

pub fn Survey.has_loose_door(self, station: Station) -> Bool {
  @loose_doors.any(door => door.belongs_to(station))
}

// The belts to lay for a station that's about to be added, each in the order that it's ridden.
pub fn feeders(floor: Floor, station: Station) -> List<List<Int>> {
  inward = station.inlet().map(
    door => way_to(belts_serving(floor, station.stage, :downstream), floor, station, door)
      .reversed()
  )
  outward = station.outlet()
    .map(door => way_to(belts_serving(floor, station.stage, :upstream), floor, station, door))
  [inward, outward].filter_map(belt => belt)
}

// The shortest way over bare floor from a door to one of the goals. It's empty if there's none
// near.
fn way_to(goals: Map<Int, Int>, floor: Floor, station: Station, door: Int) -> List<Int> {
  var ways: List<List<Int>> = [[door]], seen = Set.of(station.cells() + [door]), at = 0
  while at < ways.size {
    way = copy ways[at]
    at += 1
    end = way[way.size - 1]
    if goals.has(end) { return way }
    if way.size > feeder_reach or (end != door and not floor.tiles[end].is_bare()) { continue }
    for direction in Direction.all {
      next = grid.neighbor(end, direction) else continue
      if not seen.has(next) {
        seen.add(next)
        ways.push(way + [next])
      }
    }
  }

  []
}
