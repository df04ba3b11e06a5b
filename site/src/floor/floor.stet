// The belts and stations, as they're laid out on the floor.
import ../rules/recipes { Stage }
import ./grid { Direction, opposite }
import ./station { Station }

// Belts run one way. `exits` has the bit of each Direction in which a tray can leave the cell, and
// `entries` that of each side from which one can come. A station's doors are links like any other.
pub data Tile { exits: u32 = 0, entries: u32 = 0, station: Int? = none, is_closed: Bool = false }

pub fn Tile.is_belt(self) -> Bool { @station is none and (@exits | @entries) != 0 }

pub fn Tile.is_bare(self) -> Bool { @station is none and (@exits | @entries) == 0 }

// Whether a search goes the way that the belts run, or against it.
pub type Flow = downstream | upstream

pub type Floor {
  pub readonly tiles: List<Tile> = List.filled(grid.cell_count, Tile {}),
  pub readonly stations: Map<Int, Station> = Map(),
  next_id: Int = 1,
}

pub fn Floor.new() -> Floor { Floor {} }

pub fn Floor.station(self, id: Int) -> Station {
  @stations.get(id) else panic("a station was removed while it was in use")
}

pub fn Floor.open_stations(self, stage: Stage) -> List<Int> {
  @stations.keys().filter(id => @station(id).stage == stage and not @station(id).is_closed)
}

// The first kind of station on a tray's journey that has none open.
pub fn Floor.missing_stage(self) -> Stage? {
  Stage.all.first_where(stage => @open_stations(stage).is_empty())
}

// The next cell in a direction, if a belt links the two and that cell is open.
pub fn Floor.follow(self, cell: Int, direction: Direction, flow: Flow) -> Int? {
  links = if flow == :downstream { @tiles[cell].exits } else { @tiles[cell].entries }
  if (links & direction.bit) == 0 { return none }
  next = try grid.neighbor(cell, direction)
  if @tiles[next].is_closed { none } else { next }
}

// Lays a belt along neighboring cells. It stops at a station's wall and goes on beyond it, and a
// stretch that already runs the other way is left as it is. It's false if there's such a stretch.
pub fn Floor.lay_belt(edit self, cells: [Int]) -> ignorable Bool {
  claim if result {
    every i in 1..cells.size { not @lacks_belt(cells[i - 1], cells[i]) }
  }

  var is_whole = true
  for i in 1..cells.size {
    invariant if is_whole {
      every done in 1..i { not @lacks_belt(cells[done - 1], cells[done]) }
    }

    (from, to) = (cells[i - 1], cells[i])
    direction = grid.direction_between(from, to) else continue
    if @tiles[from].station is not none or @tiles[to].station is not none { continue }
    if (@tiles[from].entries & direction.bit) != 0 {
      is_whole = false
    } else {
      @link(from, to, direction)
    }
  }

  is_whole
}

// Whether a belt could run from one cell to the other, and doesn't.
spec fn Floor.lacks_belt(self, from: Int, to: Int) -> Bool {
  grid.direction_between(from, to) is some(direction)
    and @tiles.get(from) is some(start)
    and @tiles.get(to) is some(end)
    and start.station is none
    and end.station is none
    and (start.exits & direction.bit) == 0
}

fn Floor.link(edit self, from: Int, to: Int, direction: Direction) {
  claim @tiles.size == old @tiles.size and (@tiles[from].exits & direction.bit) != 0
  claim every cell, tile in old @tiles {
    @tiles[cell].station == tile.station and every it: Direction {
      (tile.exits & it.bit) == 0 or (@tiles[cell].exits & it.bit) != 0
    }
  }

  @tiles[from].exits |= direction.bit
  @tiles[to].entries |= opposite(direction).bit
  @tiles[from].is_closed = false
  @tiles[to].is_closed = false
}

// A station needs bare floor, though its doors may open onto a belt.
pub fn Floor.has_room_for(self, station: Station) -> Bool {
  station.is_on_floor()
    and station.cells().all(cell => @tiles[cell].is_bare())
    and station.doors().all(cell => @tiles[cell].station is none)
}

// Returns the station's id, or none if there's no room for it.
pub fn Floor.add(edit self, station: Station) -> Int? {
  if not @has_room_for(station) { return none }
  id = @next_id
  @next_id += 1
  @stations[id] = station
  for cell in station.cells() { @tiles[cell].station = id }
  if station.inlet() is some(door) { @link(door, door + 1, :east) }
  if station.outlet() is some(door) { @link(door - 1, door, :east) }
  id
}

// ## Removing things
// Whatever is removed is closed first, and stays until the trays that are booked on it have passed.

fn Floor.is_door(self, cell: Int) -> Bool {
  @stations.any((_, station) => station.doors().has(cell))
}

// The cell outside a door goes with its station, and can't be closed by itself.
pub fn Floor.close_belt(edit self, cell: Int) {
  if @tiles[cell].is_belt() and not @is_door(cell) { @tiles[cell].is_closed = true }
}

// The docks are part of the building.
pub fn Floor.set_closed(edit self, id: Int, is_closed: Bool) {
  station = @station(id)
  if station.stage == :ship { return }
  @stations[id] = Station { ..station, is_closed }
  for cell in station.cells() { @tiles[cell].is_closed = is_closed }
}

pub fn Floor.remove_station(edit self, id: Int) {
  station = @stations.swap_remove(id) else return
  for cell in station.cells() { @clear(cell) }
}

pub fn Floor.clear(edit self, cell: Int) {
  @tiles[cell] = Tile {}
  for direction in Direction.all {
    edit next = @tiles[grid.neighbor(cell, direction) else continue]
    next.exits &= ~opposite(direction).bit
    next.entries &= ~opposite(direction).bit
  }
}
