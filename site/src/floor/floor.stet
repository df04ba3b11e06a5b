// The belts and stations, as they're laid out on the floor.
import ../rules/recipes { Stage }
import ./grid { Direction, opposite }
import ./station { Station }

// Belts run one way. `exits` has the bit of each Direction in which a tray can leave the cell, and
// `entries` that of each side from which one can come. A station's doors are links like any other.
// `closed_sides` has the bits of the links that have been undone. They're closed by themselves,
// since the cells that they join may belong to belts that stay.
pub data Tile {
  exits: u32 = 0,
  entries: u32 = 0,
  closed_sides: u32 = 0,
  station: Int? = none,
  is_closed: Bool = false,
}

pub fn Tile.is_belt(self) -> Bool { @station is none and (@exits | @entries) != 0 }

pub fn Tile.is_bare(self) -> Bool { @station is none and (@exits | @entries) == 0 }

fn Tile.open_sides(self) -> u32 { (@exits | @entries) & ~@closed_sides }

pub fn Tile.is_side_closed(self, side: Direction) -> Bool { (@closed_sides & side.bit) != 0 }

// Whether a search goes the way that the belts run, or against it.
pub type Flow = downstream | upstream

pub type Floor {
  pub readonly tiles: List<Tile> = List.filled(grid.cell_count, Tile {}),
  pub readonly stations: Map<Int, Station> = Map(),
  next_id: Int = 1,
}

pub fn Floor.new() -> Floor { Floor {} }

pub fn Floor.station(self, id: Int) -> Station {
  @stations.get(id) else panic("a station was removed while it was in use")
}

pub fn Floor.open_stations(self, stage: Stage) -> List<Int> {
  @stations.keys().filter(id => @station(id).stage == stage and not @station(id).is_closed)
}

// The first kind of station on a tray's journey that has none open.
pub fn Floor.missing_stage(self) -> Stage? {
  Stage.all.first_where(stage => @open_stations(stage).is_empty())
}

// The next cell in a direction, if an open belt links the two and that cell is open.
pub fn Floor.follow(self, cell: Int, direction: Direction, flow: Flow) -> Int? {
  links = if flow == :downstream { @tiles[cell].exits } else { @tiles[cell].entries }
  if (links & ~@tiles[cell].closed_sides & direction.bit) == 0 { return none }
  next = try grid.neighbor(cell, direction)
  if @tiles[next].is_closed { none } else { next }
}

// Lays a belt along neighboring cells. It stops at a station's wall and goes on beyond it, and a
// stretch that already runs the other way is left as it is. It's false if there's such a stretch.
pub fn Floor.lay_belt(edit self, cells: [Int]) -> ignorable Bool {
  claim if result {
    every i in 1..cells.size { not @lacks_belt(cells[i - 1], cells[i]) }
  }

  var is_whole = true
  for i in 1..cells.size {
    invariant if is_whole {
      every done in 1..i { not @lacks_belt(cells[done - 1], cells[done]) }
    }

    (from, to) = (cells[i - 1], cells[i])
    direction = grid.direction_between(from, to) else continue
    if @tiles[from].station is not none or @tiles[to].station is not none { continue }
    if (@tiles[from].entries & direction.bit) != 0 {
      is_whole = false
    } else {
      @link(from, to, direction)
    }
  }

  is_whole
}

// Whether a belt could run from one cell to the other, and doesn't.
spec fn Floor.lacks_belt(self, from: Int, to: Int) -> Bool {
  grid.direction_between(from, to) is some(direction)
    and @tiles.get(from) is some(start)
    and @tiles.get(to) is some(end)
    and start.station is none
    and end.station is none
    and not start.leads(direction)
}

spec fn Tile.leads(self, direction: Direction) -> Bool {
  (@exits & direction.bit) != 0 and not @is_side_closed(direction)
}

fn Floor.link(edit self, from: Int, to: Int, direction: Direction) {
  claim @tiles.size == old @tiles.size and @tiles[from].leads(direction)
  claim every cell, tile in old @tiles {
    @tiles[cell].station == tile.station
      and every it: Direction { not tile.leads(it) or @tiles[cell].leads(it) }
  }

  @tiles[from].exits |= direction.bit
  @tiles[to].entries |= opposite(direction).bit
  @tiles[from].closed_sides &= ~direction.bit
  @tiles[to].closed_sides &= ~opposite(direction).bit
  @tiles[from].is_closed = false
  @tiles[to].is_closed = false
}

// A station needs bare floor, though its doors may open onto a belt.
pub fn Floor.has_room_for(self, station: Station) -> Bool {
  station.is_on_floor()
    and station.cells().all(cell => @tiles[cell].is_bare())
    and station.doors().all(cell => @tiles[cell].station is none)
}

// Returns the station's id, or none if there's no room for it.
pub fn Floor.add(edit self, station: Station) -> Int? {
  if not @has_room_for(station) { return none }
  id = @next_id
  @next_id += 1
  @stations[id] = station
  for cell in station.cells() { @tiles[cell].station = id }
  @link_doors(station)
  id
}

fn Floor.link_doors(edit self, station: Station) {
  if station.inlet() is some(door) { @link(door, door + 1, :east) }
  if station.outlet() is some(door) { @link(door - 1, door, :east) }
}

// ## Removing things
// Whatever is removed is closed first, and stays until the trays that are booked on it have passed.

pub fn Floor.is_door(self, cell: Int) -> Bool {
  @stations.any((_, station) => station.doors().has(cell))
}

// The cell outside a door goes with its station, and can't be closed by itself.
pub fn Floor.close_belt(edit self, cell: Int) {
  if @tiles[cell].is_belt() and not @is_door(cell) { @tiles[cell].is_closed = true }
}

// The docks are part of the building.
pub fn Floor.set_closed(edit self, id: Int, is_closed: Bool) {
  station = @station(id)
  if station.stage == :ship { return }
  @stations[id] = Station { ..station, is_closed }
  for cell in station.cells() { @tiles[cell].is_closed = is_closed }

  // If it was undone, its doors were closed with it.
  if not is_closed { @link_doors(station) }
}

// Closes all that's been built since the floor was `earlier`, and puts back any tape that was
// lifted. What has left the floor since then stays gone.
pub fn Floor.close_what_is_new(edit self, earlier: Floor) {
  claim @stations.size == old @stations.size and every id, station in old @stations {
    @stations.get(id)
      == Station { ..station, is_closed: station.is_closed or not earlier.stations.has(id) }
  }

  // Nothing is laid or taken up yet. A link is open only if it was open then as well as now, and a
  // cell is taped off if it's new or had tape.
  claim @tiles.size == old @tiles.size and every cell, tile in old @tiles {
    spec now = @tiles[cell]
    (now.exits, now.entries, now.station) == (tile.exits, tile.entries, tile.station)
      and if not tile.is_bare() and earlier.tiles.get(cell) is some(was) {
        now.open_sides() == (tile.open_sides() & was.open_sides())
          and now.is_closed == (tile.is_closed or was.is_closed or was.is_bare())
      }
  }

  for id, edit station in @stations {
    if not earlier.stations.has(id) { station.is_closed = true }
  }

  for cell, edit tile in @tiles {
    if tile.is_bare() { continue }
    was = earlier.tiles[cell]
    tile.closed_sides |= tile.open_sides() & ~was.open_sides()
    if was.is_bare() or was.is_closed { tile.is_closed = true }
  }
}

// Between two neighboring cells, the way that a tray would ride.
pub data Link { from: Int, to: Int }

pub fn Floor.is_link_closed(self, from: Int, to: Int) -> Bool {
  @tiles[from].closed_sides != 0
    and grid.direction_between(from, to) is some(side)
    and @tiles[from].is_side_closed(side)
}

// Whether any cell of a route is closed, or any link between two of them.
pub fn Floor.is_blocked(self, route: [Int]) -> Bool {
  for i, cell in route {
    if @tiles[cell].is_closed or (i > 0 and @is_link_closed(route[i - 1], cell)) { return true }
  }

  false
}

// A door's link is left out, since that goes with its station.
pub fn Floor.closed_links(self) -> List<Link> {
  var links = List<Link>()
  for from, tile in @tiles {
    if tile.closed_sides == 0 or not tile.is_belt() { continue }
    for side in Direction.all {
      if not tile.is_side_closed(side) or (tile.exits & side.bit) == 0 { continue }
      to = grid.neighbor(from, side) else continue
      if @tiles[to].is_belt() { links.push(Link { from, to }) }
    }
  }

  links
}

pub fn Floor.remove_station(edit self, id: Int) {
  station = @stations.swap_remove(id) else return
  for cell in station.cells() { @clear(cell) }
}

pub fn Floor.clear(edit self, cell: Int) {
  @tiles[cell] = Tile {}
  for direction in Direction.all {
    @tiles[grid.neighbor(cell, direction) else continue].cut(opposite(direction))
  }
}

pub fn Floor.unlink(edit self, link: Link) {
  direction = grid.direction_between(link.from, link.to) else panic("a link has a gap")
  @tiles[link.from].cut(direction)
  @tiles[link.to].cut(opposite(direction))
}

fn Tile.cut(edit self, side: Direction) {
  @exits &= ~side.bit
  @entries &= ~side.bit
  @closed_sides &= ~side.bit
}
