// Turns a rough gesture into the belt or the station that was probably meant.
import ../rules/recipes { Stage }
import ./connections { LooseDoor }
import ./floor { Floor }
import ./grid { column_of, row_of }
import ./station { Station }

// A belt has at most one bend, and takes the way round that has fewer stations in it.
pub fn belt_between(from: Int, to: Int, floor: Floor, loose: [LooseDoor]) -> List<Int> {
  start = snap(from, floor, loose, is_inlet: false)
  end = snap(to, floor, loose, is_inlet: true)
  ways = [grid.path_between(start, end), grid.path_between(end, start).reversed()]
  blocked = ways.map(way => way.count(cell => floor.tiles[cell].station is not none))
  if blocked[0] <= blocked[1] { ways[0] } else { ways[1] }
}

// An end that's on a station, or beside a loose door, goes to the door.
fn snap(cell: Int, floor: Floor, loose: [LooseDoor], is_inlet: Bool = false) -> Int {
  if floor.tiles[cell].station is some(id) {
    return (if is_inlet { floor.station(id).inlet() } else { floor.station(id).outlet() }) else cell
  }

  loose.first_where(door => door.is_inlet == is_inlet and are_close(door.cell, cell))?.cell
    else cell
}

fn are_close(a: Int, b: Int) -> Bool {
  (column_of(a) - column_of(b)).abs() <= 1 and (row_of(a) - row_of(b)).abs() <= 1
}

const most_nudge = 2

// A station about a cell, nudged aside if that makes it fit.
pub fn station_near(cell: Int, stage: Stage, floor: Floor) -> Station {
  var nudges = List<(Int, Int)>()
  for dy in -most_nudge..=most_nudge {
    for dx in -most_nudge..=most_nudge { nudges.push((dx, dy)) }
  }

  nudges.sort_by(((dx, dy)) => dx * dx + dy * dy)
  choices =
    nudges.map(((dx, dy)) => Station.centered(stage, column_of(cell) + dx, row_of(cell) + dy))
  choices.first_where(station => floor.has_room_for(station)) else choices[0]
}
