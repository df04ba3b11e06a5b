// A floor as it's saved. Reading one builds it again piece by piece, so no saved text can give a
// floor that breaks the rules for building.
import json { Json }
import ../rules/recipes { Stage }
import ./floor { Floor }
import ./grid { Direction }
import ./station { Station }

type Cell = Int where 0 <= it < grid.cell_count

// `corner` is the station's north-west cell.
data Site { stage: Stage, corner: Cell }

// A belt between two neighboring cells. Unlike a floor's Link, it can't be read with an end that's
// off the floor.
data SavedLink { from: Cell, to: Cell }

pub type Plan { sites: List<Site>, links: List<SavedLink> }

Site is Json
SavedLink is Json
pub Plan is Json

// What's taped off is left out, since it was only waiting for dough that isn't saved.
pub fn plan_of(floor: Floor) -> Plan {
  var plan = Plan { sites: [], links: [] }
  for _, station in floor.stations {
    if station.is_closed { continue }
    plan.sites.push(Site { stage: station.stage, corner: station.cells()[0] })
  }

  for from, tile in floor.tiles {
    if not tile.is_belt() or tile.is_closed { continue }
    for direction in Direction.all {
      to = floor.follow(from, direction, :downstream) else continue
      if floor.tiles[to].is_belt() { plan.links.push(SavedLink { from, to }) }
    }
  }

  plan
}

pub fn Plan.built(self) -> Floor {
  var floor = Floor()
  for site in @sites {
    (left, top) = (grid.column_of(site.corner), grid.row_of(site.corner))
    _ = floor.add(Station { stage: site.stage, left, top })
  }

  for link in @links { floor.lay_belt([link.from, link.to]) }
  floor
}
