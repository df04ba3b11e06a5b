// How busy each cell of belt and each station has been in the last hour.
import ./floor/floor { Floor }
import ./rules/clock { hour }
import ./rules/recipes { Stage, trays_per_batch }
import ./rules/schedule { Schedule }

// Out of `ticks`, which are an hour's for each cell or slot, a tray was there for `held`.
pub data Share { held: Int, ticks: Int }

pub fn Share.percent(self) -> Int {
  require @ticks > 0 and @held >= 0

  // It's the nearest whole percent, and a half goes up.
  claim (2 * result - 1) * @ticks <= 200 * @held < (2 * result + 1) * @ticks

  (200 * @held + @ticks) / (2 * @ticks)
}

pub table Crowding | label: Str {
  quiet            | "Quiet, below 40%"
  busy             | "Busy, from 40%"
  crowded          | "Crowded, from 70%"
}

pub fn crowding_of(percent: Int) -> Crowding {
  if percent < 40 { :quiet } else if percent < 70 { :busy } else { :crowded }
}

expect [0, 39, 40, 69, 70, 100].map(crowding_of)
  == [:quiet, :quiet, :busy, :busy, :crowded, :crowded]

// A train's first tray came at `from`, and its last is gone at `until`, which may be still to come.
data Visit { from: Int, until: Int }

// The visits to each cell of belt, and to each station by its id.
pub type Traffic { belts: Map<Int, List<Visit>> = Map(), stations: Map<Int, List<Visit>> = Map() }

pub fn Traffic.new() -> Traffic { Traffic {} }

// Call this just after the schedule's tick. It notes only the trains that have just got somewhere,
// so a booking that's given up leaves no trace.
pub fn Traffic.record(edit self, schedule: Schedule) {
  now = schedule.now
  for _, batch in schedule.batches {
    for step in batch.steps {
      if step.cell_under(0, now) is some(cell) {
        note(edit @belts.get_or_insert(cell, []), now, until: now + trays_per_batch)
      } else if step.from == now {
        note(edit @stations.get_or_insert(step.station, []), now, until: step.cleared() - 1)
      }
    }
  }
}

fn note(edit visits: List<Visit>, now: Int, until: Int) {
  visits.retain(visit => visit.until > now - hour)
  visits.push(Visit { from: now, until })
}

// Call this whenever something has left the floor, so that what's built in its place starts idle.
pub fn Traffic.forget_what_has_gone(edit self, floor: Floor) {
  @belts.retain((cell, _) => floor.tiles[cell].is_belt())
  @stations.retain((id, _) => floor.stations.has(id))
}

fn ticks_held(places: Map<Int, List<Visit>>, place: Int, now: Int) -> Int {
  visits = places.get(place) else return 0
  visits.sum(visit => max(min(visit.until, now + 1) - max(visit.from, now + 1 - hour), 0))
}

pub fn Traffic.of_belt(self, cell: Int, now: Int) -> Share {
  Share { held: ticks_held(@belts, cell, now), ticks: hour }
}

pub fn Traffic.of_stations(self, ids: [Int], floor: Floor, now: Int) -> Share {
  Share {
    held: ids.sum(id => ticks_held(@stations, id, now)),
    ticks: ids.sum(id => floor.station(id).shape().slots * hour),
  }
}

// It's none if no open belt has carried a tray. Cells are numbered in rows from the north-west, so
// a tie goes to the lowest.
pub fn Traffic.busiest_belt(self, floor: Floor, now: Int) -> Int? {
  claim if result is some(found) {
    floor.tiles[found].is_belt()
      and not floor.tiles[found].is_closed
      and @of_belt(found, now).held > 0
  }

  claim every cell, tile in floor.tiles {
    if tile.is_belt() and not tile.is_closed and @of_belt(cell, now).held > 0 {
      result is some(found)
        and (@of_belt(cell, now).held < @of_belt(found, now).held
          or (@of_belt(cell, now).held == @of_belt(found, now).held and found <= cell))
    }
  }

  var busiest: Int? = none, most = 0
  for cell, tile in floor.tiles {
    invariant if busiest is some(found) {
      0 <= found < cell
        and most > 0
        and most == @of_belt(found, now).held
        and floor.tiles[found].is_belt()
        and not floor.tiles[found].is_closed
    } else {
      most == 0
    }

    if not tile.is_belt() or tile.is_closed { continue }
    held = @of_belt(cell, now).held
    if held > most { (busiest, most) = (cell, held) }
  }

  busiest
}
