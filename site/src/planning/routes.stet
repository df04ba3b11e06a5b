// Finding belts that are free. A tray never stops on a belt, so how far a cell is along a route
// says just when the train will be there.
import ../floor/floor { Floor, Flow }
import ../floor/grid { Direction }
import ../rules/recipes { Stage }
import ./diary { Diary }

// Going downstream, a train leaves by `door` at `time`, for a station of `stage`. Going upstream,
// it has to come from one, and be through `door` and inside at `time`.
pub data Search { door: Int, time: Int, flow: Flow, stage: Stage, longest: Int }

// `route` is in the order that it's ridden.
pub data Way { station: Int, route: List<Int> }

// A cell that the search has got to, and the position of the visit that led there.
data Visit { cell: Int, length: Int, parent: Int }

// Offers `accept` a free way to each station in reach, nearest first, until it gives an answer.
pub fn Search.first<T: Owned>(self, floor: Floor, diary: Diary, accept: fn(Way) -> T?) -> T? {
  if @longest < 1 or not diary.is_clear(@door, @time_at(1)) { return none }
  var visits: List<Visit> = [Visit { cell: @door, length: 1, parent: 0 }]
  var seen = Set.of([@door]), at = 0
  while at < visits.size {
    Visit { cell, length, .. } = visits[at]
    for direction in Direction.all {
      next = floor.follow(cell, direction, @flow) else continue
      if floor.tiles[next].station is some(station) {
        if floor.station(station).stage != @stage { continue }
        if accept(Way { station, route: @trace_back(visits, at) }) is some(answer) { return answer }
      } else if length < @longest
          and not seen.has(next)
          and diary.is_clear(next, @time_at(length + 1)) {
        seen.add(next)
        visits.push(Visit { cell: next, length: length + 1, parent: at })
      }
    }

    at += 1
  }

  none
}

// When the first tray is on the cell that's this many from the door, counting the door as one.
fn Search.time_at(self, length: Int) -> Int {
  if @flow == :downstream { @time + length - 1 } else { @time - length }
}

fn Search.trace_back(self, visits: [Visit], last: Int) -> List<Int> {
  var route = List<Int>(), at = last
  for _ in 0..visits[last].length {
    route.push(visits[at].cell)
    at = visits[at].parent
  }

  if @flow == :downstream { route.reverse() }
  route
}
