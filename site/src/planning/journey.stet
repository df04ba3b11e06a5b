// Builds a whole journey around a place in an oven: backward to a rising room and a mixer, and
// then forward to a spiral and a van.
import ../floor/floor { Floor }
import ../rules/batch { Batch, Step }
import ../rules/recipes { Recipe, Stage, longest_ride, stay_limits }
import ./diary { Diary }
import ./routes { Search, Way }

// A hasty planner tries fewer times, and so may miss a narrow gap.
pub data Planner {
  floor: read Floor,
  diary: read Diary,
  recipe: Recipe,
  now: Int,
  is_hasty: Bool = false,
}

// Always taking the nearest station would fill a few and leave the rest empty, so the planner
// looks for a roomy one first.
type Fullness = roomy | filling

// Slots are filled in order, so the first that's free shows how full a station is.
table fullness_of(stage: Stage, slot: Int) -> Fullness {
  :rise | 6..=99 => :filling
  :cool | 4..=99 => :filling
  _     | _      => :roomy
}

// How a batch gets to its oven.
data Approach { mix: Step, rise: Step, route: List<Int> }

// Every ride has at least one cell, which takes a tick.
const shortest_ride = 1

// The schedule only takes a batch whose mixing is still to come.
fn Planner.earliest_mix(self) -> Int { @now + 1 }

// No dough could be in an oven sooner than this, even if its stations stood door to door.
pub fn Planner.earliest_bake(self) -> Int {
  @earliest_mix() + @least(:mix) + shortest_ride + @least(:rise) + shortest_ride
}

// With :no_mixer, a rising room could be reached, but no dough could be got to it.
pub type Obstacle = no_deck | no_room | no_mixer | no_way_out

// The slow searches that have failed, each as a station and a time. Journeys at nearby times would
// repeat nearly all of them. They only hold for one recipe, and until something changes.
pub type DeadEnds { no_dough: Set<(Int, Int)> = Set(), no_way_out: Set<(Int, Int)> = Set() }

pub fn DeadEnds.new() -> DeadEnds { DeadEnds {} }

// A journey that goes into an oven at `from`. It fails unless everything that it needs is free.
pub fn Planner.journey(self, oven: Int, from: Int, edit dead_ends: DeadEnds) -> Batch {
  claim if succeeds {
    result.recipe == @recipe and not result.is_rush and result.step(:bake).from == from
  }

  if @deck(oven, from, from + @least(:bake)) is none { fail Obstacle.no_deck }
  if not @reaches_room(oven, from) { fail Obstacle.no_room }
  approach = @approach(oven, from, :roomy, edit dead_ends)
    else @approach(oven, from, :filling, edit dead_ends)
  Approach { mix, rise, route } = approach else fail Obstacle.no_mixer
  for to in from + @least(:bake)..=from + @most(:bake) {
    slot = @deck(oven, from, to) else break
    if dead_ends.no_way_out.has((oven, to)) { continue }
    cooling = @cooling(oven, to, :roomy) else @cooling(oven, to, :filling)
    (cool, ship) = cooling else {
      dead_ends.no_way_out.add((oven, to))
      continue
    }

    bake = Step { route, station: oven, slot, from, to }
    return Batch { recipe: @recipe, steps: [mix, rise, bake, cool, ship] }
  }

  fail Obstacle.no_way_out
}

// Whether the belts are clear from some room, with time left to mix and rise before the ride.
fn Planner.reaches_room(self, oven: Int, baking_from: Int) -> Bool {
  search = @search_before(oven, :bake, baking_from) else return false
  nearest = search.first(@floor, @diary, way => some(way.route.size)) else return false
  baking_from - nearest >= @earliest_bake() - shortest_ride
}

fn Planner.deck(self, oven: Int, from: Int, to: Int) -> Int? {
  slot = try @free_slot(oven, from, to)
  if @diary.allows_heat(oven, @recipe.heat, from, to) { slot } else { none }
}

// The rise is where the slack is. A few more ticks of it can find a gap on the mixers' belts.
fn Planner.approach(
  self,
  oven: Int,
  baking_from: Int,
  wanted: Fullness,
  edit dead_ends: DeadEnds,
) -> Approach? {
  (try @search_before(oven, :bake, baking_from)).first(@floor, @diary, way => {
    to = baking_from - way.route.size
    for rising in @least(:rise)..=@most(:rise) by (if @is_hasty { 6 } else { 1 }) {
      from = to - rising
      slot = try @free_slot(way.station, from, to)
      if fullness_of(:rise, slot) != wanted or dead_ends.no_dough.has((way.station, from)) {
        continue
      }

      (mix, route) = @mixing(way.station, from) else {
        dead_ends.no_dough.add((way.station, from))
        continue
      }

      rise = Step { route, station: way.station, slot, from, to }
      return Approach { mix, rise, route: way.route }
    }

    none
  })
}

// Returns the stay in the mixer, and the route from there to the room.
fn Planner.mixing(self, room: Int, rising_from: Int) -> (Step, List<Int>)? {
  var search = try @search_before(room, :rise, rising_from)

  // A longer ride would have had to leave a mixer that started in the past.
  search.longest = min(search.longest, rising_from - @least(:mix) - @earliest_mix())
  search.first(@floor, @diary, way => {
    to = rising_from - way.route.size
    from = to - @least(:mix)
    slot = try @free_slot(way.station, from, to)
    (Step { route: [], station: way.station, slot, from, to }, way.route)
  })
}

// Returns the steps to a spiral and to a van.
fn Planner.cooling(self, oven: Int, leaving: Int, wanted: Fullness) -> (Step, Step)? {
  (try @search_after(oven, :cool, leaving)).first(@floor, @diary, way => {
    cool = try @arrive(way, :cool, leaving)
    if fullness_of(:cool, cool.slot) != wanted { return none }
    search = try @search_after(way.station, :ship, cool.to)
    (cool, try search.first(@floor, @diary, to_van => @arrive(to_van, :ship, cool.to)))
  })
}

fn Planner.arrive(self, way: Way, stage: Stage, leaving: Int) -> Step? {
  from = leaving + way.route.size
  to = from + @least(stage)
  slot = try @free_slot(way.station, from, to)
  Step { route: way.route, station: way.station, slot, from, to }
}

fn Planner.search_before(self, station: Int, stage: Stage, time: Int) -> Search? {
  door = try @floor.station(station).inlet()
  longest = longest_ride(@recipe.family, stage)
  Search { door, time, flow: :upstream, stage: try stage.previous(), longest }
}

fn Planner.search_after(self, station: Int, next: Stage, time: Int) -> Search? {
  door = try @floor.station(station).outlet()
  Search { door, time, flow: :downstream, stage: next, longest: longest_ride(@recipe.family, next) }
}

fn Planner.free_slot(self, station: Int, from: Int, to: Int) -> Int? {
  @diary.free_slot(station, @floor.station(station).shape().slots, from, to)
}

fn Planner.least(self, stage: Stage) -> Int { stay_limits(@recipe, stage).least }

fn Planner.most(self, stage: Stage) -> Int { stay_limits(@recipe, stage).most }
